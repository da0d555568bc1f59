// What visitors are told about a class or a year. Nothing here is about one student.
import time
import ./rates { Range, smallest_group }

// The class's names are copied, so that editing the class doesn't change what has been published.
pub data Figures {
  class_name: Text,
  exam: Text,
  exam_date: time.Date,
  range: Range,
  total: Int,
  unknown: Int,
  absent: Int,
} where total >= smallest_group and range.high > 0

// A year names none of its classes.
pub data YearFigures {
  exam: Text,
  year: Int,
  class_count: Int,
  range: Range,
  total: Int,
  unknown: Int,
  absent: Int,
}

// The counts that go with either kind of range.
pub data Basis { total: Int, unknown: Int, absent: Int }

pub fn Basis.known(self) -> Int { @total - @unknown }

pub fn Figures.basis(self) -> Basis { Basis { total: @total, unknown: @unknown, absent: @absent } }

pub fn YearFigures.basis(self) -> Basis {
  Basis { total: @total, unknown: @unknown, absent: @absent }
}
