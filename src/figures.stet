// Works out the figures that would be published for a class or a year.
import ../share/public_figures { Figures, YearFigures }
import ../share/rates { Tally, smallest_group }
import ./records { Class, ClassDetails }

// Returns none if no range could ever have had these figures. A new one has to pass stricter tests,
// in publishing.stet, but one that's already up is still compared with these.
pub fn of_class(details: ClassDetails, tally: Tally) -> Figures? {
  claim (result is none) == (tally.total() < 5 or tally.failed == tally.total())
  claim if result is some(figures) { tally.range() == figures.range }

  // All the rest that visitors read is the class's own, too.
  claim if result is some(figures) {
    figures.total == tally.passed + tally.failed + tally.refused + tally.waiting
      and figures.unknown == tally.refused + tally.waiting
      and figures.absent == tally.absent
      and figures.class_name == details.name
      and figures.exam == details.exam
      and figures.exam_date == details.exam_date
  }

  range = try tally.range()
  if tally.total() < smallest_group or range.high == 0 { return none }
  Figures {
    class_name: details.name,
    exam: details.exam,
    exam_date: details.exam_date,
    range,
    total: tally.total(),
    unknown: tally.unknown(),
    absent: tally.absent,
  }
}

// `classes` begins with the earliest-created, and `tally` is of all their students.
pub fn of_year(classes: [(Text, Class)], tally: Tally) -> YearFigures? {
  claim (result is none) == (classes.is_empty() or tally.total() == 0)
  claim if result is some(figures) {
    tally.range() == figures.range
      and figures.total == tally.passed + tally.failed + tally.refused + tally.waiting
      and figures.unknown == tally.refused + tally.waiting
      and figures.absent == tally.absent
      and figures.class_count == classes.size
      and figures.exam == classes[0].1.details.exam
      and figures.year == classes[0].1.details.exam_date.year
  }

  (_, earliest) = try classes.first()
  YearFigures {
    exam: earliest.details.exam,
    year: earliest.details.exam_date.year,
    class_count: classes.size,
    range: try tally.range(),
    total: tally.total(),
    unknown: tally.unknown(),
    absent: tally.absent,
  }
}
