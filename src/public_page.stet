// All that a visitor can read.
import time
import server/backend { ServerZone, User }
import ../share/public_figures { Figures, YearFigures }
import ../share/spelling
import ./records { Name }
import ./state { State, YearRangeKey, year_of_range }
import ./facts

pub data PublishedRange { figures: Figures, day: time.Date }
pub data PublishedYear { figures: YearFigures, day: time.Date }

export query school_name(_: User?, db: State) -> Name by anyone { db.school_name }

// The latest exam comes first.
export query ranges(_: User?, db: State, zone: ServerZone) -> List<PublishedRange> by anyone {
  // Each is the one that a class has on show, under its saved day, and none of those is left out.
  claim if succeeds {
    every sent in result {
      any class_id: Text {
        db.on_show(class_id) is some(shown)
          and shown.figures == sent.figures
          and (shown.day is none or shown.day == sent.day)
      }
    }
  }

  claim if succeeds {
    every (class_id, _) in db.classes.entries() {
      if db.on_show(class_id) is some(shown) { result.any(sent => sent.figures == shown.figures) }
    }
  }

  db.classes.all()
    .keys()
    .filter_map(class_id => db.on_show(class_id))
    .map(it => PublishedRange { figures: it.figures, day: it.day_shown(zone) })
    .sorted_by(it => -it.figures.exam_date.day_number())
}

// The latest year comes first, and then they go by exam name.
export query years(_: User?, db: State) -> List<PublishedYear> by anyone {
  // Each is a year's latest range, which hasn't been taken down, and none of those is left out.
  claim if succeeds {
    every sent in result {
      any key: YearRangeKey {
        facts.is_latest(db, key)
          and db.year_publications.row(key) is some(saved)
          and not saved.is_taken_down
          and (saved.figures, saved.day) == (sent.figures, sent.day)
      }
    }
  }

  claim if succeeds {
    every (key, saved) in db.year_publications.entries() {
      if facts.is_latest(db, key) and not saved.is_taken_down {
        result.any(sent => sent.figures == saved.figures)
      }
    }
  }

  db.year_publications.all()
    .to_list()
    .filter(((key, it)) => not it.is_taken_down and db.latest_key(year_of_range(key)) == key)
    .sorted_by(((key, it)) => (-key.0, spelling.sort_key(it.figures.exam)))
    .map(((_, it)) => PublishedYear { figures: it.figures, day: it.day })
}

// Any other school with the same classes and published ranges sends a visitor the same ranges,
// whatever its students, contacts and saved pools are, and whatever's in a table that's added
// later. Nothing calls this, since it's only here to be proved.
pub fn tells_nothing_of_students(
  db: State,
  edit other: State,
  zone: ServerZone,
  user: User?,
) -> Bool fails nothing {
  claim result

  other.classes = copy db.classes
  other.publications = copy db.publications
  other.year_publications = copy db.year_publications
  same_classes = (ranges(user, db, zone) == ranges(user, other, zone)) catch _ { return false }
  same_years = (years(user, db) == years(user, other)) catch _ { return false }
  same_classes and same_years
}
