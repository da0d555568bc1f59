// How a class's range has moved as the answers came in, for directors.
import time
import server/backend { ServerZone, Staff, User }
import ../share/rates { Range, Tally }
import ./access
import ./records { Contact }
import ./state { State }

pub data DayRange { day: time.Date, range: Range }

// Has the range at the end of each day on which it moved. A student who was added late counts as
// unknown from the start.
export query of_class(staff: Staff, db: State, zone: ServerZone, class_id: Text) -> List<DayRange> {
  director = User.of_staff(staff)
  _ = access.class(db, director, class_id)
  histories = access.students_in(db, director, class_id).map(student => student.history(db))

  var timeline = List<DayRange>(), previous = Range { low: 0, high: 100 }
  for day in days_with_contacts(histories, zone) {
    range = tally_on(day, histories, zone).range() else continue
    if range != previous { timeline.push(DayRange { day, range }) }
    previous = range
  }

  timeline
}

fn days_with_contacts(histories: [List<Contact>], zone: ServerZone) -> List<time.Date> {
  var days = List<time.Date>()
  for history in histories {
    for contact in history {
      day = zone.to_local(contact.at).date
      if not days.has(day) { days.push(day) }
    }
  }

  days.sorted()
}

fn tally_on(day: time.Date, histories: [List<Contact>], zone: ServerZone) -> Tally {
  Tally(histories.map(history => {
    records.outcome_of(history.filter(contact => zone.to_local(contact.at).date <= day))
  }))
}
