// How each tutor's follow-up is going, for directors.
import server/backend { Now, ServerZone, Staff, User }
import ./follow_up
import ./state { State }

// Of a tutor's students in classes whose follow-up has started. `open` includes `due`.
pub data Workload { students: Int = 0, known: Int = 0, open: Int = 0, due: Int = 0 }

// The key is a tutor's id, or "" for the students who have no tutor.
export query by_tutor(staff: Staff, db: State, now: Now, zone: ServerZone) -> Map<Text, Workload> {
  today = zone.to_local(now).date
  var workloads = Map<Text, Workload>()
  for row in follow_up.followed_up(db, User.of_staff(staff)) {
    edit workload = workloads.get_or_insert(row.tutor_id, Workload {})
    workload.students += 1
    if row.outcome.is_known { workload.known += 1 }
    if row.outcome.is_chased { workload.open += 1 }
    if follow_up.pile_of(row, today) is :due { workload.due += 1 }
  }

  workloads
}
