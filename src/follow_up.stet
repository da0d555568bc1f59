// The follow-up list, which says whom to chase today.
import time
import server/backend { Now, ServerZone, User }
import ./access
import ./facts
import ./roster { StudentRow }
import ./state { State }

pub type Pile = due | later | settled

pub data PileSizes { due: Int, later: Int, settled: Int }

pub data FollowUpList { today: time.Date, sizes: PileSizes, rows: List<StudentRow> }

// Someone who has never been tried has no `next_try`, and is due at once.
pub fn pile_of(row: StudentRow, today: time.Date) -> Pile {
  // Nobody whose result may still be learned drops off the list.
  claim (result is :settled) == (row.outcome is :passed | :failed | :absent | :refused)

  if not row.outcome.is_chased { return :settled }
  if (row.next_try else today) <= today { :due } else { :later }
}

// The students whom the user may see, in classes whose follow-up has started.
pub fn followed_up(db: State, user: User) -> List<StudentRow> {
  claim every row in result { is_followed_up_by(user, row, db) }
  claim every (key, stored) in db.students.entries() {
    if db.is_started(key.0) and facts.may_open(user, stored) {
      result.any(row => row.is_of(key, user, db))
    }
  }

  access.students(db, user)
    .filter(student => db.is_started(student.class_id))
    .map(student => StudentRow(db, student))
}

export query list(user: User, db: State, now: Now, zone: ServerZone, pile: Pile) -> FollowUpList {
  claim if succeeds {
    every row in result.rows { is_followed_up_by(user, row, db) }
  }

  // Nobody who belongs in this pile is left out, and the sizes count nobody else's students.
  claim if succeeds {
    is_permutation(
      result.rows,
      followed_up(db, user).filter(row => pile_of(row, result.today) == pile),
    ) and result.sizes.due + result.sizes.later + result.sizes.settled == followed_up(db, user).size
  }

  (everyone, today) = (followed_up(db, user), zone.to_local(now).date)
  sizes = PileSizes {
    due: everyone.count(row => pile_of(row, today) is :due),
    later: everyone.count(row => pile_of(row, today) is :later),
    settled: everyone.count(row => pile_of(row, today) is :settled),
  }

  var rows = everyone.filter(row => pile_of(row, today) == pile)
  if pile is :settled {
    rows.sort_by(row => -(row.last_contact?.ms() else 0))
  } else {
    // Promised calls come before first tries, and the longest overdue before the rest.
    rows.sort_by(row => (row.next_try is none, row.next_try else today))
  }

  FollowUpList { today, sizes, rows }
}

spec fn is_followed_up_by(user: User, row: StudentRow, db: State) -> Bool {
  any class_id: Text {
    db.is_started(class_id) and row.is_of((class_id, row.id), user, db)
  }
}
