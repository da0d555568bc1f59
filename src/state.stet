// What the server saves, and the rules that every change has to follow.
import server/members
import server/private_rows { Private }
import server/saved_state
import server/store
import ./access
import ./contact_rules
import ./figures
import ./records { Class, Contact, Name, Publication, SavedStudent }
import ./roles
import ./roles { Role }

// The ids of a class and of a student in it.
pub type StudentKey = (Text, Text)

// A student's key, and the contact's number in their history, from 0.
pub type ContactKey = (Text, Text, Int)

pub type State {
  pub school_name: Name = "Our school",
  pub names: store.Table<Text, Name> = store.Table(),  // of tutors and directors, by account id
  pub classes: store.Table<Text, Class> = store.Table(),

  // A student's owner is their tutor, or "" if they have none. Only access.stet can read one.
  pub students: store.Table<StudentKey, Private<SavedStudent>, store.InMemory, StudentIndexes> =
    store.Table(),

  // A contact's owner is its student, so it can be read by whoever can read them.
  pub contacts: store.Table<ContactKey, Private<Contact>> = store.Table(),

  // By class id, and then by number from 0.
  pub publications: store.Table<(Text, Int), Publication> = store.Table(),
}

pub State is store.Tables

pub fn State.is_started(self, class_id: Str) -> Bool { @classes.get(class_id)?.is_started == true }

// Visitors see only a class's newest publication, and none if that has been taken down.
pub fn State.on_show(self, class_id: Str) -> Publication? {
  newest = try @publications.all().under(class_id).reversed().limit(1).values().first()
  if newest.is_taken_down { none } else { newest }
}

pub data StudentIndexes { id: store.Index<Text>, tutor: store.Index<Text> }

pub StudentIndexes is store.Indexes<StudentKey, Private<SavedStudent>> {
  fn add_keys(edit self, key: StudentKey, stored: Private<SavedStudent>) {
    @id.add_unique(key.1)
    @tutor.add(stored.owner)
  }
}

pub const database = saved_state.Database<State>.new()

// People sign in with an email address that they've shown is theirs. Their session is in a cookie.
pub const store_options: saved_state.Options = saved_state.Options {
  members: members.Options {
    token_transport: :cookie,
    names: :confirmed_emails,
    top_role: Role.director.rank(),  // so that a director who leaves can be removed by another
  },
}

pub State is saved_state.Stored {
  keeps_members = true
  keeps_jobs = true
  staff_role = Role.director.rank()

  // This runs after every change, and nothing is saved if a rule is broken. Each `proved require`
  // has the prover show that no mutation can break that rule.
  fn rules(before: State, after: State, edit tx: saved_state.Tx) {
    State { school_name, names, classes, students, contacts, publications } = after
    is_director = roles.is_director(tx.role)

    only_own_name = names.all_changes(before.names, (id, _, _) => id == tx.user_id)
    tx.guard_rule("only a director names someone else", only_own_name or is_director)

    is_same_name = school_name == before.school_name
    kept_name = tx.keeps_rule("only a director renames the school", is_same_name or is_director)
    proved require kept_name

    same_classes = classes.all_changes(before.classes, (_, _, _) => false)
    kept_classes = tx.keeps_rule("only a director sets up classes", same_classes or is_director)
    proved require kept_classes

    only_own_students = students.all_changes(before.students, (_, was, now) => {
      was?.owner == tx.user_id and now?.owner == tx.user_id
    })

    kept_own_students = tx.keeps_rule(
      "a tutor changes only their own students, and can't add, remove or hand over one",
      only_own_students or is_director,
    )
    proved require kept_own_students

    kept_started_classes = tx.keeps_rule(
      "a class whose follow-up has started isn't unlocked or deleted",
      classes.all_changes(
        before.classes,
        (_, was, now) => was?.is_started != true or now?.is_started == true,
      ),
    )
    proved require kept_started_classes

    kept_students = tx.keeps_rule(
      "nobody leaves a class whose follow-up has started",
      students.all_changes(
        before.students,
        (key, _, now) => now is not none or not before.is_started(key.0),
      ),
    )
    proved require kept_students

    kept_history = tx.keeps_rule(
      "what has been recorded is never edited or erased",
      contacts.all_old_rows(before.contacts, _ => false),
    )
    proved require kept_history

    by_their_tutor = contacts.all_changes(before.contacts, (key, _, now) => {
      before.is_started(key.0)
        and now?.owner == key.1
        and before.students.get((key.0, key.1)) is some(student)
        and (student.owner == tx.user_id or is_director)
    })

    kept_recorders = tx.keeps_rule(
      "only a student's tutor or a director records a contact, once follow-up has started",
      by_their_tutor,
    )
    proved require kept_recorders

    are_signed = contacts.all_changes(before.contacts, (_, _, now) => {
      contact_rules.is_signed(now, tx.user_id, tx.now)
    })

    kept_signatures = tx.keeps_rule("each contact says who recorded it and when", are_signed)
    proved require kept_signatures

    are_explained = contacts.all_changes(before.contacts, (key, _, now) => {
      contact_rules.explains_any_correction(before, key, now)
    })

    tx.guard_rule("changing a known result says why", are_explained)

    same_publications = publications.all_changes(before.publications, (_, _, _) => false)
    kept_publishers = tx.keeps_rule("only a director publishes", same_publications or is_director)
    proved require kept_publishers

    only_taken_down = publications.all_changes(before.publications, (_, was, now) => {
      published = was else return true
      now == Publication { ..published, is_taken_down: true }
    })

    kept_publications = tx.keeps_rule("a published range can only be taken down", only_taken_down)
    proved require kept_publications

    are_true = publications.all_changes(before.publications, (key, was, now) => {
      was is not none
        or (now is some(published)
          and published.at == tx.now
          and before.classes.get(key.0) is some(class)
          and class.is_started
          and figures.of_class(class.details, access.whole_tally(before, key.0))
            == published.figures)
    })

    kept_truth =
      tx.keeps_rule("a published range is what the records gave at that moment", are_true)
    proved require kept_truth
  }
}
