// The server starts on names that were saved before they needed a letter or a digit.
import test_tabs { css }
import server/private_rows { Private }
import server/rules
import server/saved_state
import server/scenarios
import server/store
import ./helpers { School, class_named, play_with_earlier_release, report, student_named, upgrade }
import ./records { Class, ClassDetails, Name, SavedStudent }
import ./state { StudentIndexes, StudentKey }
import ./roster

// Some of the State's tables, with none of its rules.
type Unruled {
  school_name: Name = "Our school",
  names: store.Table<Text, Name> = store.Table(),
  classes: store.Table<Text, Class> = store.Table(),
  students: store.Table<StudentKey, Private<SavedStudent>, store.InMemory, StudentIndexes> =
    store.Table(),
}

Unruled is store.Tables

Unruled is saved_state.Stored {
  keeps_members = true
  keeps_jobs = true

  fn rules(_before: Unruled, _after: Unruled, edit _tx: saved_state.Tx) {}
}

fn save_nameless_class(exam: Name) -> u8 {
  database = saved_state.Database<Unruled>.new()
  details = ClassDetails { ..class_named("---"), exam }
  nameless = SavedStudent { details: student_named("\u{200e}") }
  {
    with saved_state.Store = database.open(state.store_options) {
      database.change(rules.no_caller(), (db, _) => {
        db.classes.insert("class", Class { details, is_started: true })
        db.students.insert(("class", "student"), Private("", nameless))
      })
    }
  } catch e {
    panic("{e}")
  }

  0
}

test "a class, an exam and a student with no letter or digit still open, and the student counts"
    with scenarios, test_tabs {
  exam = Name(each("..", "\u{ad}"))
  play_with_earlier_release(
    () => save_nameless_class(exam),
    () => {
      upgrade(data: "earlier")
      school = School()
      school.edit_class("class", it => { it.target = 10 })
      school.director.send(Server.roster.assign(["student"], school.ann_id))
      school.director.send(Server.roster.add("class", "", [student_named("Sam")]))
      report(school.ann, "student", :passed)

      tab = school.director.open_tab("/years")
      tab.click("{exam} 2026")
      tab.reload()
      expect tab.texts(css("h1, .range-figure")) == ["{exam} 2026", "50–100%"]
    },
  )
}
