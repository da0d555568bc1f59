import calls { Edit }
import tasks
import test_tabs { BrowserTab, css }
import server/scenarios { TestClient, anonymous, becomes_true }
import ./helpers {
  School, TestClass, class_named, ids_in, invited, mark, names_in, numbered_names, play, signed_in,
  student_named,
}
import ./students { WaysToReach }
import ./classes
import ./people

with scenarios

test "a tutor sees only their own students, and only those students' classes" {
  play(() => {
    (School { director, ann, ann_id }, (bo, bo_id)) = (School(), invited("Bo"))
    winter = director.send(Server.classes.add(class_named("Winter")))
    spring = director.send(Server.classes.add(class_named("Spring")))
    director.send(Server.roster.add(winter, ann_id, [student_named("Sam")]))
    director.send(Server.roster.add(winter, bo_id, [student_named("Tia")]))
    director.send(Server.roster.add(winter, "", [student_named("Uma")]))
    director.send(Server.roster.add(spring, bo_id, [student_named("Vic")]))

    expect names_in(director, winter) == ["Sam", "Tia", "Uma"]
    expect names_in(ann, winter) == ["Sam"] and names_in(bo, winter) == ["Tia"]
    expect ann.send(Server.classes.list()).map(class => class.id) == [winter]
    expect names_in(ann, spring) fails e and e.kind is :not_found
    expect names_in(anonymous(), winter) fails e and e.kind is :signed_out
    expect ann.send(Server.roster.add(winter, ann_id, [student_named("Wes")])) fails e
      and e.kind is :forbidden
    expect ann.send(Server.roster.assign(ids_in(bo, winter), ann_id)) fails e
      and e.kind is :forbidden
    expect ann.send(Server.roster.remove(ids_in(ann, winter))) fails e and e.kind is :forbidden
  })
}

// The director confirms every clash that there is.
fn add_namesakes(director: TestClient, class_id: Str, newcomers: [StudentDetails]) {
  shown = director.send(Server.roster.clashes(class_id, newcomers))
  director.send(Server.roster.add(class_id, "", newcomers, shown))
}

test "nobody is listed twice, however they're spelled, but namesakes can be" {
  play(() => {
    director = signed_in("director")
    class_id = director.send(Server.classes.add(class_named("Winter")))
    sam = StudentDetails { name: "Sam Lee", phone: "555 0101", email: "sam@example.com" }
    same_sam = StudentDetails { name: "SAM LEE", phone: "555-0101", email: "Sam@example.com" }
    expect add_namesakes(director, class_id, [copy sam, copy same_sam]) fails _
    add_namesakes(director, class_id, [sam, student_named("Sam Lee")])
    expect add_namesakes(director, class_id, [student_named("Tia"), same_sam]) fails e
      and e.message == "SAM LEE would be on this class's list twice, so nobody was added."
    expect names_in(director, class_id) == ["Sam Lee", "Sam Lee"]
  })
}

test "spaces that can't be seen on the page don't make a second student" {
  play(() => {
    director = signed_in("director")
    class_id = director.send(Server.classes.add(class_named("Winter")))
    director.send(Server.roster.add(class_id, "", [student_named("Sam Lee")]))
    again = student_named(each("Sam  Lee", "Sam\u{a0}Lee", " Sam\tLee "))
    expect director.send(Server.roster.add(class_id, "", [again])) fails e and e.code == "namesakes"
    add_namesakes(director, class_id, [sam_on("555 0101")])
    expect add_namesakes(director, class_id, [
      StudentDetails { ..again, phone: "555 0101" },
    ]) fails e and e.message.ends_with("would be on this class's list twice, so nobody was added.")
  })
}

fn sam_on(phone: records.Phone) -> StudentDetails { StudentDetails { name: "Sam Lee", phone } }

fn correct_phone(tutor: TestClient, student_id: Str, phone: records.Phone) {
  saved = tutor.send(Server.students.one(student_id)).ways_to_reach
  _ = tutor.send(Server.students.update(student_id, Edit.of(saved, WaysToReach { ..saved, phone })))
}

// Returns a class in which Sam Lee was listed with 555 0101, which his tutor changed to 555 0199.
fn class_with_sam(director: TestClient) -> Text {
  ((ann, ann_id), class_id) =
    (invited("Ann"), director.send(Server.classes.add(class_named("Winter"))))
  director.send(Server.roster.add(class_id, ann_id, [sam_on("555 0101")]))
  correct_phone(ann, ids_in(ann, class_id)[0], "555 0199")
  class_id
}

test "a student's old line isn't added again after their phone has been corrected" {
  play(() => {
    director = signed_in("director")
    class_id = class_with_sam(director)
    expect director.send(Server.roster.add(class_id, "", [
      sam_on("555 0101"), student_named("Kim Park"),
    ])) fails e and e.code == "namesakes"
    expect names_in(director, class_id) == ["Sam Lee"]
  })
}

table Spelling | typed: Str | person: Int {
  sam          | "Sam Lee"  | 0
  sloppy_sam   | "sam  LEE" | 0
  joined_sam   | "SamLee"   | 0
  kim          | "Kim Park" | 1
  tia          | "Tia Roy"  | 2
}

table Number | phone: Str {
  missing    | ""
  first      | "555 0101"
  second     | "555 0199"
}

type Line = (Spelling, Number)
type ListChange = paste(Line, Line?) | confirm_oldest | confirm_newest | correct_newest(Number)
type ListChanges = List<ListChange> where it.size <= 8

fn student_on(line: Line) -> StudentDetails {
  StudentDetails { name: records.Name(line.0.typed), phone: records.Phone(line.1.phone) }
}

// A paste that wasn't added, with what the director was shown, and the class as it was then.
data Question { lines: List<Line>, shown: List<Clash>, listed: List<Line> }

fn namesakes_of(lines: [Line], among: [Line]) -> List<Line> {
  among.filter(other => lines.any(line => line.0.person == other.0.person))
}

test "a class gains a namesake only on a director's word" (changes: ListChanges) {
  play(() => {
    director = signed_in("director")
    class_id = director.send(Server.classes.add(class_named("Winter")))
    var model = List<Line>(), questions = List<Question>()
    opening: List<ListChange> = [:paste((:sam, :first), none), :paste((:sloppy_sam, :second), none)]
    for change in opening + changes {
      match change {
        :paste(first, second) => {
          lines = [some(first), second].filter_map(line => line)
          are_new = lines.all(line => namesakes_of([line], model + lines).size == 1)
          shown = director.send(Server.roster.clashes(class_id, lines.map(student_on)))
          reply = director.post_call(Server.roster.add(class_id, "", lines.map(student_on)))
          expect shown.is_empty() == are_new and reply.status() == if are_new { 200 } else { 400 }
          if are_new {
            model += lines
          } else {
            questions.push(Question { lines, shown, listed: model })
          }
        }
        :confirm_oldest | :confirm_newest => if not questions.is_empty() {
          asked = questions[if change is :confirm_oldest { 0 } else { questions.size - 1 }]
          both = model + asked.lines
          reachable = both.filter(line => line.1 is not :missing)
          is_allowed = namesakes_of(asked.lines, model) == namesakes_of(asked.lines, asked.listed)
            and Set.of(reachable.map(line => (line.0.person, line.1))).size == reachable.size
          adding = Server.roster.add(class_id, "", asked.lines.map(student_on), asked.shown)
          expect director.post_call(adding).status() == if is_allowed { 200 } else { 400 }
          if is_allowed { model = both }
        }
        :correct_newest(number) => {
          newest = model.size - 1
          correct_phone(director, ids_in(director, class_id)[newest], records.Phone(number.phone))
          model[newest].1 = number
        }
      }

      expect names_in(director, class_id) == model.map(it => Text(it.0.typed))
    }
  })
}

test "a confirmation doesn't cover a line that wasn't shown" {
  play(() => {
    director = signed_in("director")
    class_id = class_with_sam(director)
    shown = director.send(Server.roster.clashes(class_id, [sam_on("555 0101")]))
    two_sams = [sam_on("555 0101"), sam_on("555 0102")]
    expect director.send(Server.roster.add(class_id, "", two_sams[each(0, 1)..], shown)) fails e
      and e.code == "namesakes"
  })
}

test "if two directors each confirm a Sam Lee at once, only one is added" {
  play(() => {
    directors = [signed_in("director"), invited("deputy", :director).0]
    class_id = class_with_sam(directors[0])
    sams = [sam_on("555 0101"), sam_on("555 0102")]
    shown = sams.map(sam => directors[0].send(Server.roster.clashes(class_id, [sam])))
    simulate(only: [], () => {
      replies = tasks.map_index(
        2,
        i => directors[i].post_call(Server.roster.add(class_id, "", [sams[i]], shown[i])),
      )
      expect replies.map(reply => reply.status()).sorted() == [200, 400]
      expect names_in(directors[0], class_id) == ["Sam Lee", "Sam Lee"]
    })
  })
}

test "students aren't given to someone who has left, or who never existed" {
  play(() => {
    School { director, ann_id, .. } = School()
    class_id = director.send(Server.classes.add(class_named("Winter")))
    director.send(Server.people.set_disabled(ann_id, true))
    for tutor_id in [ann_id, "nobody"] {
      expect director.send(Server.roster.add(class_id, tutor_id, [student_named("Sam")])) fails e
        and e.message == "That tutor is no longer on the team. Choose another."
    }
  })
}

test "an invitation isn't withdrawn while its person has students" {
  play(() => {
    director = signed_in("director")
    director.send(Server.people.invite("Ann", "ann@example.com", :tutor))
    ann_id = copy director.send(Server.people.list())[1].id
    class_id = director.send(Server.classes.add(class_named("Winter")))
    director.send(Server.roster.add(class_id, ann_id, [student_named("Sam")]))
    expect director.send(Server.people.withdraw(ann_id)) fails e
      and e.message == "Give their students to another tutor first."
    director.send(Server.roster.assign(ids_in(director, class_id), ""))
    director.send(Server.people.withdraw(ann_id))
  })
}

// ## Through the page

test "a director pastes a list, and has to mend a bad line first" with test_tabs {
  play(() => {
    School { director, ann, .. } = School()
    class_id = director.send(Server.classes.add(class_named("Winter")))
    tab = director.open_tab("/classes/{class_id}")
    tab.click("Add students")
    tab.type("Students, one on each line", "Tia Roy, 555 0102\nSam Lee, sam at home")
    tab.type("Tutor who follows them up", "Ann (ann@example.com)")
    tab.click("Add to the list")
    expect tab.is_visible("Mend the lines that are listed first.")
    expect names_in(director, class_id).is_empty()

    tab.type("Students, one on each line", "Tia Roy, 555 0102\nSam Lee, sam@example.com\nUma")
    expect tab.is_visible("3 students to add, 1 with no phone or email")
    tab.click("Add to the list")
    expect tab.texts(css("tbody a[href^='tel:'], tbody a[href^='mailto:']"))
      == ["sam@example.com", "555 0102"]
    expect names_in(ann, class_id) == ["Tia Roy", "Sam Lee", "Uma"]
    expect not ann.open_tab("/classes/{class_id}").is_visible("Add students")
  })
}

test "the form asks about a name that's already in the class" with test_tabs {
  play(() => {
    director = signed_in("director")
    class_id = class_with_sam(director)
    tab = pasting(director, class_id, "sam  lee, 555 0101\nKim Park")
    expect tab.texts(css(".namesakes li div"))
      == ["Already listed: Sam Lee, 555 0199", "To add: sam lee, 555 0101"]
    tab.click("Add to the list")
    expect names_in(director, class_id) == ["Sam Lee"]

    tab.click("These are different people")
    tab.set_network(each(:ok, :lost_reply(1)))
    tab.click("Add to the list")
    expect becomes_true(30s, () => tab.is_visible("Added 2 students."))
    expect names_in(director, class_id) == ["Sam Lee", "sam  lee", "Kim Park"]
  })
}

test "the form doesn't ask about the very same student, or one in another class" with test_tabs {
  play(() => {
    director = signed_in("director")
    tab = pasting(director, class_with_sam(director), "Sam Lee, 555 0101\nSam Lee, 555 0199")
    expect tab.is_visible("Sam Lee would be on this class's list twice, so nobody was added.")
    expect not tab.is_visible("These are different people")

    other_id = director.send(Server.classes.add(class_named("Spring")))
    _ = pasting(director, other_id, "Sam Lee")
    expect names_in(director, other_id) == ["Sam Lee"]
  })
}

test "the form asks about a name that's pasted twice, and again if the list is edited"
    with test_tabs {
  play(() => {
    director = signed_in("director")
    class_id = director.send(Server.classes.add(class_named("Winter")))
    tab = pasting(director, class_id, "Kim Park\nTia\nKim Park, kim@example.com")
    expect tab.texts(css(".namesakes li div"))
      == ["To add: Kim Park", "To add: Kim Park, kim@example.com"]
    tab.click("These are different people")
    tab.type(
      "Students, one on each line",
      "Kim Park\nTia\nKim Park, kim@example.com\nTia, 555 0102",
    )
    expect not tab.is_visible("These are different people")
    tab.click("Add to the list")
    expect tab.texts(css(".namesakes strong")) == ["Kim Park", "Kim Park", "Tia", "Tia"]
    expect not tab.is_checked("These are different people")
      and names_in(director, class_id).is_empty()
  })
}

test "the form asks again if another director has pasted a namesake meanwhile" with test_tabs {
  play(() => {
    (director, (deputy, _)) = (signed_in("director"), invited("deputy", :director))
    class_id = class_with_sam(director)
    tab = pasting(director, class_id, "Sam Lee, 555 0101\nKim Park")
    tab.click("These are different people")
    late = StudentDetails { name: each("Sam Lee", "Kim Park"), phone: "555 0150" }
    add_namesakes(deputy, class_id, [late])
    tab.click("Add to the list")
    expect tab.texts(css(".namesakes li div")).has("Already listed: {late.name}, 555 0150")
    expect not tab.is_checked("These are different people")
      and names_in(director, class_id).size == 2

    tab.click("These are different people")
    tab.click("Add to the list")
    expect names_in(director, class_id).size == 4
  })
}

// A locked list of five who have all passed. The first has 555 0101 and s@example.com.
fn five_passes(school: School, first: records.Name) -> TestClass {
  class = school.class_of([first] + numbered_names(4))
  change = Edit.of(
    WaysToReach { phone: "", email: "" },
    WaysToReach { phone: "555 0101", email: "s@example.com" },
  )
  _ = school.ann.send(Server.students.update(class.student_ids[0], change))
  expect mark(school.ann, class.student_ids) == 5
  class
}

test "another spelling of a listed name is refused, or asked about if its phone differs"
    with test_tabs {
  set_time_limit(2m)
  (listed, pasted) = each(
    ("Sean O'Brien", "Sean O’Brien"),
    ("Ayşe Yılmaz", "AYŞE YILMAZ"),
    ("山田 太郎", "山田太郎"),
    ("Mary-Jane Wu", "Mary\u{2011}Jane Wu"),
    ("Sam Lee", "\u{202a}Sam Lee\u{202c}"),
  )
  play(() => {
    school = School()
    (director, class_id) = (copy school.director, five_passes(school, records.Name(listed)).id)
    tab = pasting(director, class_id, "{pasted}, 555 0101, s@example.com")
    expect tab.is_visible("{pasted} would be on this class's list twice, so nobody was added.")
    tab.type("Students, one on each line", "{pasted}, 555 0199, s@example.com")
    tab.click("Add to the list")
    expect tab.texts(css(".namesakes strong")) == [Text(listed), Text(pasted)]
    expect tab.texts(css(".range-figure")) == ["100%"] and names_in(director, class_id).size == 5
  })
}

test "namesakes with no phone or email are asked about, and then added as they were typed"
    with test_tabs {
  pair: List<Text> = each(["Ann Ali", "Anna Li"], ["Wei Li", "Wei Li"])
  play(() => {
    director = signed_in("director")
    class_id = director.send(Server.classes.add(class_named("Winter")))
    tab = pasting(director, class_id, pair.join("\n"))
    expect tab.texts(css(".namesakes strong")) == pair and names_in(director, class_id).is_empty()
    tab.click("These are different people")
    tab.click("Add to the list")
    expect names_in(director, class_id) == pair
  })
}

test "names that differ in an accent are both added with no question" with test_tabs {
  play(() => {
    director = signed_in("director")
    class_id = director.send(Server.classes.add(class_named("Winter")))
    _ = pasting(director, class_id, "Jose Ruiz\nJosé Ruiz")
    expect names_in(director, class_id) == ["Jose Ruiz", "José Ruiz"]
  })
}

test "a pasted line with nothing visible is skipped" with test_tabs {
  unseen = each("\u{200e}", "\u{200f}", "\u{ad}")
  play(() => {
    school = School()
    (director, class_id) = (copy school.director, five_passes(school, "Uma").id)
    tab = director.open_tab("/classes/{class_id}")
    tab.click("Add students")
    tab.type("Students, one on each line", "Sam Lee\n{unseen}\nTia Wu")
    expect tab.is_visible("2 students to add, 2 with no phone or email")
    tab.click("Add to the list")
    expect tab.texts(css(".range-figure")) == ["71–100%"]
  })
}

test "a student whose name has no letter or digit is refused, pasted or not" with test_tabs {
  play(() => {
    school = School()
    (director, class_id) = (copy school.director, five_passes(school, "Uma").id)
    tab = pasting(director, class_id, "\u{200e}, 555 0101\n---")
    expect tab.texts(css(".preview .danger")) == [
      "Line 1: begin with a name that has a letter or a digit.",
      "Line 2: begin with a name that has a letter or a digit.",
    ]
    newcomers = [student_named("Tia"), student_named("\u{ad}")]
    expect director.send(Server.roster.add(class_id, "", newcomers)) fails e
      and e.message == "Nobody was added, because a name has no letter or digit."
    _ = pasting(director, class_id, "李")
    expect names_in(director, class_id)[5..] == ["李"]
  })
}

fn pasting(director: TestClient, class_id: Str, lines: Str) -> BrowserTab {
  tab = director.open_tab("/classes/{class_id}")
  tab.click("Add students")
  tab.type("Students, one on each line", lines)
  tab.click("Add to the list")
  tab
}

test "a director hands some students to another tutor, and removes one" with test_tabs {
  play(() => {
    (School { director, ann, ann_id }, (bo, _)) = (School(), invited("Bo"))
    class_id = director.send(Server.classes.add(class_named("Winter")))
    students = [
      student_named("Sam"), student_named("Tia"), student_named("Uma"), student_named("Vic"),
    ]
    director.send(Server.roster.add(class_id, ann_id, students))
    tab = director.open_tab("/classes/{class_id}")
    tab.click("Select Sam")
    tab.click("Select Uma")
    tab.click("Change tutor")
    tab.type("Tutor who follows them up", "Bo (bo@example.com)")
    tab.click("Assign")
    expect names_in(bo, class_id) == ["Sam", "Uma"] and names_in(ann, class_id) == ["Tia", "Vic"]

    tab.click("Select Tia")
    tab.click("Remove")
    tab.click("Remove them")
    expect names_in(director, class_id) == ["Sam", "Uma", "Vic"]
  })
}

// No list of headings could be complete, so the director has to be shown where one would be.
test "a director is shown the first and last names in a list before adding it" with test_tabs {
  play(() => {
    director = signed_in("director")
    tab = director.open_tab("/classes/{director.send(Server.classes.add(class_named("Winter")))}")
    tab.click("Add students")
    tab.type("Students, one on each line", "Teilnehmer\nSam Lee\nTia Roy\nSumme")
    expect tab.is_visible("The first is “Teilnehmer”, and the last is “Summe”.")
    tab.type("Students, one on each line", "Teilnehmer")
    expect tab.is_visible("Their name is “Teilnehmer”.")
  })
}
