import tasks
import server/scenarios { anonymous, kill, start }
import ../share/rates { Tally }
import ./helpers {
  School, class_named, day, ids_in, invited, mark, numbered_names, play, report, signed_in,
  standing_of, start_class, student_named, ticks_on,
}
import ./students
import ./classes
import ./roster

with scenarios

test "a student's result is what was recorded last, and every entry is kept" {
  play(() => {
    school = School()
    class = school.class_of(["Sam"])
    sam = class.student_ids[0]
    report(school.ann, sam, :no_answer, note: "")
    report(school.ann, sam, :passed, note: "")
    report(school.director, sam, :failed, note: "The board's list says otherwise.")
    file = school.ann.send(Server.students.one(sam))
    expect file.standing.outcome is :failed
    expect file.history.map(entry => "{entry.author}: {entry.outcome.name}")
      == ["Director: failed", "Ann: passed", "Ann: no_answer"]
  })
}

test "a class's count has the latest entry of a long history, and nobody from another class" {
  play(() => {
    school = School()
    class = school.class_of(["Sam", "Tia"])
    other_id = school.director.send(Server.classes.add(class_named("Autumn")))
    school.director.send(Server.roster.add(other_id, "", [student_named("Uma")]))
    start_class(school.director, other_id)
    report(school.director, ids_in(school.director, other_id)[0], :passed)

    // As text, entry 10 would sort before entry 9.
    for _ in 0..10 { report(school.ann, class.student_ids[0], :passed) }
    report(school.ann, class.student_ids[0], :failed)
    expect school.director.send(Server.classes.one(class.id)).tally
      == Tally { failed: 1, waiting: 1 }
  })
}

test "a confirmed absence and a correction each need a note" {
  play(() => {
    school = School()
    class = school.class_of(["Sam"])
    sam = class.student_ids[0]
    expect report(school.ann, sam, :absent, note: " ") fails e
      and e.message == "Say who confirmed that they skipped the exam."
    report(school.ann, sam, each(:passed, :failed, :absent))
    expect report(school.ann, sam, each(:passed, :no_answer), note: "") fails e
      and e.message == "Say why you're changing a result that was known."
  })
}

test "the next try is in three days, or on a chosen day that hasn't passed" {
  play(() => {
    school = School()
    class = school.class_of(["Sam"])
    sam = class.student_ids[0]
    expect report(school.ann, sam, :no_answer, next_try: day("2027-02-28")) fails e
      and e.message == "That day has already passed."
    expect report(school.ann, sam, :no_answer, next_try: day("2028-03-02")) fails e
      and e.message == "Choose a day within the next year."
    report(school.ann, sam, :no_answer, next_try: day("2027-03-01"))
    report(school.ann, sam, :said_absent)
    report(school.ann, sam, :refused, next_try: day("2027-03-09"))
    expect school.ann.send(Server.students.one(sam)).history.map(entry => entry.next_try)
      == [none, some(day("2027-03-04")), some(day("2027-03-01"))]
  })
}

test "nothing is recorded before follow-up starts" {
  play(() => {
    director = signed_in("director")
    class_id = director.send(Server.classes.add(class_named("Winter")))
    director.send(Server.roster.add(class_id, "", [student_named("Sam")]))
    expect report(director, ids_in(director, class_id)[0], :passed) fails e
      and e.message == "The director hasn't started this class's follow-up yet."
  })
}

test "a student who changes tutor takes their history along, and the old tutor loses them" {
  play(() => {
    school = School()
    class = school.class_of(["Sam"])
    (bo, bo_id) = invited("Bo")
    sam = class.student_ids[0]
    report(school.ann, sam, :no_answer, note: "Works nights.")
    recording = Server.contacts.record(Seen.of(standing_of(school.ann, sam)), :passed, "", none)
    expect bo.send(recording) fails e and e.kind is :not_found
    expect anonymous().send(recording) fails e and e.kind is :signed_out

    school.director.send(Server.roster.assign(class.student_ids, bo_id))
    expect bo.send(Server.students.one(sam)).history[0].note == "Works nights."
    expect school.ann.send(recording) fails e and e.message == "That student isn't on your list."
    expect standing_of(school.ann, sam) fails e and e.kind is :not_found
  })
}

test "of two people who record a result at once, just one succeeds" {
  play(() => {
    school = School()
    class = school.class_of(["Sam"])
    seen = Seen.of(standing_of(school.ann, class.student_ids[0]))
    simulate(only: [], () => {
      replies = tasks.map_index(2, i => match i {
        0 => school.ann.post_call(Server.contacts.record(seen, :passed, "", none))
        else => school.director.post_call(Server.contacts.record(seen, :failed, "", none))
      })

      standing = standing_of(school.ann, class.student_ids[0])
      expect replies.count(reply => reply.status() == 200) == 1 and standing.contact_count == 1
      expect (standing.outcome is :passed) == (replies[0].status() == 200)
    })
  })
}

test "a result is saved once, even if the server crashes or its disk fails" {
  play(() => {
    school = School()
    class = school.class_of(["Sam"])
    recording = Server.contacts.record(
      Seen.of(standing_of(school.ann, class.student_ids[0])),
      :failed,
      "",
      none,
    )
    same_call = school.ann.with_header("idempotency-key", "first-result")
    _ = simulate(() => same_call.post_call(recording))
    same_call.send(recording)
    kill()
    start([])
    standing = standing_of(school.ann, class.student_ids[0])
    expect standing.outcome is :failed and standing.contact_count == 1
  })
}

// ## Marking a pass list

test "a pass list gives one pass to each unknown result, and leaves the known ones" {
  play(() => {
    school = School()
    class = school.class("Winter", [
      :passed, :failed, :absent, :said_absent, :refused, :no_answer, :refused,
    ])
    ids = class.student_ids[..6] + class.student_ids[4..5]
    expect mark(school.director, ids) == 3
    expect mark(school.ann, ids) == 0 and mark(school.ann, []) == 0
    expect school.histories(class) == [
      "Ann: passed", "Ann: failed", "Ann: absent", "Ann: said_absent, Director: passed",
      "Ann: refused, Director: passed", "Ann: no_answer, Director: passed", "Ann: refused",
    ]
  })
}

test "a pass list is refused whole if it has a colleague's student, or is a visitor's" {
  play(() => {
    (school, (_, bo_id)) = (School(), invited("Bo"))
    class = school.class_of(numbered_names(6))
    school.director.send(Server.roster.assign(class.student_ids[3..], bo_id))
    marking = Server.contacts.mark_passed(ticks_on(school.director, class.student_ids[2..4]))
    expect school.ann.send(marking) fails e
      and e.message == "Nobody was marked, because one of those students isn't on your list."
    expect anonymous().send(marking) fails e and e.kind is :signed_out
    expect school.histories(class).all(it => it.is_empty())
  })
}

test "a pass list is refused whole if a student's follow-up hasn't started" {
  play(() => {
    school = School()
    class = school.class_of(["Sam"])
    draft_id = school.director.send(Server.classes.add(class_named("Spring")))
    school.director.send(Server.roster.add(draft_id, "", [student_named("Tia")]))
    expect mark(school.director, class.student_ids + ids_in(school.director, draft_id)) fails e
      and e.message == "The director hasn't started this class's follow-up yet."
    expect school.histories(class) == [""]
  })
}

test "a pass list is refused whole if a record has changed, and says whose" {
  play(() => {
    school = School()
    class = school.class("Winter", [:no_answer, :no_answer, :passed])
    ticked = ticks_on(school.ann, class.student_ids)
    report(school.director, class.student_ids[1], :no_answer)
    report(school.director, class.student_ids[2], :refused)
    before = school.histories(class)
    expect school.ann.send(Server.contacts.mark_passed(ticked)) fails e
      and e.message
        == "Nobody was marked, because something new has been recorded about Student 1, Student 2."
    expect school.histories(class) == before
  })
}

test "a pass list can't overturn a failure by saying that it was unknown" {
  play(() => {
    school = School()
    class = school.class("Winter", [:failed])
    forged = Standing { ..standing_of(school.ann, class.student_ids[0]), outcome: :no_answer }
    expect school.ann.send(Server.contacts.mark_passed(Seen.of([forged]))) fails e
      and e.code == "changed_elsewhere"
    expect school.histories(class) == ["Ann: failed"]
  })
}

test "of two pass lists and a failure that all name one student at once, just one is saved" {
  play(() => {
    school = School()
    class = school.class_of(["Sam", "Tia", "Uma"])
    (anns, directors) = (
      ticks_on(school.ann, class.student_ids[..2]),
      ticks_on(school.director, class.student_ids[1..]),
    )
    tia = Seen.of(standing_of(school.ann, class.student_ids[1]))
    outcomes: List<List<Text>> = [
      ["Ann: passed", "Ann: passed", ""],
      ["", "Director: passed", "Director: passed"],
      ["", "Director: failed", ""],
    ]
    simulate(only: [], () => {
      replies = tasks.map_index(3, i => match i {
        0 => school.ann.post_call(Server.contacts.mark_passed(anns))
        1 => school.director.post_call(Server.contacts.mark_passed(directors))
        else => school.director.post_call(Server.contacts.record(tia, :failed, "", none))
      })

      expect replies.count(reply => reply.status() == 200) == 1
      for i, reply in replies {
        expect (reply.status() == 200) == (school.histories(class) == outcomes[i])
      }
    })
  })
}

test "a pass list is saved whole and once, even if the server crashes or its disk fails" {
  play(() => {
    school = School()
    class = school.class_of(["Sam", "Tia", "Uma"])
    marking = Server.contacts.mark_passed(ticks_on(school.ann, class.student_ids))
    same_call = school.ann.with_header("idempotency-key", "pass-list")
    _ = simulate(() => same_call.post_call(marking))
    kill()
    start([])
    expect school.histories(class) is ["", "", ""] | ["Ann: passed", "Ann: passed", "Ann: passed"]
    expect same_call.send(marking) == 3
    kill()
    start([])
    expect school.histories(class) == ["Ann: passed", "Ann: passed", "Ann: passed"]
  })
}
