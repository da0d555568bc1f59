import tasks
import server/scenarios { TestClient, anonymous, kill, start }
import ../share/rates { Tally }
import ./helpers {
  School, class_named, day, ids_in, invited, mark, numbered_names, play, report, school_of,
  school_with, signed_in, standing_of, start_class, student_named, ticks_on,
}
import ./students
import ./classes
import ./roster

with scenarios

test "a student's result is what was recorded last, and every entry is kept" {
  play(() => {
    School { director, ann, student_ids, .. } = school_of(["Sam"])
    sam = student_ids[0]
    report(ann, sam, :no_answer, note: "")
    report(ann, sam, :passed, note: "")
    report(director, sam, :failed, note: "The board's list says otherwise.")
    file = ann.send(Server.students.one(sam))
    expect file.standing.outcome is :failed
    expect file.history.map(entry => "{entry.author}: {entry.outcome.name}")
      == ["Director: failed", "Ann: passed", "Ann: no_answer"]
  })
}

test "a class's count has the latest entry of a long history, and nobody from another class" {
  play(() => {
    School { director, ann, class_id, student_ids } = school_of(["Sam", "Tia"])
    other_id = director.send(Server.classes.add(class_named("Autumn")))
    director.send(Server.roster.add(other_id, "", [student_named("Uma")]))
    start_class(director, other_id)
    report(director, ids_in(director, other_id)[0], :passed)

    // As text, entry 10 would sort before entry 9.
    for _ in 0..10 { report(ann, student_ids[0], :passed) }
    report(ann, student_ids[0], :failed)
    expect director.send(Server.classes.one(class_id)).tally == Tally { failed: 1, waiting: 1 }
  })
}

test "a confirmed absence and a correction each need a note" {
  play(() => {
    School { ann, student_ids, .. } = school_of(["Sam"])
    sam = student_ids[0]
    expect report(ann, sam, :absent, note: " ") fails e
      and e.message == "Say who confirmed that they skipped the exam."
    report(ann, sam, each(:passed, :failed, :absent))
    expect report(ann, sam, each(:passed, :no_answer), note: "") fails e
      and e.message == "Say why you're changing a result that was known."
  })
}

test "the next try is in three days, or on a chosen day that hasn't passed" {
  play(() => {
    School { ann, student_ids, .. } = school_of(["Sam"])
    sam = student_ids[0]
    expect report(ann, sam, :no_answer, next_try: day("2027-02-28")) fails e
      and e.message == "That day has already passed."
    expect report(ann, sam, :no_answer, next_try: day("2028-03-02")) fails e
      and e.message == "Choose a day within the next year."
    report(ann, sam, :no_answer, next_try: day("2027-03-01"))
    report(ann, sam, :said_absent)
    report(ann, sam, :refused, next_try: day("2027-03-09"))
    expect ann.send(Server.students.one(sam)).history.map(entry => entry.next_try)
      == [none, some(day("2027-03-04")), some(day("2027-03-01"))]
  })
}

test "nothing is recorded before follow-up starts" {
  play(() => {
    director = signed_in("director")
    class_id = director.send(Server.classes.add(class_named("Winter")))
    director.send(Server.roster.add(class_id, "", [student_named("Sam")]))
    expect report(director, ids_in(director, class_id)[0], :passed) fails e
      and e.message == "The director hasn't started this class's follow-up yet."
  })
}

test "a student who changes tutor takes their history along, and the old tutor loses them" {
  play(() => {
    (School { director, ann, student_ids, .. }, (bo, bo_id)) = (school_of(["Sam"]), invited("Bo"))
    sam = student_ids[0]
    report(ann, sam, :no_answer, note: "Works nights.")
    recording = Server.contacts.record(Seen.of(standing_of(ann, sam)), :passed, "", none)
    expect bo.send(recording) fails e and e.kind is :not_found
    expect anonymous().send(recording) fails e and e.kind is :signed_out

    director.send(Server.roster.assign(student_ids, bo_id))
    expect bo.send(Server.students.one(sam)).history[0].note == "Works nights."
    expect ann.send(recording) fails e and e.message == "That student isn't on your list."
    expect standing_of(ann, sam) fails e and e.kind is :not_found
  })
}

test "of two people who record a result at once, just one succeeds" {
  play(() => {
    School { director, ann, student_ids, .. } = school_of(["Sam"])
    seen = Seen.of(standing_of(ann, student_ids[0]))
    simulate(only: [], () => {
      replies = tasks.map_index(2, i => match i {
        0 => ann.post_call(Server.contacts.record(seen, :passed, "", none))
        else => director.post_call(Server.contacts.record(seen, :failed, "", none))
      })

      standing = standing_of(ann, student_ids[0])
      expect replies.count(reply => reply.status() == 200) == 1 and standing.contact_count == 1
      expect (standing.outcome is :passed) == (replies[0].status() == 200)
    })
  })
}

test "a result is saved once, even if the server crashes or its disk fails" {
  play(() => {
    School { ann, student_ids, .. } = school_of(["Sam"])
    recording = Server.contacts.record(Seen.of(standing_of(ann, student_ids[0])), :failed, "", none)
    same_call = ann.with_header("idempotency-key", "first-result")
    _ = simulate(() => same_call.post_call(recording))
    same_call.send(recording)
    kill()
    start([])
    standing = standing_of(ann, student_ids[0])
    expect standing.outcome is :failed and standing.contact_count == 1
  })
}

// ## Marking a pass list

test "a pass list gives one pass to each unknown result, and leaves the known ones" {
  play(() => {
    school = school_with([:passed, :failed, :absent, :said_absent, :refused, :no_answer, :refused])
    ids = school.student_ids[..6] + school.student_ids[4..5]
    expect mark(school.director, ids) == 3
    expect mark(school.ann, ids) == 0 and mark(school.ann, []) == 0
    expect school.histories() == [
      "Ann: passed", "Ann: failed", "Ann: absent", "Ann: said_absent, Director: passed",
      "Ann: refused, Director: passed", "Ann: no_answer, Director: passed", "Ann: refused",
    ]
  })
}

test "a pass list is refused whole if it has a colleague's student, or is a visitor's" {
  play(() => {
    (school, (_, bo_id)) = (school_of(numbered_names(6)), invited("Bo"))
    school.director.send(Server.roster.assign(school.student_ids[3..], bo_id))
    marking = Server.contacts.mark_passed(ticks_on(school.director, school.student_ids[2..4]))
    expect school.ann.send(marking) fails e
      and e.message == "Nobody was marked, because one of those students isn't on your list."
    expect anonymous().send(marking) fails e and e.kind is :signed_out
    expect school.histories().all(it => it.is_empty())
  })
}

test "a pass list is refused whole if a student's follow-up hasn't started" {
  play(() => {
    school = school_of(["Sam"])
    draft_id = school.director.send(Server.classes.add(class_named("Spring")))
    school.director.send(Server.roster.add(draft_id, "", [student_named("Tia")]))
    expect mark(school.director, school.student_ids + ids_in(school.director, draft_id)) fails e
      and e.message == "The director hasn't started this class's follow-up yet."
    expect school.histories() == [""]
  })
}

test "a pass list is refused whole if a record has changed, and says whose" {
  play(() => {
    school = school_with([:no_answer, :no_answer, :passed])
    ticked = ticks_on(school.ann, school.student_ids)
    report(school.director, school.student_ids[1], :no_answer)
    report(school.director, school.student_ids[2], :refused)
    before = school.histories()
    expect school.ann.send(Server.contacts.mark_passed(ticked)) fails e
      and e.message
        == "Nobody was marked, because something new has been recorded about Student 1, Student 2."
    expect school.histories() == before
  })
}

test "a pass list can't overturn a failure by saying that it was unknown" {
  play(() => {
    school = school_with([:failed])
    forged = Standing { ..standing_of(school.ann, school.student_ids[0]), outcome: :no_answer }
    expect school.ann.send(Server.contacts.mark_passed(Seen.of([forged]))) fails e
      and e.code == "changed_elsewhere"
    expect school.histories() == ["Ann: failed"]
  })
}

test "of two pass lists and a failure that all name one student at once, just one is saved" {
  play(() => {
    school = school_of(["Sam", "Tia", "Uma"])
    (anns, directors) = (
      ticks_on(school.ann, school.student_ids[..2]),
      ticks_on(school.director, school.student_ids[1..]),
    )
    tia = Seen.of(standing_of(school.ann, school.student_ids[1]))
    outcomes: List<List<Text>> = [
      ["Ann: passed", "Ann: passed", ""],
      ["", "Director: passed", "Director: passed"],
      ["", "Director: failed", ""],
    ]
    simulate(only: [], () => {
      replies = tasks.map_index(3, i => match i {
        0 => school.ann.post_call(Server.contacts.mark_passed(anns))
        1 => school.director.post_call(Server.contacts.mark_passed(directors))
        else => school.director.post_call(Server.contacts.record(tia, :failed, "", none))
      })

      expect replies.count(reply => reply.status() == 200) == 1
      for i, reply in replies {
        expect (reply.status() == 200) == (school.histories() == outcomes[i])
      }
    })
  })
}

test "a pass list is saved whole and once, even if the server crashes or its disk fails" {
  play(() => {
    school = school_of(["Sam", "Tia", "Uma"])
    marking = Server.contacts.mark_passed(ticks_on(school.ann, school.student_ids))
    same_call = school.ann.with_header("idempotency-key", "pass-list")
    _ = simulate(() => same_call.post_call(marking))
    kill()
    start([])
    expect school.histories() is ["", "", ""] | ["Ann: passed", "Ann: passed", "Ann: passed"]
    expect same_call.send(marking) == 3
    kill()
    start([])
    expect school.histories() == ["Ann: passed", "Ann: passed", "Ann: passed"]
  })
}
