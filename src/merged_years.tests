// The server starts on years that were saved when only case and extra spaces were ignored.
import test_tabs { css, open_tab }
import time
import server/rules
import server/saved_state
import server/scenarios { kill, start }
import ../share/rates { Range }
import ./access
import ./figures
import ./giveaways
import ./helpers {
  School, class_status, earlier_key, play_with_earlier_release, public_years, publish_class,
  publish_year, report, results, upgrade, year_status,
}
import ./records { Class, Target, YearKey, YearPublication }
import ./state { database, State }
import ./years

// Publishes each year, a day apart from February 1, and gives it its first class's target. The year
// that has the exam `taken_down` is then taken down.
fn publish_by_earlier_keys(taken_down: Str? = none) -> u8 {
  {
    with saved_state.Store = database.open(state.store_options) {
      database.change(rules.no_caller(), (db, _) => publish_all(edit db, taken_down))
    }
  } catch e {
    panic("{e}")
  }

  0
}

fn publish_all(edit db: State, taken_down: Str?) {
  state.pass_as_regrouping(edit db)
  var by_year = Map<YearKey, List<(Text, Class)>>()
  for (id, class) in db.classes.all().to_list() {
    year = earlier_key(class.details.exam_date.year, class.details.exam)
    by_year.get_or_insert(year, []).push((id, class))
  }

  var at = time.parse("2027-02-01T12:00:00Z") else panic("that's a time")
  for year, classes in by_year {
    pool = access.current_pool(db, classes, [])
    range = YearPublication {
      figures: figures.of_year(classes, giveaways.everyone(pool.marks())) else panic("it's empty"),
      class_ids: classes.map(it => it.0),
      day: time.date(at),
      author_id: db.names.all().keys()[0],
      at,
      is_taken_down: taken_down == classes[0].1.details.exam,
    }

    db.year_publications.insert((year.0, year.1, 0), range)
    db.save_pool(year, pool)
    db.year_targets.put(year, classes[0].1.details.target)
    at += 24h
  }
}

const drivers_2026: YearKey = (2026, "driver'stest")

test "two saved years become one, with both their ranges and the higher target"
    with scenarios, test_tabs {
  targets: (Target, Target) = each((80, 60), (60, 80))
  play_with_earlier_release(
    () => publish_by_earlier_keys(),
    () => {
      school = School()
      first = school.class("A", results(passed: 9, failed: 1), exam: "Driver's test")
      second = school.class("B", results(passed: 2, failed: 8), exam: "Driver’s test")
      bar = school.class("C", results(passed: 5, failed: 1))
      for (id, target) in [(first.id, targets.0), (second.id, targets.1), (bar.id, Target(70))] {
        school.edit_class(id, it => { it.target = target })
      }

      upgrade()
      expect public_years() == [
        "Bar exam 2026: 83-84 of 6 in 1 on 2027-02-03",
        "Driver’s test 2026: 20-20 of 10 in 1 on 2027-02-02",
      ]
      expect school.director.send(Server.years.list()).map(it => "{it.exam} {it.target else 0}")
        == ["Bar exam 70", "Driver's test 80"]
      expect year_status(school.director).is_up_to_date
      expect school.edit_class(second.id, it => { it.exam = "Resit" }) fails e
        and e.message.starts_with("A published year has counted this class")

      // This is the address that the second year had.
      tab = school.director.open_tab("/years/2026?exam=driver%E2%80%99s+test")
      expect tab.texts(css("h1, .on-show")) == ["Driver's test 2026", "20% as of Feb 2, 2027"]
      expect tab.texts(css(".past-ranges span"))
        == ["20%", "Feb 2, 2027 · Director", "90%", "Feb 1, 2027 · Director"]
      tab.click("Publish 55%")
      tab.click("Publish")
      kill()
      start([])
      expect public_years()[1] == "Driver's test 2026: 55-55 of 20 in 2 on 2027-03-01"
      expect year_status(school.director, year: drivers_2026).past.map(it => it.range.low)
        == [55, 20, 90]
    },
  )
}

test "a class that would expose a merged year's rest is refused until they're published as one"
    with scenarios {
  exams: List<records.Name> = ["Driver's test", "Driver’s test"]
  is_latest = each(false, true)
  play_with_earlier_release(
    () => publish_by_earlier_keys(),
    () => {
      school = School()
      if is_latest { _ = school.class("C", results(passed: 5), exam: exams[1]) }
      passes = school.class("A", results(passed: 5), exam: exams[0])
      failures = school.class("B", results(failed: 5), exam: exams[0])
      if not is_latest { _ = school.class("C", results(passed: 5), exam: exams[1]) }

      upgrade()
      expect publish_class(school.director, passes.id) fails e
        and e.message.starts_with("Subtracting classes' ranges from the year's would leave B.")
      report(school.ann, failures.student_ids[0], :passed)
      expect publish_class(school.director, passes.id) fails e and e.kind is :invalid
      publish_year(school.director, year: drivers_2026)
      publish_class(school.director, passes.id)
    },
  )
}

test "a merged year whose last range was taken down shows none, and holds a class back for a time"
    with scenarios {
  (straight, curled) = (records.Name("Driver's test"), records.Name("Driver’s test"))
  is_opened_again = each(false, true)
  play_with_earlier_release(
    () => publish_by_earlier_keys(taken_down: curled),
    () => {
      school = School()
      a = school.class("A", results(passed: 5), exam: straight)
      _ = school.class("B", results(failed: 5), exam: straight)
      _ = school.class("C", results(passed: 5), exam: curled)
      upgrade()
      if is_opened_again { start([]) }

      expect public_years().is_empty() and school.director.send(Server.years.list()).size == 1
      expect year_status(school.director, year: drivers_2026).past.map(it => it.range)
        == [Range { low: 100, high: 100 }, Range { low: 50, high: 50 }]
      expect publish_class(school.director, a.id) fails e
        and e.message.starts_with("Subtracting classes' ranges from the year's would leave B.")

      publish_year(school.director, year: drivers_2026)
      expect public_years() == ["Driver's test 2026: 66-67 of 15 in 3 on 2027-03-01"]
      status = class_status(school.director, a.id)
      expect status.offer is :ready(offered) and offered.range == Range { low: 100, high: 100 }
      expect status.warnings.is_empty() and not status.is_close_to_last
    },
  )
}
