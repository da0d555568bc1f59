import test_tabs { css }
import server/scenarios
import ./helpers { School, mixed_results, play, publish_year, results }
import ./sample_school { sample_school }
import ./records

// `stet eval src/main.stet` looks in this file for how to start a scene.
fn play_for_eval(scene: fn()) { play(scene) }

test "each screen fits a phone" with scenarios, test_tabs {
  set_time_limit(2m)
  play(() => {
    school = sample_school()
    tab = school.director.open_tab("/follow-up")
    tab.resize(390, 800)
    for path in [
      "/follow-up",
      "/classes",
      "/classes/{school.class_ids[0]}",
      "/years",
      "/years/2027?exam=bar+exam",
      "/people",
      "/account",
    ] {
      tab.visit(path)
      expect tab.is_visible("Sign out") and not tab.overflows_horizontally(css("html"))
    }

    tab.visit("/")
    expect tab.is_visible("Bar exam 2027") and not tab.overflows_horizontally(css("html"))
  })
}

test "a year fits a phone even if its exam's name is one long word" with scenarios, test_tabs {
  set_time_limit(2m)
  play(() => {
    (school, exam) = (School(), records.Name("w".repeat(100)))
    _ = school.class(exam, results(passed: 5), exam: exam)
    publish_year(school.director, year: (2026, exam))
    tab = school.director.open_tab("/")
    tab.resize(320, 800)
    for path in ["/", "/years", "/years/2026?exam={exam}"] {
      tab.visit(path)
      expect tab.is_visible("{exam} 2026") and not tab.overflows_horizontally(css("html"))
    }
  })
}

test "pressing things at random breaks no screen" with scenarios, test_tabs {
  set_time_limit(2m)
  path = each("/follow-up", "/classes", "/years", "/people")
  play(() => {
    school = School()
    _ = school.class("Winter", mixed_results)
    school.director.open_tab(path).run_random_steps(60)
  })
}
