// README.md's example, step by step. Change the two together.
import test_tabs { css, open_tab }
import server/scenarios
import ./helpers { play, sign_in_by_form }

const pasted_lines: List<Text> = [
  "Amara Okafor, 555 0101, amara@example.com",
  "Ben Marsh, 555 0102",
  "Chloe Duarte, chloe@example.com",
  "Dev Patel, 555 0104",
  "Elif Yilmaz, 555 0105",
  "Femi Nguyen, 555 0106",
  "Grace Lee, 555 0107",
  "Hugo Roy, 555 0108",
]

test "README.md's example runs as shown" with scenarios, test_tabs {
  play(() => {
    tab = open_tab("/")
    tab.click("For staff")
    sign_in_by_form(tab, "director", "a-password")
    tab.click("Classes")
    tab.click("New class")
    tab.type("Class name", "Winter evening")
    tab.type("Exam", "Bar exam")
    tab.type("Exam date", "2026-06-01")
    tab.type("Target pass rate (%)", "75")
    tab.click("Create class")

    tab.click("Add students")
    tab.type("Students, one on each line", pasted_lines.join("\n"))
    tab.click("Add to the list")
    tab.click("Start follow-up")
    tab.click("Lock and start")
    expect tab.texts(css(".range-figure")) == ["0–100%"]

    for name in ["Amara Okafor", "Ben Marsh", "Chloe Duarte", "Dev Patel"] {
      tab.click("Select {name}")
    }

    tab.click("Mark as passed")
    tab.click("Confirm")
    tab.click("Elif Yilmaz")
    tab.click("Failed")
    tab.click("Record")
    tab.click("Femi Nguyen")
    tab.click("Skipped the exam")
    tab.type("Who confirmed it: the student, or the exam board?", "Femi told me")
    tab.click("Record")
    expect tab.texts(css(".range-figure, .verdict"))
      == ["57–86%", "2 more passes would support 75%"]
    expect tab.has_text(css(".working"), "At least 4 of 7 passed, and at most 6.")

    tab.click("Publish 57–86%")
    tab.click("Publish")
    tab.click("Public page")
    expect tab.texts(css(".published .range-figure, .published .basis")) == [
      "57–86%",
      "As of March 1, 2027. We know the results of 5 of 7 students. Another 1 didn't sit the exam.",
    ]
  })
}
