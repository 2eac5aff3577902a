// An answer about twins or blanks only speaks for those that she was asked about. The numbered
// cases were asked for.
import test_tabs { BrowserTab, css }
import ./steps {
  answers_shown, begin, change_table, click_all, download, question, split_new, table_of, verdict,
}

with test_tabs

fn is_asking(tab: BrowserTab, title: Str) -> Bool {
  question(tab) == title
    and verdict(tab).is_empty()
    and tab.count(css(`.open [aria-pressed="true"]`)) == 0
    and not tab.is_visible("Leave it as it was")
}

fn has_advice(tab: BrowserTab) -> Bool { question(tab) == "" and not verdict(tab).is_empty() }

test "case 5: she's asked about twins again when an edit brings others, and only then" {
  fifty = table_of("site", List.filled_by(50, row => "S{row / 10}"))
  (_, rows) = fifty.cut('\n')
  tab = begin("{fifty}\nS0,1.5,ill")
  click_all(tab, ["To judge new cases", "Continue", "No, the same ones", "None of these"])
  click_all(tab, ["Look for twins", "It’s a coincidence", "Split the rows"])
  change_table(tab, "{fifty}\nS0,1.5,ill\nS1,99.5,well")
  expect has_advice(tab) and answers_shown(tab).has("A coincidence")

  change_table(tab, "{fifty}\n{rows else ""}")
  expect is_asking(tab, "100 rows have a twin. Are they copies?")
  tab.click("Keep them together")
  sides = download(tab).map(row => row[3])
  expect sides[1..51] == sides[51..] and sides.has("test")
}

test "case 6: she's asked about blanks again when an answer brings others" {
  rows = List.filled_by(100, row => {
    device: Text = if row == 0 { "" } else { "D{row / 2}" }
    if row < 66 { "{device},P{row / 2}" } else { "{device}," }
  })

  answers = ["Yes, a new one", "No, the same ones", "Keep them, unlinked"]
  tab = split_new(table_of("device,patient", rows), answers: answers)
  click_all(tab, ["Change patient", "Yes, a new one"])
  expect is_asking(tab, "35 rows have no device or patient. What should be done?")

  // Taking that back brings none.
  click_all(tab, ["Change patient", "No, the same ones"])
  expect has_advice(tab) and answers_shown(tab).has("Keep them, unlinked")

  click_all(tab, ["Change patient", "Yes, a new one", "Drop them"])
  expect download(tab).count(row => row[4] == "dropped") == 35
}

test "other ticks keep her answer if they bring no other twins" {
  tab = begin("photo,width,depth,label\na,1,2,ill\nb,1,2,ill\nc,3,4,well\nd,5,6,well")
  click_all(tab, ["To judge new cases", "Continue", "None of these", "Look for twins"])
  click_all(tab, ["Keep them together", "Split the rows", "Change Row names", "depth"])
  tab.click("Look for twins")
  expect has_advice(tab) and answers_shown(tab).has("Kept together")
}
