// An answer about twins or blanks only speaks for those that she was asked about.
import test_tabs { BrowserTab, css }
import ./steps {
  answers_shown, change_table, click_all, download, question, reasons_that, split_new, table_of,
  verdict,
}

with test_tabs

fn is_asking(tab: BrowserTab, title: Str) -> Bool {
  question(tab) == title
    and verdict(tab).is_empty()
    and tab.count(css(`.open [aria-pressed="true"]`)) == 0
    and not tab.is_visible("Leave it as it was")
}

fn has_advice(tab: BrowserTab) -> Bool { question(tab) == "" and not verdict(tab).is_empty() }

// Says that no column will be new, and that the twins match by chance.
fn split_by_chance(text: Str) -> BrowserTab {
  split_new(text, answers: ["No, the same ones", "None of these"], twins: "It’s a coincidence")
}

test "she's asked about twins again when an edit brings others, and only then" {
  fifty = table_of("site", List.filled_by(50, row => "S{row / 10}"))
  (_, rows) = fifty.cut('\n')
  tab = split_by_chance("{fifty}\nS0,1.5,ill")
  change_table(tab, "{fifty}\nS0,1.5,ill\nS1,99.5,well")
  expect has_advice(tab) and answers_shown(tab).has("A coincidence")

  change_table(tab, "{fifty}\n{rows else ""}")
  expect is_asking(tab, "100 rows have a twin. Are they copies?")
  tab.click("Keep them together")
  sides = download(tab).map(row => row[3])
  expect sides[1..51] == sides[51..] and sides.has("test")
}

test "twins keep her answer if one of their cells is corrected, but not if two are" {
  fifty = table_of("site", List.filled_by(50, row => "S{row / 10}"))
  text = "{fifty}\nS0,1.5,ill"
  tab = split_by_chance(text)
  change_table(tab, text.replace("S0,1.5,ill", "S0,0.5,ill"))
  expect has_advice(tab)
  expect reasons_that(tab, "The 2 rows that have a twin were taken to match by chance.")
  change_table(tab, text.replace("S0,1.5,ill", "S0,0.25,well"))
  expect is_asking(tab, "2 rows have a twin. Are they copies?")
}

test "she's asked about blanks again when an answer brings others" {
  rows = List.filled_by(100, row => {
    device: Text = if row == 0 { "" } else { "D{row / 2}" }
    if row < 66 { "{device},P{row / 2}" } else { "{device}," }
  })

  answers = ["Yes, a new one", "No, the same ones", "Keep them, unlinked"]
  tab = split_new(table_of("device,patient", rows), answers: answers)
  click_all(tab, ["Change patient", "Yes, a new one"])
  expect is_asking(tab, "35 rows have no device or patient. What should be done?")

  // Taking that back brings none.
  click_all(tab, ["Change patient", "No, the same ones"])
  expect has_advice(tab) and answers_shown(tab).has("Keep them, unlinked")

  click_all(tab, ["Change patient", "Yes, a new one", "Drop them"])
  expect download(tab).count(row => row[4] == "dropped") == 35
}

test "other ticks keep her answer if they bring no other twins" {
  text = "photo,width,depth,label\na,1,2,ill\nb,1,2,ill\nc,3,4,well\nd,5,6,well"
  tab = split_new(text, answers: ["None of these"], twins: "Keep them together")
  click_all(tab, ["Change Row names", "depth", "Look for twins"])
  expect has_advice(tab) and answers_shown(tab).has("Kept together")
}

test "a blank that moves is asked about, but not one whose row is corrected" {
  text = table_of("site", ["", "A", "A", "B", "B", "C", "C"])
  tab = split_new(text, answers: ["Yes, a new one", "Drop them"])
  change_table(tab, text.replace("ill", "sick"))
  expect has_advice(tab)
  change_table(tab, table_of("site", ["A", "A", "", "B", "B", "C", "C"]))
  expect is_asking(tab, "1 row has no site. What should be done?")
}

// Rows with different numbers differ in two cells, so that neither is a correction of the other.
data Visit { number: Int, lacks_device: Bool = false, lacks_patient: Bool = false }

type Change = add(lacks_device: Bool, lacks_patient: Bool) | duplicate(u8) | delete(u8) | reverse
type Step = rewrite(Change, Change) | toggle_patient
type Steps = List<Step> where it.size <= 6

const lasting_visits = 4

fn text_of(visits: [Visit]) -> Text {
  lines = visits.map(it => {
    device: Text = if it.lacks_device { "" } else { "D{it.number % 2}" }
    patient: Text = if it.lacks_patient { "NA" } else { "P{it.number % 3}" }
    "{device},{patient},{it.number}.5,{it.number}.25,ill"
  })

  "device,patient,size,dose,label\n{lines.join("\n")}"
}

fn apply(change: Change, edit visits: List<Visit>, fresh_number: Int) {
  match change {
    :add(lacks_device, lacks_patient) =>
      visits.insert(0, Visit { number: fresh_number, lacks_device, lacks_patient })
    :duplicate(at) => visits.push(copy visits[at % visits.size])
    :delete(at) => {
      number = visits[at % visits.size].number
      if number >= lasting_visits { visits.retain(it => it.number != number) }
    }
    :reverse => visits.reverse()
  }
}

// The number of each row that has a twin.
fn twins_in(visits: [Visit]) -> List<Int> {
  visits.filter(it => visits.count(other => other == it) > 1).map(it => it.number)
}

// The number of each row that has no device, and its negative for each that has no patient.
fn blanks_in(visits: [Visit], is_patient_new: Bool) -> List<Int> {
  visits.filter(it => it.lacks_device).map(it => it.number)
    + visits.filter(it => is_patient_new and it.lacks_patient).map(it => -it.number)
}

fn has_more(found: [Int], asked: [Int]) -> Bool {
  found.any(number => found.count(it => it == number) > asked.count(it => it == number))
}

test "after any edits and answers, she's asked just when there are twins or blanks that are new" (
  steps: Steps,
) {
  set_time_limit(120s)
  var visits = [0, 0, 1, 2].map(number => Visit { number }).list(), is_patient_new = false
  visits.push(Visit { number: 3, lacks_device: true })
  answers = ["Yes, a new one", "No, the same ones", "None of these", "Keep them, unlinked"]
  tab = split_new(text_of(visits), answers: answers, twins: "It’s a coincidence")

  var asked_twins = twins_in(visits), asked_blanks = blanks_in(visits, false)
  for at, step in steps {
    if step is :rewrite(first, second) {
      apply(first, edit visits, lasting_visits + 2 * at)
      apply(second, edit visits, lasting_visits + 2 * at + 1)
      change_table(tab, text_of(visits))
    } else {
      is_patient_new = not is_patient_new
      tab.click("Change patient")
      tab.click(if is_patient_new { "Yes, a new one" } else { "No, the same ones" })
    }

    if has_more(blanks_in(visits, is_patient_new), asked_blanks) {
      expect question(tab).ends_with("What should be done?") and verdict(tab).is_empty()
      tab.click("Keep them, unlinked")
      asked_blanks = blanks_in(visits, is_patient_new)
    }

    if has_more(twins_in(visits), asked_twins) {
      expect question(tab).ends_with("Are they copies?") and verdict(tab).is_empty()
      tab.click("It’s a coincidence")
      asked_twins = twins_in(visits)
    }

    expect has_advice(tab)
  }
}
