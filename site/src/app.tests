import test_tabs { css, open_tab, role }
import ./steps { answers_shown, begin, change_table, click_all, drop_file, split_stations }

with test_tabs

test "a pasted table is shown as it was read" {
  tab = open_tab("/")
  tab.type(css("textarea"), "site\tage\nLeeds\t31\nYork\t45")
  tab.click("Start the interview")
  expect tab.texts(css(".source")) == ["Pasted table · 2 rows · 2 columns"]
  expect tab.texts(css("tbody td")) == ["1", "Leeds", "31", "2", "York", "45"]
}

test "a table that can't be read stays in its field, with the reason, until she types again" {
  tab = open_tab("/")
  tab.click("Start the interview")
  expect tab.texts(role(:alert)) == ["Paste a table first, or try one of the examples."]
  tab.type(css("textarea"), "a,b\n1,2\n3,\"4")
  expect tab.count(role(:alert)) == 0
  tab.click("Start the interview")
  expect tab.has_text(role(:alert), "Line 3 can’t be read")
  expect tab.value(css("textarea")) == "a,b\n1,2\n3,\"4"
}

test "a dropped file is opened, unless it isn't text" {
  tab = open_tab("/")
  tab.add_file("book.xlsx", "application/zip", [0x50, 0x4b, 0xff, 0xfe])
  tab.drop_files(css(".paste"), ["book.xlsx"])
  expect tab.has_text(role(:alert), "isn’t UTF-8 text")
  drop_file(tab, "visits.csv", "a,b\n1,2\n3,4\n5,6")
  expect tab.texts(css(".source")) == ["visits.csv · 3 rows · 2 columns"]
}

test "a change of table can be called off, even after a mistake" {
  tab = open_tab("/")
  tab.click("River levels")
  tab.click("Change table")
  expect tab.value(css("textarea")).starts_with("date,station,water_temp_c,level_m\n2026-03-01,")
  tab.click("Cancel")
  change_table(tab, "oops")
  tab.click("Cancel")
  expect tab.texts(css(".source")) == ["River levels · 450 rows · 4 columns"]
}

test "a first row that looks like data is pointed out" {
  expect begin("Leeds,31\nYork,45\nHull,52").has_text(css(".alert"), "but it looks like data")
  expect begin("site,age\nYork,45\nHull,52").count(css(".alert")) == 0
}

test "rows that ditto marks have run together are pointed out" {
  tab = begin("site\tage\tlabel\nLeeds\t31\till\n\"\t45\twell\n\"\t52\till\nYork\t60\twell")
  expect tab.has_text(css(".source"), "3 rows")
  expect tab.texts(css(".alert")).any(text => text.starts_with("Row 2 looks like several rows"))
}

test "it says how many more rows are like that" {
  (pairs, more) = each((2, "So does 1 other."), (3, "So do 2 others."))
  expect begin("site,label\n{"\",ill\n".repeat(2 * pairs)}").has_text(css(".alert"), more)
}

test "wherever two stray quotes join rows, she's told which row they're in" {
  (first, has_tabs) = (each(0..3), each(false, true))
  var rows = List.filled_by(7, row => ["S{row}", "{row}.5", "ill"].list())
  rows[first][each(0..3)] = "\"Well"
  rows[first + each(1..4)][each(0..3)] = "said\""
  text = "site,size,label\n{rows.map(row => row.join(",")).join("\n")}"
  tab = begin(if has_tabs { text.replace(",", "\t") } else { text })
  expect tab.has_text(css(".alert"), "Row {first + 1} looks like several rows")
}

test "a note of several lines isn't taken for several rows" {
  tab = begin("site,note,label\nLeeds,\"Came late, left early.\nWell.\",ill\nYork,,well")
  expect tab.has_text(css(".source"), "2 rows") and tab.count(css(".alert")) == 0
}

test "an example starts afresh each time that it's chosen" {
  tab = open_tab("/")
  click_all(tab, ["Skin photos", "To judge new cases", "Change table", "Skin photos"])
  expect answers_shown(tab).is_empty() and tab.has_text(css(".story"), "diagnose new patients")
}

fn percents(tab: test_tabs.BrowserTab, selector: Str) -> List<Int> {
  tab.texts(css(selector)).filter_map(text => (try text.strip_suffix("%")).to_int())
}

test "each example, answered as its story says, shows what its card promises" {
  (steps, verdict) = each(
    (
      "Skin photos|To judge new cases|Continue|Yes, a new one|No, the same ones|None of these|Drop them|Look for twins|Keep them together",
      "A balanced split is possible",
    ),
    (
      "River levels|To forecast|Continue|Continue|No, the same ones|None of these|Look for twins",
      "The split is the right size, but its outcomes shift",
    ),
    (
      "Bird songs|To judge new cases|Continue|Yes, a new one|Yes, a new one|None of these|Look for twins",
      "No balanced split is possible",
    ),
  )
  tab = open_tab("/")
  click_all(tab, steps.split('|').list() + ["Split the rows"])
  expect tab.texts(css(".verdict h2")) == [verdict]
  expect tab.count(css(".giant")) == if steps.starts_with("Bird") { 1 } else { 0 }
  scores = percents(tab, ".copycat dd")
  expect scores[0] >= scores[1] + 15
}

test "no screen keeps anything in a tip that needs a pointer" {
  tab = open_tab("/")
  steps = "River levels|To forecast|Continue|Continue|Yes, a new one|None of these|Look for twins|Split the rows|Reasoning|Row assignments|Open row 1|Close"
  for step in steps.split('|') {
    expect tab.count(css("[title]")) == 0
    expect tab.count(css("[data-tip]"))
      == tab.count(css(`[data-tip][tabindex="0"], button[data-tip]`))
    tab.click(step)
  }
}

test "each screen fits a phone" {
  tab = open_tab("/")
  tab.resize(360, 740)
  steps = "River levels|To forecast|Continue|Continue|Yes, a new one|None of these|Look for twins|Split the rows|Reasoning|Row assignments"
  for step in steps.split('|') {
    expect not tab.overflows_horizontally(css("html"))
    tab.click(step)
  }

  expect not tab.overflows_horizontally(css("html"))
  expect tab.bounding_box(css(".top-bar")).height < 130.0
}

test "no run of clicks after a split makes the page panic" {
  set_time_limit(12m)
  simulate(only: [], () => split_stations().run_random_steps(20))
}
