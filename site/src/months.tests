// Forecasts whose months or days are written in digits.
import random
import test_tabs { BrowserTab, css }
import ./steps { begin, click_all, download, on_side, split_forecast, table_of }

with test_tabs

type Form = run_together | dotted | slashed | unpadded

// Months are counted from January of the year 0.
fn written(count: Int, form: Form) -> Text {
  (year, month) = (count / 12, count % 12 + 1)
  match form {
    :run_together => "{year}{month.zero_pad(2)}"
    :dotted => "{month.zero_pad(2)}.{year}"
    :slashed => "{month.zero_pad(2)}/{year}"
    :unpadded => "{month}/{year}"
  }
}

fn months_from_2025(count: Int, rows_each: Int, form: Form) -> List<Text> {
  List.filled_by(count * rows_each, row => written(2025 * 12 + row / rows_each, form))
}

fn inside_gap(tab: BrowserTab) -> List<Text> {
  download(tab).filter(row => row.last() == "inside the gap").map(row => row[0])
}

test "the latest months are tested, and the download keeps them as they were written" {
  months = months_from_2025(24, 2, each(:dotted, :run_together, :slashed, :unpadded))
  tab = split_forecast(table_of("month", months), 0)
  expect on_side("train", tab) == months[..38] and on_side("test", tab) == months[38..]
}

test "a gap between months is counted in days" {
  months = months_from_2025(15, 4, :run_together)
  tab = split_forecast(table_of("month", months), 90)
  expect on_side("train", tab) == months[..40] and on_side("test", tab) == months[48..]
  expect inside_gap(tab) == months[40..48]
}

test "eight digits are a date, even with .0 after them" {
  days = List.filled_by(37, at => "{if at < 30 { 20260401 + at } else { 20260471 + at }}.0")
  tab = split_forecast(table_of("day", days), 7)
  expect on_side("train", tab) == days[..25] and on_side("test", tab) == days[31..]
}

const plain_numbers = "These are plain numbers, so they aren’t read as dates."

test "other numbers have a gap in steps, and she's told that they aren't dates" {
  (first, count, is_plain) = each((1, 20, true), (202501, 40, true), (202501, 12, false))
  tab = begin(table_of("day", List.filled_by(count, at => "{first + at}")))
  tab.click("To forecast")
  expect tab.has_text(css(".open"), plain_numbers) == is_plain
  expect tab.has_text(css(".gap"), "steps of 1") == is_plain
}

// What the page makes of a forecast by these times, apart from its copies of the cells. The table
// is wide enough for a column to be ticked as only naming the rows.
fn advice_on(times: [Text], gap: Int) -> List<Text> {
  tab = begin(table_of("when,dose", List.filled_by(times.size, at => "{times[at]},{at * at}.25")))
  tab.click("To forecast")
  tab.type("Gap", "{gap}")
  reading = tab.texts(css(".reading"))
  click_all(tab, ["Continue", "Continue", "Look for twins", "Split the rows"])
  reading
    + tab.texts(css(".answer, .verdict hgroup, .checks"))
    + download(tab).map(row => row[1..].join(","))
}

type Year = Int where 1900 <= it <= 2098
type Days = Int where 0 <= it <= 100

test "however its months are written, a forecast is the one that their standard form gives" (
  year: Year,
  forms: (Form, Form),
  gap: Days,
  seed: Int,
) {
  set_time_limit(120s)
  var rng = random.new(seed), counts = List.filled_by(36, at => year * 12 + at)
  rng.shuffle(edit counts)
  counts.truncate(14)
  hers = counts.map(count => written(count, if rng.chance(0.5) { forms.0 } else { forms.1 }))
  standard = counts.map(count => "{count / 12}-{(count % 12 + 1).zero_pad(2)}")
  undated: List<Text> = ["soon", ""]
  expect advice_on(hers + undated, gap) == advice_on(standard + undated, gap)
}

test "one cell with a digit that isn't such a month means that none is read as one" {
  odd = each("202513", "202500", "189912", "01.2101", "3.2025", "202503.0", "003/2025", "Q1 2025")
  tab = begin(table_of("month", months_from_2025(12, 1, :run_together) + [odd]))
  tab.click("To forecast")
  expect tab.value("Time column") == "0" and tab.has_text(css(".open"), plain_numbers)
}

test "digits that aren't the time are codes as before, and real dates are offered first" {
  rows = List.filled_by(12, at => "{202501 + at},2026-03-{10 + at}")
  tab = begin(table_of("id,date", rows))
  tab.click("To forecast")
  expect tab.value("Time column") == "1"
  click_all(tab, ["Continue", "Continue"])
  expect tab.is_checked("id")
}
