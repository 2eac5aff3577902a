// Where a forecast's test starts, and which rows that costs.
import test_tabs { css }
import ./steps {
  begin, download, download_column, finish_interview, reasons_that, split_forecast, table_of,
  verdict,
}

with test_tabs

test "no row is thrown away to meet her share, and the gap is counted from the test" {
  rows = List.filled_by(1000, at => "{at + 1},A") + List.filled_by(10, at => "{at + 991},B")
  tab = split_forecast(table_of("day,site", rows), 7, answers: ["Yes, a new one"])
  expect tab.texts(css(".totals dd strong")) == ["984 rows", "10 rows", "16 rows"]
  expect download(tab)[1..].map(row => "{row[4]}: {row[6]}")
    == List<Text>.filled(984, "train: ")
      + List<Text>.filled(6, "dropped: inside the gap")
      + List<Text>.filled(10, "dropped: too late to train on, but linked to training rows")
      + List<Text>.filled(10, "test: ")
  expect verdict(tab)[0] == "No balanced split was found"
  expect reasons_that(tab, "training ends at 984 and the test starts at 991.")
}

test "a site with rows in both periods keeps only those of its own side" {
  rows = List.filled_by(100, at => "{at / 5 + 1},{"ABCDE"[at % 5..at % 5 + 1]}")
  tab = split_forecast(table_of("day,site", rows), 1, answers: ["Yes, a new one"])
  expect verdict(tab)[0] == "A balanced split is possible"
  expected: List<Text> = List.filled_by(100, at => {
    match (at % 5 == 0, at < 50) {
      (true, true) => "dropped: too early to test, but linked to test rows"
      (true, false) => "test: "
      (false, true) => "train: "
      (false, false) => "dropped: too late to train on, but linked to training rows"
    }
  })

  expect download(tab)[1..].map(row => "{row[4]}: {row[6]}") == expected
  expect reasons_that(tab, "A group with rows in both periods keeps only those of its own side.")
}

test "a forecast goes by the order of day and month, and the gap, that she chose" {
  (order, sides) = each(("3 April", "train test dropped"), ("March 4", "train dropped test"))
  (gap, unit) = each((59, "days"), (59 * 24, "hours"), (59 * 24 * 60, "minutes"))

  // Whichever way they're read, these are 1 January, 3 January and 1 March, 59 days after the
  // first.
  tab = begin("seen,level\n01/01/2026,1.5\n01/03/2026,2.5\n03/01/2026,3.5")
  tab.click("To forecast")
  tab.type("03/04/2026 means", order)
  tab.type("Gap", "{gap}")
  tab.type("Unit", unit)
  tab.click("Continue")
  finish_interview(tab, [])
  expect download_column(tab, "split") == sides

  tab.click("Change Time")
  tab.type("Gap", "{gap + 1}")
  tab.click("Continue")
  expect tab.texts(css(".verdict h2")) == ["This table can’t be split without a leak"]
}

test "a gap that's longer than the record leaves no split, until it's shortened" {
  tab = split_forecast("date,y\n2026-01-01,1\n2026-01-02,2\n2026-01-04,3\n2026-01-05,4", 7)
  expect verdict(tab)[1].starts_with("No row comes a whole gap after")
  tab.click("Change Time")
  tab.type("Gap", "4")
  tab.click("Continue")
  expect tab.texts(css(".totals dd")) == ["1 row", "1 row", "2 rows"]
  expect tab.texts(css(".caution h3")).has("50% of the rows are dropped")
}
