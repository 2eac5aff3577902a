// A forecast whose test group starts late. The numbered case was asked for.
import test_tabs { css }
import ./steps { download, reasons_that, split_forecast, table_of, verdict }

with test_tabs

test "case 7: no row is thrown away to meet her share, and the gap is counted from the test" {
  rows = List.filled_by(1000, at => "{at + 1},A") + List.filled_by(10, at => "{at + 991},B")
  tab = split_forecast(table_of("day,site", rows), 7, answers: ["Yes, a new one"])
  expect tab.texts(css(".totals dd strong")) == ["984 rows", "10 rows", "16 rows"]
  expect download(tab)[1..].map(row => "{row[4]}: {row[6]}")
    == List<Text>.filled(984, "train: ")
      + List<Text>.filled(6, "dropped: inside the gap")
      + List<Text>.filled(10, "dropped: too late to train on, but linked to training rows")
      + List<Text>.filled(10, "test: ")
  expect verdict(tab)[0] == "No balanced split was found"
  expect reasons_that(tab, "training ends at 984 and the test starts at 991.")
}

test "a site with rows in both periods keeps only those of its own side" {
  rows = List.filled_by(100, at => "{at / 5 + 1},{"ABCDE"[at % 5..at % 5 + 1]}")
  tab = split_forecast(table_of("day,site", rows), 1, answers: ["Yes, a new one"])
  expect verdict(tab)[0] == "A balanced split is possible"
  expected: List<Text> = List.filled_by(100, at => {
    match (at % 5 == 0, at < 50) {
      (true, true) => "dropped: too early to test, but linked to test rows"
      (true, false) => "test: "
      (false, true) => "train: "
      (false, false) => "dropped: too late to train on, but linked to training rows"
    }
  })

  expect download(tab)[1..].map(row => "{row[4]}: {row[6]}") == expected
  expect reasons_that(tab, "A group with rows in both periods keeps only those of its own side.")
}
