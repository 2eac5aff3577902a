import test_tabs { css }
import ../steps { sites_table, split_new, split_stations }

with test_tabs

test "a forecast is charted along time, with its real gap" {
  tab = split_stations()
  expect tab.texts(css("figcaption > span"))
    == ["2026-03-01", "Training ends 2026-03-08, and the test starts 2 days later", "2026-03-10"]
  expect tab.count(css(".bar.train")) == 8 and tab.count(css(".bar.dropped")) == 3

  // The last day is the busiest, and two of its six rows are tested.
  height = tab.attribute(css(".bar.test"), "height")?.to_float() else 0.0
  expect (height - 64.0 / 3.0).abs() < 0.01 and tab.attribute(css(".bar.test"), "x") == "736"

  // The bracket runs from the eighth day of ten to the last, across a plot that's 736 wide.
  bracket = tab.attribute(css(".time-chart .gap"), "d") else ""
  expect bracket.starts_with("M584.4") and bracket.ends_with("H748 v4")
}

test "a split that isn't a forecast has no such chart" {
  expect split_new(sites_table([(8, 8), (2, 2)])).count(css(".time-chart")) == 0
}
