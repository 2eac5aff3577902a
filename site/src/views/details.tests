import test_tabs { css }
import ../steps { sites_table, split_new, split_stations }

with test_tabs

test "every row is listed once, with its side and group or the reason that it was dropped" {
  tab = split_stations()
  tab.click("Row assignments")
  expect tab.texts(css("tbody td:nth-child(1)")) == List.filled_by(17, row => "{row + 1}")
  expect tab.texts(css("tbody td:nth-child(2)"))
    == List<Text>.filled(8, "train") + [
      "dropped: inside the gap",
      "dropped: too late to train on, but linked to training rows",
      "dropped: too early to test, but linked to test rows",
      "test",
      "test",
      "dropped: no readable time",
      "dropped: no station",
      "dropped: no outcome",
      "dropped: wrong number of cells",
    ]
  expect tab.texts(css("tbody td:nth-child(3)")).join("") == "11111111112222322"
}

test "the rows can be searched by their own cells" {
  tab = split_stations()
  tab.click("Row assignments")
  tab.type(css("input[type=search]"), "soon")
  test_tabs.wait(1s)
  expect tab.texts(css("tbody td:nth-child(1)")) == ["14"]
}

test "the reasoning gives the figures of the split that was made" {
  tab = split_stations()
  tab.click("Reasoning")
  said = tab.texts(css(".reasoning p"))
  expect said[0].starts_with("The model will forecast level, so it’s tested only on rows whose day")
  expect said[1]
    == "Rows that share their station are linked, since that will be new in real use. Rows with no station are dropped. In looking for twins, every column was compared."
  expect said[2].contains("the 17 rows form 3 groups. The largest has 10 rows, or 59%.")
  expect said[3].contains(
    "training ends at 2026-03-08 and the test starts at 2026-03-10. That’s 2 days later, and the gap asked for was 2 days."
  )
  expect said[4].starts_with("Training has 8 rows in 1 group, and the test has 2 rows in 1 group.")
  expect said[5].starts_with("Dropped: 1 row (inside the gap); 1 row (too late")
}

test "the reasoning states the limits of balance that applied" {
  (share, least) = each(
    (
      10,
      " Each outcome also needs at least 5% of its rows in the test, which is half of that share.",
    ),
    (
      15,
      " Each outcome also needs at least 7.5% of its rows in the test, which is half of that share.",
    ),
    (20, ""),
  )
  tab = split_new(sites_table(List.filled(10, (1, 1))), share: share)
  tab.click("Reasoning")
  expect tab.has_text(
    css(".reasoning"),
    "within 5 points of {share}%, and of each outcome within 10 points.{least} Those limits are rounded outward",
  )
}

test "the tab that's open follows a change of answer" {
  tab = split_new(sites_table(List.filled(10, (1, 1))))
  tab.click("Row assignments")
  tab.click("Change Test size")
  tab.type("Test share", "50")
  tab.click("Split the rows")
  expect tab.count(css("tbody .swatch.test")) == 10
}
