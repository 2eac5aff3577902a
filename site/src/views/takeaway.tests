import test_tabs { css }
import ../steps {
  begin, click_all, download, download_column, download_reasoning, fetch, question, reasons_that,
  sites_table, split_new, split_stations,
}

with test_tabs

test "the download is her table, unaltered, with each row's side, group and reason" {
  file = fetch(split_stations(), "Download the split")
  text = file.text()
  lines = text.lines()
  expect file.name == "pasted-table-split.csv" and lines.size == 18
  expect lines[0] == "day,station,old_split,level,split,split_group,drop_reason"
  expect lines[1] == `2026-03-01,A,"x, y",low,train,1,`
    and lines[2] == "2026-03-02,A,=1+1,high,train,1,"
  expect lines[9] == "2026-03-09,A,9,low,dropped,1,inside the gap"
  expect lines[13] == "2026-03-10,b,13,low,test,2,"
  expect lines[17] == "2026-03-10,B,,,dropped,2,wrong number of cells"
}

const split_before = """
  patient,label,split,old_split,drop_reason
  P1,ill,train,a,late
  P1,well,test,b,lost
  P2,ill,test,c,moved
  P2,well,train,d,refused
  """

test "the download's split is this one, even if her table had a split already" {
  tab = split_new(split_before, answers: ["Yes, a new one", "None of these"])
  expect ["train train test test", "test test train train"].has(download_column(tab, "split"))
  text = fetch(tab, "Download the split").text()
  lines = text.lines()
  expect lines[0]
    == "patient,label,old_old_split,old_split,old_drop_reason,split,split_group,drop_reason"
  for row in 1..5 {
    expect lines[row].starts_with("{split_before.lines()[row]},")
  }
}

test "the page and the reasoning name each column that's renamed" {
  tab = split_new(split_before, answers: ["Yes, a new one", "None of these"])
  said = "To make way for this split’s columns in the download, your `split` is renamed `old_old_split` and your `drop_reason` is renamed `old_drop_reason`."
  expect tab.texts(css(".verdict .renames")) == [said.replace("`", "")]
  expect reasons_that(tab, said)
}

test "a table with none of the download's names gets no such note" {
  tab = split_new(sites_table([(8, 8), (2, 2)]))
  tab.click("Reasoning")
  expect not tab.screen().contains("renamed") and not download_reasoning(tab).contains("renamed")
}

// The proofs start from her answers, so they'd never notice a button that records the wrong one.
test "each answer about a column, its blanks and twins does what its button says" {
  (answers, groups, dropped) = each(
    ("Yes, a new one|Drop them|Look for twins|Keep them together", "1 1 2 3 4 4 5", [2, 3].list()),
    (
      "Yes, a new one|Treat blank as one value|Look for twins|Keep them together",
      "1 1 2 2 3 3 4",
      [],
    ),
    (
      "Not sure, or a mix|Keep them, unlinked|Look for twins|It’s a coincidence",
      "1 1 2 3 4 4 5",
      [],
    ),
    ("No, the same ones|Look for twins|Keep them together", "1 2 3 4 5 5 6", []),
    ("No, the same ones|Look for twins|It’s a coincidence", "1 2 3 4 5 6 7", []),
  )
  tab = begin("site,label\nA,ill\nA,well\n,ill\nNA,well\nB,ill\nB,ill\nC,well")
  click_all(
    tab,
    ["To judge new cases", "Continue"] + answers.split('|').list() + ["Split the rows"],
  )
  expect download_column(tab, "split_group") == groups
  for row, side in download_column(tab, "split").words().list() {
    expect (side == "dropped") == dropped.has(row)
  }
}

test "a patient who has lost her leading zeros is the same patient, and the download keeps them" {
  tab = begin(
    "patient,label\n007,ill\n7.0,well\n0,ill\n000,well\n1.1,ill\n1.10,well\nA07,ill\nA7,well"
  )
  click_all(tab, ["To judge new cases", "Continue"])
  expect question(tab) == "In real use, will the patient be one that the model has never met?"
  click_all(tab, ["Yes, a new one", "Look for twins", "Split the rows"])
  expect download_column(tab, "split_group") == "1 1 2 2 3 4 5 6"
  expect download_column(tab, "patient") == "007 7.0 0 000 1.1 1.10 A07 A7"
}

test "the downloaded reasoning has the verdict and the warnings too" {
  tab = split_new(sites_table([(45, 45), (5, 5)]))
  file = fetch(tab, "Download the reasoning")
  text = file.text()
  expect file.name == "pasted-table-reasoning.md"
  expect text.lines().filter(line => line.starts_with("#"))[..5] == [
    "# Training and test split: Pasted table",
    "## No balanced split is possible",
    "## One group swallows nearly everything",
    "## The test rests on just 1 group",
    "## What the test stands in for",
  ]
}

test "another draw gives another split, and the download follows it" {
  tab = split_new(sites_table(List.filled(25, (2, 1))))
  first = download(tab)
  tab.click("Draw again")
  expect download(tab) != first and tab.count(css(".toast")) == 0
  expect tab.texts(css(".totals dd strong")) == ["60 rows", "15 rows", "0 rows"]
}

test "a draw that changes nothing says so" {
  tab = split_new(sites_table([(8, 8), (2, 2)]))
  tab.click("Draw again")
  expect tab.has_text(css(".toast"), "That draw gave the same split.")
}

test "there's nothing to download when there's no split" {
  expect not split_new(sites_table([(5, 5)])).is_visible("Download the split")
}
