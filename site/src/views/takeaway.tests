import test_tabs { BrowserTab, css }
import ../steps { split_sites, split_stations }

with test_tabs

fn last_download(tab: BrowserTab) -> (Text, Text) {
  file = tab.downloads().last() else panic("nothing was downloaded")
  (file.name, file.text())
}

test "the download is her table, unaltered, with each row's side, group and reason" {
  tab = split_stations()
  tab.click("Download the split")
  (name, text) = last_download(tab)
  lines = text.lines()
  expect name == "pasted-table-split.csv" and lines.size == 18
  expect lines[0] == "day,station,split,level,split_2,split_group,drop_reason"
  expect lines[1] == `2026-03-01,A,"x, y",low,train,1,`
    and lines[2] == "2026-03-02,A,=1+1,high,train,1,"
  expect lines[9] == "2026-03-09,A,9,low,dropped,1,inside the gap"
  expect lines[13] == "2026-03-10,b,13,low,test,2,"
  expect lines[17] == "2026-03-10,B,,,dropped,2,wrong number of cells"
}

test "the downloaded reasoning has the verdict and the warnings too" {
  tab = split_sites([(45, 45), (5, 5)])
  tab.click("Download the reasoning")
  (name, text) = last_download(tab)
  expect name == "pasted-table-reasoning.md"
  expect text.lines().filter(line => line.starts_with("#"))[..5] == [
    "# Training and test split: Pasted table",
    "## No balanced split is possible",
    "## One group swallows nearly everything",
    "## The test rests on just 1 group",
    "## What the test stands in for",
  ]
}

test "another draw gives another split, and the download follows it" {
  tab = split_sites(List.filled(25, (2, 1)))
  tab.click("Download the split")
  first = last_download(tab)
  tab.click("Draw again")
  tab.click("Download the split")
  expect last_download(tab) != first and tab.count(css(".toast")) == 0
  expect tab.texts(css(".totals dd strong")) == ["60 rows", "15 rows", "0 rows"]
}

test "a draw that changes nothing says so" {
  tab = split_sites([(8, 8), (2, 2)])
  tab.click("Draw again")
  expect tab.has_text(css(".toast"), "That draw gave the same split.")
}

test "there's nothing to download when there's no split" {
  expect not split_sites([(5, 5)]).is_visible("Download the split")
}
