// Steps that the page's tests share: making a table, getting to a split, and reading it back.
import csv
import test_tabs { BrowserTab, TestFile, becomes_true, css, open_tab }

// Adds `x` and `label` to some rows. The labels alternate, unless the ill rows are given.
pub fn table_of(header: Str, rows: [Text], ill_rows: List<Int>? = none) -> Text {
  var text = "{header},x,label"
  for at, row in rows {
    is_ill = ill_rows?.has(at) else (at % 2 == 0)
    text.add("\n{row},{at + 1}.5,{if is_ill { "ill" } else { "well" }}")
  }

  text
}

// A table of `site` and `label`, in which each site is given as its numbers of well and ill rows.
// The `size` is different in every row, so that none are twins.
pub fn sites_table(counts: [(Int, Int)]) -> Text {
  var text = "site,size,label", size = 0
  for site, (well, ill) in counts {
    for at in 0..well + ill {
      size += 1
      text.add("\nS{site + 1},{size}.5,{if at < well { "well" } else { "ill" }}")
    }
  }

  text
}

// Pastes a table, and starts its interview.
pub fn begin(text: Str) -> BrowserTab {
  tab = open_tab("/")
  tab.paste(css("textarea"), text)
  tab.click("Start the interview")
  tab
}

pub fn change_table(tab: BrowserTab, text: Str) {
  tab.click("Change table")
  tab.type(css("textarea"), "")
  tab.paste(css("textarea"), text)
  tab.click("Start the interview")
}

// Drops a file on the first screen.
pub fn drop_file(tab: BrowserTab, file_name: Str, text: Str) {
  tab.add_file(file_name, "text/csv", text.bytes)
  tab.drop_files(css(".paste"), [file_name])
}

pub fn click_all(tab: BrowserTab, targets: [Str]) {
  for target in targets { tab.click(target) }
}

// Answers the interview from the outcome on, leaving that and the row names as they're guessed.
// `answers` are for the questions between those two, and `twins` is for the one that may follow.
pub fn finish_interview(tab: BrowserTab, answers: [Str], twins: Str? = none, share: Int = 20) {
  tab.click("Continue")
  click_all(tab, answers)
  tab.click("Look for twins")
  if twins is some(answer) { tab.click(answer) }
  tab.type("Test share", "{share}")
  tab.click("Split the rows")
}

pub fn split_new(
  text: Str,
  answers: [Str] = ["Yes, a new one"],
  twins: Str? = none,
  share: Int = 20,
) -> BrowserTab {
  tab = begin(text)
  tab.click("To judge new cases")
  finish_interview(tab, answers, twins: twins, share: share)
  tab
}

pub fn split_forecast(text: Str, gap: Int, answers: [Str] = []) -> BrowserTab {
  tab = begin(text)
  tab.click("To forecast")
  tab.type("Gap", "{gap}")
  tab.click("Continue")
  finish_interview(tab, answers)
  tab
}

// Ten days of two stations, with a row for each way of being dropped. It's split as a forecast for
// new stations, two days ahead.
pub fn split_stations() -> BrowserTab {
  text = """
    day,station,split,level
    2026-03-01,A,"x, y",low
    2026-03-02,A,=1+1,high
    2026-03-03,A,3,low
    2026-03-04,A,4,high
    2026-03-05,A,5,low
    2026-03-06,A,6,high
    2026-03-07,A,7,low
    2026-03-08,A,8,high
    2026-03-09,A,9,low
    2026-03-10,A,10,high
    2026-03-01,B,11,low
    2026-03-10,B,12,high
    2026-03-10,b,13,low
    soon,B,14,low
    2026-03-10,,15,low
    2026-03-10,B,16,
    2026-03-10,B
    """

  split_forecast(text, 2, answers: ["Yes, a new one", "Drop them"])
}

pub fn name(tab: BrowserTab, value: Str, column: Str = "site") {
  tab.type("Column to test by", column)
  tab.type("Value to test", value)
  tab.click("Put it in the test")
}

pub fn question(tab: BrowserTab) -> Text { tab.texts(css(".open h2")).join("") }

pub fn answers_shown(tab: BrowserTab) -> List<Text> { tab.texts(css(".answer")) }

pub fn verdict(tab: BrowserTab) -> List<Text> { tab.texts(css(".verdict hgroup > *")) }

pub fn choice(tab: BrowserTab) -> Text { tab.texts(css(".named")).join("") }

// Each row's side and group, when the row assignments are showing.
pub fn sides(tab: BrowserTab) -> List<Text> { tab.texts(css("tbody td:nth-child(2)")) }

pub fn groups(tab: BrowserTab) -> Text { tab.texts(css("tbody td:nth-child(3)")).join(" ") }

// Browsers only begin so many downloads at once, so this waits for its own.
pub fn fetch(tab: BrowserTab, button: Str) -> TestFile {
  count = tab.downloads().size
  tab.click(button)
  expect becomes_true(5s, () => tab.downloads().size > count)
  tab.downloads()[count]
}

// The rows of the downloaded split, under their column names.
pub fn download(tab: BrowserTab) -> List<List<Text>> {
  csv.rows(fetch(tab, "Download the split").text(), ',') catch _ { panic("the download is CSV") }
}

// One column of the download, with a space between rows.
pub fn download_column(tab: BrowserTab, column: Str) -> Text {
  rows = download(tab)
  at = rows[0].find(column) else panic("the download has that column")
  rows[1..].map(row => row[at]).join(" ")
}

// The first cell of each row that the download has on this side.
pub fn on_side(side: Str, tab: BrowserTab) -> List<Text> {
  download(tab).filter(row => row[row.size - 3] == side).map(row => row[0])
}

pub fn download_reasoning(tab: BrowserTab) -> Text { fetch(tab, "Download the reasoning").text() }

// Whether the reasoning has this sentence, both on the page and in the download.
pub fn reasons_that(tab: BrowserTab, sentence: Str) -> Bool {
  tab.click("Reasoning")
  tab.has_text(css(".reasoning"), sentence.replace("`", ""))
    and download_reasoning(tab).contains(sentence)
}
