// Steps that the page's tests share.
import csv
import test_tabs { BrowserTab, becomes_true, css, open_tab }

// Pastes a table, and starts its interview.
pub fn begin(text: Str) -> BrowserTab {
  tab = open_tab("/")
  tab.paste(css("textarea"), text)
  tab.click("Start the interview")
  tab
}

pub fn question(tab: BrowserTab) -> Text { tab.texts(css(".open h2")).join("") }

pub fn answers_shown(tab: BrowserTab) -> List<Text> { tab.texts(css(".answer")) }

pub fn click_all(tab: BrowserTab, targets: [Str]) {
  for target in targets { tab.click(target) }
}

// Each row's side and group, when the row assignments are showing.
pub fn sides(tab: BrowserTab) -> List<Text> { tab.texts(css("tbody td:nth-child(2)")) }

pub fn groups(tab: BrowserTab) -> Text { tab.texts(css("tbody td:nth-child(3)")).join(" ") }

// Browsers only begin so many downloads at once, so this waits for its own.
fn fetch(tab: BrowserTab, button: Str) -> Text {
  count = tab.downloads().size
  tab.click(button)
  expect becomes_true(5s, () => tab.downloads().size > count)
  tab.downloads()[count].text()
}

// Whether the reasoning has this sentence, both on the page and in the download.
pub fn reasons_that(tab: BrowserTab, sentence: Str) -> Bool {
  tab.click("Reasoning")
  tab.has_text(css(".reasoning"), sentence.replace("`", ""))
    and fetch(tab, "Download the reasoning").contains(sentence)
}

// A table of `site` and `label`, in which each site is given as its numbers of well and ill rows.
// The `size` is different in every row, so that none are twins.
pub fn sites_table(counts: [(Int, Int)]) -> Text {
  var text = "site,size,label", size = 0
  for site, (well, ill) in counts {
    for at in 0..well + ill {
      size += 1
      text.add("\nS{site + 1},{size}.5,{if at < well { "well" } else { "ill" }}")
    }
  }

  text
}

// Goes through the whole interview for such a table, saying that its sites will be new.
pub fn split_sites(counts: [(Int, Int)], share: Int = 20) -> BrowserTab {
  tab = begin(sites_table(counts))
  click_all(tab, ["To judge new cases", "Continue", "Yes, a new one", "Look for twins"])
  tab.type("Test share", "{share}")
  tab.click("Split the rows")
  tab
}

// Ten days of two stations, with a row for each way of being dropped. It's split as a forecast for
// new stations, two days ahead.
pub fn split_stations() -> BrowserTab {
  tab = begin("""
    day,station,split,level
    2026-03-01,A,"x, y",low
    2026-03-02,A,=1+1,high
    2026-03-03,A,3,low
    2026-03-04,A,4,high
    2026-03-05,A,5,low
    2026-03-06,A,6,high
    2026-03-07,A,7,low
    2026-03-08,A,8,high
    2026-03-09,A,9,low
    2026-03-10,A,10,high
    2026-03-01,B,11,low
    2026-03-10,B,12,high
    2026-03-10,b,13,low
    soon,B,14,low
    2026-03-10,,15,low
    2026-03-10,B,16,
    2026-03-10,B
    """)
  tab.click("To forecast")
  tab.type("Gap", "2")
  click_all(tab, ["Continue", "Continue", "Yes, a new one", "Drop them", "Look for twins"])
  tab.click("Split the rows")
  tab
}

// Adds `x` and `label` to some rows. The labels alternate, unless the ill rows are given.
pub fn table_of(header: Str, rows: [Text], ill_rows: List<Int>? = none) -> Text {
  var text = "{header},x,label"
  for at, row in rows {
    is_ill = ill_rows?.has(at) else (at % 2 == 0)
    text.add("\n{row},{at + 1}.5,{if is_ill { "ill" } else { "well" }}")
  }

  text
}

// `answers` are for the questions between the outcome and the twins.
pub fn split_new(text: Str, answers: [Str] = ["Yes, a new one"], share: Int = 20) -> BrowserTab {
  tab = begin(text)
  click_all(tab, ["To judge new cases", "Continue"])
  click_all(tab, answers)
  tab.click("Look for twins")
  tab.type("Test share", "{share}")
  tab.click("Split the rows")
  tab
}

pub fn split_forecast(text: Str, gap: Int, answers: [Str] = []) -> BrowserTab {
  tab = begin(text)
  tab.click("To forecast")
  tab.type("Gap", "{gap}")
  click_all(tab, ["Continue", "Continue"])
  click_all(tab, answers)
  click_all(tab, ["Look for twins", "Split the rows"])
  tab
}

pub fn download(tab: BrowserTab) -> List<List<Text>> {
  csv.rows(fetch(tab, "Download the split"), ',') catch _ { panic("the download is CSV") }
}

pub fn name(tab: BrowserTab, value: Str, column: Str = "site") {
  tab.type("Column to test by", column)
  tab.type("Value to test", value)
  tab.click("Put it in the test")
}

// The first cell of each row that the download has on this side.
pub fn on_side(side: Str, tab: BrowserTab) -> List<Text> {
  download(tab).filter(row => row[row.size - 3] == side).map(row => row[0])
}

pub fn verdict(tab: BrowserTab) -> List<Text> { tab.texts(css(".verdict hgroup > *")) }

pub fn choice(tab: BrowserTab) -> Text { tab.texts(css(".named")).join("") }

pub fn change_table(tab: BrowserTab, text: Str) {
  tab.click("Change table")
  tab.type(css("textarea"), "")
  tab.paste(css("textarea"), text)
  tab.click("Start the interview")
}
