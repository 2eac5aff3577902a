// Steps that the page's tests share.
import test_tabs { BrowserTab, css, open_tab }

// Pastes a table, and starts its interview.
pub fn begin(text: Str) -> BrowserTab {
  tab = open_tab("/")
  tab.type(css("textarea"), text)
  tab.click("Start the interview")
  tab
}

pub fn question(tab: BrowserTab) -> Text { tab.texts(css(".open h2")).join("") }

pub fn answers_shown(tab: BrowserTab) -> List<Text> { tab.texts(css(".answer")) }
