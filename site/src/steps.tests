// Steps that the page's tests share.
import test_tabs { BrowserTab, css, open_tab }

// Pastes a table, and starts its interview.
pub fn begin(text: Str) -> BrowserTab {
  tab = open_tab("/")
  tab.type(css("textarea"), text)
  tab.click("Start the interview")
  tab
}

pub fn question(tab: BrowserTab) -> Text { tab.texts(css(".open h2")).join("") }

pub fn answers_shown(tab: BrowserTab) -> List<Text> { tab.texts(css(".answer")) }

pub fn click_all(tab: BrowserTab, targets: [Str]) {
  for target in targets { tab.click(target) }
}

// A table of `site` and `label`, in which each site is given as its numbers of well and ill rows.
// The `size` is different in every row, so that none are twins.
pub fn sites_table(counts: [(Int, Int)]) -> Text {
  var text = "site,size,label", size = 0
  for site, (well, ill) in counts {
    for at in 0..well + ill {
      size += 1
      text.add("\nS{site + 1},{size}.5,{if at < well { "well" } else { "ill" }}")
    }
  }

  text
}

// Goes through the whole interview for such a table, saying that its sites will be new.
pub fn split_sites(counts: [(Int, Int)]) -> BrowserTab {
  tab = begin(sites_table(counts))
  click_all(tab, ["To judge new cases", "Continue", "Yes, a new one", "Split the rows"])
  tab
}
