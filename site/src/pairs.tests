// Two columns that name the same things.
import test_tabs { BrowserTab, css }
import ./steps { begin, click_all, groups, question, sides }

with test_tabs

const letters = """
  sender,receiver,label
  Ann,Bob,spam
  Ann,Bob,ham
  bob,Cy,spam
  bob,Cy,ham
  Di,Ed,spam
  Di,Ed,ham
  """

// Says that both columns will be new.
fn reach_pair(text: Str) -> BrowserTab {
  tab = begin(text)
  click_all(tab, ["To judge new cases", "Continue", "Yes, a new one", "Yes, a new one"])
  tab
}

fn split_after(tab: BrowserTab, answers: [Str]) {
  click_all(tab, answers)
  click_all(tab, ["Look for twins", "Split the rows"])
}

test "someone who's the receiver in one row and the sender in another is on just one side" {
  tab = reach_pair(letters)
  expect question(tab) == "Do sender and receiver name the same things?"
  expect tab.has_text(css(".open"), "Both have “Bob”.")
  split_after(tab, ["Yes, the same things"])
  tab.click("Row assignments")
  expect groups(tab) == "1 1 1 1 2 2"
  expect sides(tab).join(" ") == "train train train train test test"
}
