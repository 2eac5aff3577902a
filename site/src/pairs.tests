// Two columns that name the same things.
import test_tabs { BrowserTab, css }
import ./steps { answers_shown, begin, click_all, groups, question, reasons_that, sides }

with test_tabs

const letters = """
  sender,receiver,label
  Ann,Bob,spam
  Ann,Bob,ham
  bob,Cy,spam
  bob,Cy,ham
  Di,Ed,spam
  Di,Ed,ham
  """

// Says that both columns will be new.
fn reach_pair(text: Str) -> BrowserTab {
  tab = begin(text)
  click_all(tab, ["To judge new cases", "Continue", "Yes, a new one", "Yes, a new one"])
  tab
}

fn split_after(tab: BrowserTab, answers: [Str]) {
  click_all(tab, answers)
  click_all(tab, ["Look for twins", "Split the rows"])
}

test "someone who's the receiver in one row and the sender in another is on just one side" {
  tab = reach_pair(letters)
  expect question(tab) == "Do sender and receiver name the same things?"
  expect tab.has_text(css(".open"), "Both have “Bob”.")
  split_after(tab, ["Yes, the same things"])
  tab.click("Row assignments")
  expect groups(tab) == "1 1 1 1 2 2"
  expect sides(tab).join(" ") == "train train train train test test"
}

fn chain(tab: BrowserTab, from: Int, to: Int) -> List<Text> {
  tab.click("Open row {from}")
  tab.type("Trace its chain to row", "{to}")
  said = tab.texts(css(".chain li"))
  tab.click("Close")
  said
}

test "a chain across two columns names the value and both of them, whichever way it runs" {
  tab = reach_pair(letters)
  split_after(tab, ["Yes, the same things"])
  tab.click("Row assignments")
  expect chain(tab, 1, 3) == ["Row 1", "Row 3 has row 1’s receiver, “Bob”, as its sender"]
  expect chain(tab, 4, 2) == ["Row 4", "Row 2 has row 4’s sender, “bob”, as its receiver"]
}

test "a no links nothing across them" {
  tab = reach_pair(letters)
  split_after(tab, ["No, different things"])
  tab.click("Row assignments")
  expect groups(tab) == "1 1 2 2 3 3" and answers_shown(tab)[4] == "Different things"
}

test "the question goes if either column will be familiar, and so do its links" {
  tab = reach_pair(letters)
  split_after(tab, [each("Yes, the same things", "No, different things")])
  click_all(tab, ["Change receiver", "No, the same ones", "Row assignments"])
  expect groups(tab) == "1 1 2 2 3 3" and not tab.is_visible("Change sender and receiver")
}

test "the advice waits for her answer, even if the question comes up last" {
  tab = begin(letters)
  split_after(tab, ["To judge new cases", "Continue", "Yes, a new one", "No, the same ones"])
  click_all(tab, ["Change receiver", "Not sure, or a mix"])
  expect question(tab) == "Do sender and receiver name the same things?"
  expect tab.count(css(".verdict")) == 0
}

test "a row with no outcome still links across them" {
  tab = reach_pair("{letters}\nEd,Ann,")
  split_after(tab, ["Yes, the same things"])
  expect tab.texts(css(".verdict h2")) == ["This table can’t be split without a leak"]
}

test "blanks match across them only if blank is one value" {
  tab = reach_pair("{letters}\n,Flo,spam\nGus,,ham")
  split_after(tab, ["Yes, the same things", "Treat blank as one value"])
  tab.click("Row assignments")
  expect groups(tab) == "1 1 1 1 2 2 3 3"
  expect chain(tab, 7, 8) == ["Row 7", "Row 8 has no receiver, as row 7 has no sender"]
  expect chain(tab, 8, 7) == ["Row 8", "Row 7 has no sender, as row 8 has no receiver"]
  click_all(tab, ["Change Blanks", "Keep them, unlinked"])
  expect groups(tab) == "1 1 1 1 2 2 3 4"
}

test "a giant's ways out include that answer, and a column takes its links across with it" {
  tab = reach_pair("{letters}\nEd,Ann,")
  split_after(tab, ["Yes, the same things"])
  expect tab.has_text(css(".giant"), "are chained together within and across sender and receiver.")
  expect tab.texts(css(".way-out")) == [
    "Without linking by sender, the usable rows would form 3 groups, the largest with 33% of them. Revisit sender",
    "Without linking by receiver, the usable rows would form 3 groups, the largest with 33% of them. Revisit receiver",
    "Without linking across sender and receiver, the usable rows would form 3 groups, the largest with 33% of them. Revisit sender and receiver",
  ]
  click_all(tab, ["Revisit sender and receiver", "No, different things"])
  expect tab.count(css(".giant")) == 0
}

test "two long names fit a phone" {
  tab = reach_pair("{letters}\nEd,Ann,".replace("er,", "er_of_the_first_message_in_a_thread,"))
  tab.resize(360, 740)
  for step in ["Yes, the same things", "Look for twins", "Split the rows"] {
    expect not tab.overflows_horizontally(css("html"))
    tab.click(step)
  }

  expect tab.count(css(".way-out")) == 3 and not tab.overflows_horizontally(css("html"))
}

test "two columns of dates match by the day" {
  tab = reach_pair("""
    came,left,label
    2026-03-01,5 Mar 2026 17:00,ill
    2026-03-01,5 Mar 2026 18:00,well
    2026-03-05,9 Mar 2026 17:00,ill
    2026-03-20,25 Mar 2026 17:00,well
    """)
  split_after(tab, ["Yes, the same things"])
  tab.click("Row assignments")
  expect groups(tab) == "1 1 1 2"
  expect chain(tab, 1, 3) == ["Row 1", "Row 3 has its came on the same day as row 1’s left"]
}

test "the reasoning gives her answer" {
  linked = "Since `sender` and `receiver` name the same things, a row with a value in one is linked to every row with that value in the other"
  (answers, said) = each(
    ("Yes, the same things|Drop them", "{linked}."),
    ("Yes, the same things|Treat blank as one value", "{linked}, and blank counts as a value."),
    (
      "No, different things|Treat blank as one value",
      "A match across `sender` and `receiver` doesn’t link rows, since they name different things.",
    ),
  )
  tab = reach_pair("{letters}\n,Flo,spam\nGus,,ham")
  split_after(tab, answers.split('|').list())
  expect reasons_that(tab, said)
}

test "a random split's leaks across the columns are counted" {
  // Each drug is in five rows, and a random test has four, so one of those is always trained on.
  var text = "drug_a,drug_b,label"
  for row in 0..20 {
    (drug, other) = ("D{row / 5}", "E{row}")
    text.add(if row % 5 < 3 { "\n{drug},{other},ill" } else { "\n{other},{drug},ill" })
  }

  tab = reach_pair(text)
  split_after(tab, ["Yes, the same things"])
  expect tab.texts(css(".leaks td"))[6..]
    == ["Test rows whose drug_a or drug_b is in a training row, in either column", "100%", "0%"]
  tab.click("A random split")
  expect tab.texts(css(".tears h2")) == ["4 of 4 test rows would have a relative in training"]
  click_all(tab, ["Change drug_a and drug_b", "No, different things"])
  expect tab.count(css(".leaks td")) == 6
}
