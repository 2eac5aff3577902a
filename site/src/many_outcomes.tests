// What's said of balance when there are more than 12 outcomes.
import test_tabs { BrowserTab, css }
import ./steps { download, reasons_that, split_new, verdict }

with test_tabs

// Ten sites of twelve rows, with these labels.
fn labeled_sites(labels: [Text]) -> Text {
  rows = List.filled_by(120, row => "S{row / 12 + 1},{row + 1}.5,{labels[row]}")
  "site,x,label\n{rows.join("\n")}"
}

fn says_each(tab: BrowserTab) -> Bool {
  var text = tab.screen()
  tab.click("Reasoning")
  text.add(tab.screen())
  ["each outcome", "each label"].any(words => text.lower_ascii().contains(words))
}

const letters = "ABCDEFGHIJKLMNOPQRSTU"

test "it says that labels were pooled, and warns of those that are on one side" {
  labels: List<Text> = List.filled_by(120, row => {
    at = if row % 12 < 11 { row % 12 } else { 11 + row / 12 }
    letters[at..at + 1]
  })

  tab = split_new(labeled_sites(labels))
  tab.type("Folds to tune with", "2 folds")
  pooled = "The rarest of the 21 labels in `label` were pooled as “everything else”, so what counts for balance is that pool as a whole, and the labels outside it."
  expect verdict(tab) == [
    "A balanced split is possible",
    "It tests on 20% of the rows that it keeps. {pooled.replace("`", "")}",
  ]
  expect not says_each(tab) and reasons_that(tab, pooled)

  tested = download(tab).filter(row => row[5] == "test")
  expect Set.of(tested.map(row => row[0])).keys() == ["S2", "S10"]
  warning = "2 labels are only in the test: “M” and “U”. 8 labels are only in training: “L”, “N”, “O”, “P”, “Q”, “R”, “S” and “T”."
  expect tab.texts(css(".verdict .caution p")).has(warning) and reasons_that(tab, warning)
}

test "it says that a number was put in bands, and gives no such warning" {
  tab = split_new(labeled_sites(List.filled_by(120, row => "{row + 1}")), answers: [
    "No, the same ones",
  ])
  tab.type("Folds to tune with", "2 folds")
  banded = "The numbers in `label` were put in bands, so what counts for balance is those bands, and not single values."
  expect verdict(tab) == [
    "A balanced split is possible",
    "It tests on 20% of the rows that it keeps. {banded.replace("`", "")}",
  ]
  expect not says_each(tab) and reasons_that(tab, banded)
  expect tab.count(css(".verdict .caution")) == 0 and not reasons_that(tab, "only in")
}

test "twelve labels are still balanced one by one" {
  tab = split_new(labeled_sites(List.filled_by(120, row => "k{row % 12}")))
  expect verdict(tab)[1].ends_with("and on a fair share of each label.") and says_each(tab)
}

test "it names ten of the labels on a side, and long ones fit a phone" {
  long = "Diagnosis".repeat(8)
  tab = split_new(labeled_sites(List.filled_by(120, row => "{long}{row}")))
  tab.resize(360, 740)
  tab.click("Reasoning")
  warning = tab.texts(css(".verdict .caution p"))[0]
  expect warning.starts_with("24 labels are only in the test: “{long}")
    and warning.ends_with("” and 86 more.")
  expect warning.contains("” and 14 more. 96 labels are only in training: “")
  expect not tab.overflows_horizontally(css("html"))
}

test "the table of balance lists the bands, and the rule under it speaks of them" {
  rows = List.filled_by(120, row => "{row + 1}.5,{row + 1}")
  tab = split_new("x,label\n{rows.join("\n")}", answers: [], share: 10)
  expect tab.texts(css(".balance th"))[0] == "Outcome, by quartile"
  expect tab.texts(css(".balance td")) == [
    "1 to 30", "27", "3", "10%",
    "31 to 60", "27", "3", "10%",
    "61 to 90", "27", "3", "10%",
    "91 to 120", "27", "3", "10%",
    "All rows kept", "108", "12", "10%",
  ]
  expect tab.has_text(
    css(".balance > small"),
    "and of every band within 10 points. Any one of those also needs at least 5% of its rows in the test",
  )
}
