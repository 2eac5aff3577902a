// Naming what's tested, from the choice to the download.
import test_tabs { BrowserTab, css, open_tab }
import ./steps {
  change_table, choice, click_all, download, name, on_side, reasons_that, split_forecast, split_new,
  table_of, verdict,
}

with test_tabs

// `count` rows of each site, whose names are single letters.
fn sites(letters: Str, count: Int = 10) -> List<Text> {
  List.filled_by(letters.size * count, row => letters[row / count..row / count + 1])
}

fn split_ten_sites(answer: Str = "Yes, a new one") -> BrowserTab {
  split_new(table_of("site", sites("ABCDEFGHIJ")), answers: [answer])
}

fn tested(tab: BrowserTab) -> Text { Set.of(on_side("test", tab)).keys().join("") }

const balanced = "A balanced split is possible"

const ten_of_c =
  "“C” in site is named for the test. 10 rows of “C” are tested, and none is trained on."

test "the named site is tested in every draw, and clearing it gives the old split" {
  set_time_limit(120s)
  tab = split_ten_sites()
  before = download(tab)
  expect tested(tab) == "BJ" and choice(tab) == "" and not tab.is_visible("Clear the choice")

  name(tab, "C")
  expect tested(tab).has('C') and tested(tab).size == 2 and verdict(tab)[0] == balanced
  expect choice(tab) == ten_of_c and reasons_that(tab, ten_of_c.replace("site", "`site`"))
  expect download(tab)[0] == before[0]

  tab.click("Clear the choice")
  expect tab.is_focused("Column to test by") and tab.value("Value to test") == ""
  expect download(tab) == before and choice(tab) == "" and not reasons_that(tab, "is named")

  name(tab, "C")
  var seen = Set<Text>()
  for _ in 0..10 {
    tab.click("Draw again")
    expect tested(tab).has('C') and tested(tab).size == 2
    seen.add(tested(tab))
  }

  expect seen.size > 1
}

fn change_share(tab: BrowserTab, share: Int) {
  tab.click("Change Test size")
  tab.type("Test share", "{share}")
  tab.click("Split the rows")
}

test "the choice survives another share, and its rows are in no fold" {
  tab = split_ten_sites()
  name(tab, "C")
  change_share(tab, 30)
  expect tested(tab).has('C') and tested(tab).size == 3

  change_share(tab, 20)
  tab.type("Folds to tune with", "4 folds")
  rows = download(tab)
  for fold in 3..7 {
    expect Set.of(rows.filter(row => row[fold] == "validate").map(row => row[0])).size == 2
    expect rows.count(row => row[0] == "C" and row[fold] == "") == 10
  }
}

test "a site that isn't new can be named, and a value that's refused changes nothing" {
  (typed, refusal) = each(
    ("K", "No row has “K” in site."),
    ("NA", "“NA” counts as a blank, which can’t be named."),
    (" ", "Type one of the values in site."),
  )
  tab = split_ten_sites(answer: "No, the same ones")
  name(tab, " c ")
  rows = on_side("test", tab)
  expect verdict(tab)[0] == balanced and rows.count(site => site == "C") == 10 and rows.size == 20

  before = download(tab)
  name(tab, typed)
  expect tab.texts(css(".named-choice [role=alert]")) == [refusal]
  expect choice(tab) == ten_of_c and download(tab) == before
  tab.type("Value to test", "D")
  expect tab.count(css(".named-choice [role=alert]")) == 0 and choice(tab) == ten_of_c
}

test "a site that's too large is tested alone, and the verdict names it" {
  tab = split_new(table_of("site", sites("AAAAABCDEF")))
  name(tab, "B")
  expect tested(tab) is "BC" | "BD" | "BE" | "BF" and verdict(tab)[0] == balanced

  name(tab, "A")
  expect tested(tab) == "A"
    and verdict(tab) == [
      "No balanced split is possible with “A” in the test",
      "A test of about 20% needs from 15 to 25 rows, and no set of whole groups adds up to that once “A” is tested. The closest one found still keeps linked rows together, and tests on 50% of the rows that it keeps.",
    ]
}

test "a value that every row has leaves no split, until it's cleared" {
  rows = sites("ABCDEFGHIJ").map(site => "{site},UK")
  tab = split_new(table_of("site,country", rows), answers: ["Yes, a new one", "None of these"])
  name(tab, "UK", column: "country")
  expect not tab.is_visible("Download the split")
    and verdict(tab) == [
      "No split is possible with “UK” in the test",
      "Every usable row has “UK” in country, or is linked to one that has, so this leaves nothing to train on.",
    ]

  tab.click("Clear the choice")
  expect tested(tab) == "BJ"
}

fn twenty_days(z_days: [Int]) -> BrowserTab {
  rows = List.filled_by(20, at => "{at + 1},{if z_days.has(at + 1) { "Z" } else { "A" }}")
  tab = split_forecast(table_of("day,site", rows), 1, answers: ["No, the same ones"])
  name(tab, "Z")
  tab
}

test "a forecast fills its test period around the named rows" {
  tab = twenty_days([19, 20])
  expect on_side("train", tab) == List.filled_by(16, at => "{at + 1}")
  expect on_side("test", tab) == ["17", "18", "19", "20"]
  expect choice(tab).contains("2 rows of “Z” are tested")
}

test "a named row that's too early for a forecast's test is dropped, and isn't counted as tested" {
  tab = twenty_days([3, 20])
  expect download(tab)[3][4..]
    == ["dropped", "3", "too early to test, but has the value named for the test"]
  expect choice(tab).ends_with("1 row of “Z” is tested, and none is trained on. 1 more is dropped.")
}

test "a forecast has no split if the named rows come first" {
  tab = twenty_days([1, 2])
  expect verdict(tab)[1].starts_with("No row with “Z” in site can be tested, since even the latest")
  expect not tab.is_visible("Download the split") and tab.is_visible("Clear the choice")
}

test "there's no split if every named row is dropped, and another value can be named instead" {
  tab = split_new("{table_of("site", sites("ABCDE"))}\nK,51.5,\nK,52.5,\nA,53.5,")
  name(tab, "K")
  expect not tab.is_visible("Download the split")
    and verdict(tab)[1]
      == "No row with “K” in site can be tested, since every one had to be dropped. Dropped: 2 rows (no outcome)."
  name(tab, "C")
  expect tested(tab) == "C"
}

fn notice(tab: BrowserTab) -> Text { tab.texts(css(".lost-choice")).join("") }

const lost_c =
  "Nothing is named for the test any more, since this table has no row with “C” in site."

test "the choice survives a change of rows, until its own are gone" {
  tab = split_ten_sites()
  name(tab, "C")
  change_table(tab, table_of("site", sites("KABCDEFGHIJ")))
  expect choice(tab) == ten_of_c and tested(tab).has('C') and notice(tab) == ""

  change_table(tab, table_of("site", sites("KABDEFGHIJ")))
  expect choice(tab) == "" and tab.value("Value to test") == "" and notice(tab) == lost_c
  name(tab, "D")
  expect notice(tab) == ""
}

test "the choice follows its column's name and its value, though the other answers are cleared" {
  tab = split_ten_sites()
  name(tab, "C")
  change_table(tab, table_of("country,site", sites("cABDE").map(site => "UK,{site}")))
  click_all(tab, ["To judge new cases", "Continue", "Yes, a new one", "None of these"])
  click_all(tab, ["Look for twins", "Split the rows"])
  expect choice(tab) == ten_of_c.replace("“C”", "“c”") and tab.value("Column to test by") == "1"
  expect download(tab).filter(row => row[4] == "test").map(row => row[1]) == sites("c")
}

test "she's told at once if its column is gone, and a table that can't be read clears nothing" {
  tab = split_ten_sites()
  name(tab, "C")
  change_table(tab, "oops")
  tab.click("Cancel")
  expect choice(tab) == ten_of_c
  change_table(tab, table_of("hospital", sites("ABCDE")))
  expect notice(tab) == lost_c and verdict(tab).is_empty()
  click_all(tab, ["Change table", "Skin photos"])
  expect notice(tab) == ""
}

test "an example clears the choice without a word, even if it has the value" {
  tab = open_tab("/")
  steps = "River levels|To forecast|Continue|Continue|No, the same ones|None of these|Look for twins|Split the rows"
  click_all(tab, steps.split('|').list())
  name(tab, "2026-03-01", column: "date")
  expect choice(tab) == "“2026-03-01” in date is named for the test."
  tab.click("Change table")
  click_all(tab, steps.split('|').list())
  expect choice(tab) == "" and notice(tab) == "" and tab.is_visible("Download the split")
}

test "the choice survives a change of use, and of whether its column is new" {
  tab = twenty_days([3, 20])
  click_all(tab, ["Change Use", "To judge new cases"])
  expect choice(tab).ends_with("2 rows of “Z” are tested, and none is trained on.")
  click_all(tab, ["Change site", "Yes, a new one"])
  expect on_side("test", tab) == ["3", "20"]
}

test "part of a value offers the whole, and Enter names what's in the field" {
  rows = ["St Mary", "Leeds", "St James"].flat_map(site => List<Text>.filled(4, site))
  tab = split_new(table_of("site", rows))
  tab.type("Value to test", "st")
  expect tab.texts(css("[role=listbox] [role=option]")) == ["St Mary", "St James"]
  tab.click(css("[role=option]", text: "St James"))
  expect tab.value("Value to test") == "St James" and choice(tab) == ""
  tab.press_in("Value to test", "enter")
  expect tested(tab) == "St James"
}

test "the column and the value are side by side, each under its words" {
  tab = split_ten_sites()
  tab.resize(each(390, 1280), 800)
  (column, value) = (tab.bounding_box("Column to test by"), tab.bounding_box("Value to test"))
  expect (column.width, column.height) == (value.width, value.height) and column.y == value.y
  expect tab.bounding_box(css(".named-choice")).height < 110.0
}

test "a long value fits a phone, in the verdict, in a refusal and once it's cleared" {
  long = "Hospital".repeat(12)
  tab = split_new(table_of("{long}_site", sites("AAAB", count: 4).map(site => "{long}{site}")))
  tab.resize(360, 740)
  tab.click("Reasoning")
  for site in ["A", "K"] {
    name(tab, "{long}{site}", column: "{long}_site")
    expect verdict(tab)[0].contains("{long}A") and not tab.overflows_horizontally(css("html"))
  }

  change_table(tab, table_of("site", sites("AB")))
  expect notice(tab).contains("{long}A") and not tab.overflows_horizontally(css("html"))
}

test "no run of clicks after naming a value makes the page panic" {
  set_time_limit(120s)
  twenty_days(each([3, 20], [1, 2])).run_random_steps(30)
}
