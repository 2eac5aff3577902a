// Folds, from the choice to the download.
import test_tabs { BrowserTab, css }
import ./rules/fold { Role }
import ./steps {
  click_all, download, reasons_that, sites_table, split_forecast, split_new, split_stations,
  table_of,
}

with test_tabs

fn patients(count: Int) -> List<Text> { List.filled_by(2 * count, row => "P{row / 2 + 1}") }

fn ten_patients() -> BrowserTab { split_new(table_of("patient", patients(10))) }

fn three_linked_patients() -> BrowserTab {
  rows = List.filled_by(20, row => "P{row / 2 + 1},D{row / 2 + 1}")
  split_new("{table_of("patient,device", rows)}\nP1,D2,21.5,\nP2,D3,22.5,", answers: [
    "Yes, a new one", "Yes, a new one",
  ])
}

fn six_sites() -> BrowserTab {
  sizes = [("A", 30), ("B", 30), ("C", 20), ("D", 20), ("E", 20), ("F", 6)]
  rows = sizes.flat_map(((site, size)) => List<Text>.filled(size, site))
  split_new(table_of("site", rows), share: 10)
}

fn few_ill() -> BrowserTab {
  split_new(table_of("patient", patients(15), ill_rows: [0, 2, 4]))
}

fn seventeen_days() -> BrowserTab {
  split_forecast(table_of("day", List.filled_by(17, at => "{at + 1}")), 3)
}

fn five_stations() -> BrowserTab {
  rows =
    List.filled_by(30, at => "{at % 6 + if at < 24 { 1 } else { 7 }},{"ABCDE"[at / 6..at / 6 + 1]}")
  split_forecast(table_of("day,station", rows), 1, answers: ["Yes, a new one"])
}

fn choose(tab: BrowserTab, count: Int) { tab.type("Folds to tune with", "{count} folds") }

fn header(tab: BrowserTab) -> Text { download(tab)[0].join(",") }

// For each fold, the values that one column has in the rows with this role.
fn having(role: Str, tab: BrowserTab, column: Int = 0) -> List<Text> {
  rows = download(tab)
  List.filled_by(10, at => rows[0].find("fold_{at + 1}")).filter_map(at => at).map(at => {
    var values = List<Text>()
    for row in rows[1..] {
      if row[at] == role and not values.has(row[column]) { values.push(row[column]) }
    }

    values.join(" ")
  })
}

fn counts(lists: [Text]) -> List<Int> { lists.map(values => Int(values.words().list().size)) }

fn figures(tab: BrowserTab, side: Literal) -> List<Text> { tab.texts(css(".folds td .{side}")) }

fn fold_warnings(tab: BrowserTab) -> List<Text> { tab.texts(css(".folds .caution h3")) }

fn refusal(tab: BrowserTab) -> Text { tab.texts(css(".refusal p")).join(" ") }

test "eight training patients make up to eight folds, and the split stays as it was" {
  tab = ten_patients()
  unfolded = download(tab)
  expect unfolded[0].join(",") == "patient,x,label,split,split_group,drop_reason"

  choose(tab, 4)
  expect header(tab) == "patient,x,label,fold_1,fold_2,fold_3,fold_4,split,split_group,drop_reason"
  expect counts(having("validate", tab)) == [2, 2, 2, 2]
    and counts(having("fit", tab)) == [6, 6, 6, 6]
  rows = download(tab)
  expect rows.filter(row => row[7] == "test").map(row => row[3..7].join("")) == ["", "", "", ""]
  expect rows.map(row => row[..3].list() + row[7..]) == unfolded
  expect figures(tab, "fitted") == List.filled(4, "12 rows in 6 groups")
  expect figures(tab, "validated") == List.filled(4, "4 rows in 2 groups")
  expect fold_warnings(tab).is_empty()

  choose(tab, 8)
  expect counts(having("validate", tab)) == List.filled(8, 1) and refusal(tab) == ""
  expect download(tab).map(row => row[..3].list() + row[11..]) == unfolded

  choose(tab, 9)
  said = "Training has only 8 groups, and each fold needs one of its own to validate. The largest smaller number that works is 8. The split can still be downloaded, with no folds."
  expect refusal(tab) == "{said} Use 8 folds" and download(tab) == unfolded
  tab.click("Use 8 folds")
  expect tab.is_focused("Folds to tune with")
  expect having("validate", tab).size == 8 and tab.value("Folds to tune with") == "8"

  tab.type("Folds to tune with", "No folds")
  expect download(tab) == unfolded
}

test "patients that dropped rows link are validated together" {
  tab = three_linked_patients()
  choose(tab, 2)
  expect counts(having("validate", tab)) == [4, 4]
  expect having("validate", tab).any(fold => fold.starts_with("P1 P2 P3 "))
  expect download(tab)[21..].map(row => row[4..7].join(",")) == [",,dropped", ",,dropped"]
  choose(tab, 4)
  number = (having("validate", tab).find("P1 P2 P3") else panic("they're together")) + 1
  said = "Fold {number} validates 6 of the 16 training rows, where 3 to 5 would be balanced."
  expect tab.has_text(css(".folds .caution"), said) and reasons_that(tab, said)
  choose(tab, 7)
  expect having("validate", tab).is_empty() and tab.is_visible("Use 6 folds")
}

test "the two large sites are validated together, which balances both folds" {
  tab = six_sites()
  choose(tab, 2)
  expect having("validate", tab).sorted() == ["A B", "C D E"] and fold_warnings(tab).is_empty()

  // The windows are from 34 to 46 rows, so only the fold of 40 is balanced.
  choose(tab, 3)
  sizes = figures(tab, "validated")
  expect sizes.sorted() == ["30 rows in 1 group", "40 rows in 2 groups", "50 rows in 2 groups"]
  off = [1, 2, 3].filter(number => not sizes[number - 1].starts_with("40"))
  expect fold_warnings(tab) == ["Folds {off[0]} and {off[1]} aren’t balanced"]
}

test "two ill rows go to a fold each" {
  tab = few_ill()
  choose(tab, 2)
  ill = download(tab).filter(row => row[2] == "ill").map(row => row[3..5].join(","))
  expect ill.sorted() == [",", "fit,validate", "validate,fit"] and fold_warnings(tab).is_empty()
  expect tab.texts(css(".folds .outcomes li")) == ["well ×11", "ill ×1", "well ×11", "ill ×1"]

  choose(tab, 3)
  number = (having("validate", tab, column: 2).find("well") else panic("one has no ill row")) + 1
  expect fold_warnings(tab)
    == ["Fold {number} isn’t balanced", "Fold {number} lacks an outcome that training has"]
  said = "Fold {number} validates no row with the outcome “ill”."
  expect tab.texts(css(".folds .caution p"))[1] == said and reasons_that(tab, said)
}

test "a forecast's folds roll forward, a gap after what they fit" {
  tab = seventeen_days()
  choose(tab, 2)
  expect having("fit", tab) == ["1 2", "1 2 3 4 5 6"]
  expect having("validate", tab) == ["5 6 7 8", "9 10 11 12"]
  expect having("unused", tab) == ["3 4 9 10 11 12", "7 8"]
  expect figures(tab, "fitted")
    == ["2 rows in 2 groups from 1 to 2", "6 rows in 6 groups from 1 to 6"]
  expect figures(tab, "unused") == ["6 rows", "2 rows"] and fold_warnings(tab).is_empty()
  expect reasons_that(tab, "and fits the rows that come at least 3 steps before its start.")
  expect reasons_that(
    tab,
    "Fold 2 fits 6 rows in 6 groups (from 1 to 6), and validates 4 rows in 4 groups (from 9 to 12): 2 “ill” and 2 “well”.",
  )

  choose(tab, 3)
  expect having("fit", tab) == ["1", "1 2 3 4", "1 2 3 4 5 6 7"]
  expect having("validate", tab) == ["4 5 6", "7 8 9", "10 11 12"]
  expect tab.texts(css(".folds .caution p")) == ["Fold 1 fits no row with the outcome “well”."]

  choose(tab, 4)
  said = "Fold 1 would have nothing to fit, since its period would start at 3, and no training row comes a whole gap before that. The largest smaller number that works is 3."
  expect refusal(tab).starts_with(said) and tab.is_visible("Use 3 folds")
  expect having("fit", tab).is_empty()
}

test "no day is parted" {
  tab = split_forecast(table_of("day", List.filled_by(15, at => "{at / 3 + 1}")), 0)
  choose(tab, 2)
  expect having("fit", tab) == ["1", "1 2"] and having("validate", tab) == ["2", "3 4"]
  expect having("unused", tab) == ["3 4", ""]
  choose(tab, 4)
  expect refusal(tab).contains("no training row comes before that")
    and tab.is_visible("Use 3 folds")
}

test "stations take turns to be validated" {
  tab = five_stations()
  choose(tab, 2)
  (fitted, validated) = (having("fit", tab, column: 1), having("validate", tab, column: 1))
  expect counts(validated) == [2, 2] and fitted == validated.reversed()
  expect validated.join(" ").words().list().sorted() == ["A", "B", "C", "D"]
  expect having("fit", tab) == ["1 2", "1 2 3 4"] and having("validate", tab) == ["3 4", "5 6"]
  expect figures(tab, "validated")
    == ["4 rows in 2 groups from 3 to 4", "4 rows in 2 groups from 5 to 6"]
}

test "her own fold columns make way, but only when the download has folds" {
  rows = List.filled_by(20, row => "P{row / 2 + 1},a{row},b{row},c{row}")
  tab = split_new(table_of("patient,fold,fold_1,fold_7", rows))
  for choice in ["No folds", "9 folds"] {
    tab.type("Folds to tune with", choice)
    expect header(tab) == "patient,fold,fold_1,fold_7,x,label,split,split_group,drop_reason"
    tab.click("Reasoning")
    expect not tab.screen().contains("renamed")
  }

  choose(tab, 2)
  expect header(tab)
    == "patient,fold,old_fold_1,old_fold_7,x,label,fold_1,fold_2,split,split_group,drop_reason"
  said = "To make way for this split’s columns in the download, your `fold_1` is renamed `old_fold_1` and your `fold_7` is renamed `old_fold_7`."
  expect tab.texts(css(".renames")) == [said.replace("`", "")] and reasons_that(tab, said)
}

test "where no number works there's no offer, and the reasoning says why there are no folds" {
  tab = split_stations()
  choose(tab, 3)
  said = "Fold 1 would have an empty side, since all the rows that it could fit or validate are in one group. No smaller number works. The split can still be downloaded, with no folds."
  expect refusal(tab) == said and reasons_that(tab, said)
}

test "an outcome that only the test has is no fault of a fold's, but one with a single row is" {
  (ill_rows, titles) = each(
    ([0, 1].list(), List<Text>()),
    ([0, 2], ["Folds 1 and 2 aren’t balanced", "Folds 1 and 2 lack an outcome that training has"]),
  )

  // Only the first site is small enough to be tested.
  rows: List<Text> =
    List.filled_by(20, at => if at < 2 { "A" } else if at < 11 { "B" } else { "C" })
  tab = split_new(table_of("site", rows, ill_rows: ill_rows), share: 10)
  choose(tab, 2)
  expect having("validate", tab).sorted() == ["B", "C"] and fold_warnings(tab) == titles
  expect tab.screen().contains("can’t have the only training row with the outcome “ill” on both")
    == not titles.is_empty()
}

test "the choice survives a change of answers, which gives the same folds when it's undone" {
  tab = ten_patients()
  choose(tab, 3)
  before = download(tab)
  click_all(tab, ["Change patient", "No, the same ones"])
  expect tab.value("Folds to tune with") == "3" and download(tab) != before
  click_all(tab, ["Change patient", "Yes, a new one"])
  expect download(tab) == before
}

test "an example starts with no folds" {
  tab = ten_patients()
  choose(tab, 3)
  click_all(tab, ["Change table", "Bird songs", "To judge new cases", "Continue", "Yes, a new one"])
  click_all(tab, ["Yes, a new one", "None of these", "Look for twins", "Split the rows"])
  expect tab.value("Folds to tune with") == ""
}

test "there are no folds to choose when there's no split" {
  expect not split_new(sites_table([(5, 5)])).is_visible("Folds to tune with")
  expect split_new(sites_table([(5, 5), (1, 1)])).is_visible("Folds to tune with")
}

// The roles that are drawn in one fold's strip, from the left.
fn drawn(tab: BrowserTab, number: Int) -> Text {
  strip = ".strip:nth-of-type({number})"
  List
    .filled_by(tab.count(css("{strip} rect")), at => {
      class = tab.attribute(css("{strip} rect:nth-child({at + 1})"), "class") else ""
      Role.all
        .filter(role => class.contains("role-{role.name}"))
        .map(role => role.name[..1])
        .join("")
    })
    .join("")
}

test "a forecast's folds are drawn along time, and follow a change in their number" {
  tab = seventeen_days()
  choose(tab, 3)
  expect [1, 2, 3].map(number => drawn(tab, number))
    == ["fuuvvvuuuuuu", "ffffuuvvvuuu", "fffffffuuvvv"]
  choose(tab, 2)
  expect [1, 2, 3].map(number => drawn(tab, number)) == ["ffuuvvvvuuuu", "ffffffuuvvvv", ""]
  expect tab.texts(css(".fold-chart .axis span")) == ["1", "12"]
}

test "the folds are drawn one above another, and fit a phone" {
  tab = test_tabs.open_tab("/")
  tab.resize(360, 740)
  steps = each(
    "River levels|To forecast|Continue|Continue|Yes, a new one|None of these|Look for twins",
    "Skin photos|To judge new cases|Continue|Yes, a new one|No, the same ones|None of these|Drop them|Look for twins|Keep them together",
  )
  click_all(tab, steps.split('|').list() + ["Split the rows"])
  choose(tab, 5)
  expect tab.count(css(".strip")) == 5 and not tab.overflows_horizontally(css("html"))
  (upper, lower) =
    (tab.bounding_box(css(".strip:nth-of-type(1)")), tab.bounding_box(css(".strip:nth-of-type(2)")))
  expect upper.width > 200.0 and upper.x == lower.x and upper.y + upper.height <= lower.y
}

test "the row assignments show the folds, and follow a change in their number" {
  tab = seventeen_days()
  tab.click("Row assignments")
  choose(tab, 3)
  choose(tab, 2)
  expect tab.texts(css(".rows thead th")).join(",") == "Row,Side,Group,Fold 1,Fold 2,day,x,label"
  rows = download(tab)[1..].list()
  expect tab.texts(css(".rows tbody td:nth-child(4)")) == rows.map(row => row[3])
  expect tab.texts(css(".rows tbody td:nth-child(5)")) == rows.map(row => row[4])
  choose(tab, 4)
  expect tab.texts(css(".rows thead th")).join(",") == "Row,Side,Group,day,x,label"
}

test "the advice to cross-validate points to the folds, or to where they're chosen" {
  chooser = "the folds that the page makes if you choose a number under “Folds to tune with”"
  (choice, folds) =
    each(("No folds", chooser), ("9 folds", chooser), ("4 folds", "the 4 folds in the download"))
  tab = ten_patients()
  tab.type("Folds to tune with", choice)
  expect tab.has_text(css(".verdict"), "Also cross-validate, with {folds}.")
  expect reasons_that(tab, "on the training rows alone, and tune with {folds}.")
}

test "there's no such advice once no number of folds works" {
  tab = split_new(sites_table([(8, 8), (2, 2)]))
  expect tab.screen().contains("cross-validate")
  choose(tab, 2)
  expect not tab.screen().contains("cross-validate")
  expect reasons_that(tab, "on the training rows alone. Settle on")
}

test "a draw that changes only the folds says so" {
  tab = split_new(sites_table([(5, 5)] + List.filled(3, (7, 7))), share: 20)
  choose(tab, 3)
  before = download(tab)
  tab.click("Draw again")
  expect download(tab) != before
  expect tab.has_text(css(".toast"), "That draw gave the same split, but the folds have changed.")
}

test "the folds, or their refusal, follow a change of use and of outcome" {
  tab = seventeen_days()
  tab.click("Row assignments")
  choose(tab, each(3, 4))
  click_all(tab, ["Change Use", "To judge new cases"])
  expect refusal(tab) == "" and tab.count(css(".strip")) == having("fit", tab).size
  expect tab.texts(css(".folds th")) == ["Fold", "Fits", "Validates", "Outcomes validated"]

  tab.click("Change Outcome")
  tab.type("Outcome", "It isn’t in this table")
  click_all(tab, ["Continue", "None of these"])
  expect tab.texts(css(".folds th")) == ["Fold", "Fits", "Validates"]
    and fold_warnings(tab).is_empty()
}

test "no run of clicks among the folds makes the page panic" {
  set_time_limit(120s)
  tab = five_stations()
  choose(tab, each(2, 5, 10))
  tab.run_random_steps(30)
}
