import test_tabs { BrowserTab, css }
import ../steps { begin, click_all, download_reasoning, question, sites_table, split_new, verdict }

with test_tabs

fn warnings(tab: BrowserTab) -> List<Text> { tab.texts(css(".caution h3")) }

test "a balanced split of many groups needs no warning" {
  tab = split_new(sites_table(List.filled(25, (2, 1))))
  expect verdict(tab) == [
    "A balanced split is possible",
    "It tests on 20% of the rows that it keeps, and on a fair share of each label.",
  ]
  expect warnings(tab).is_empty() and tab.is_focused(css(".verdict h2"))
  expect tab.texts(css(".totals dd")) == ["60 rows in 20 groups", "15 rows in 5 groups", "0 rows"]
}

test "groups that are too large are named as the obstacle" {
  tab = split_new(sites_table([(15, 15), (10, 10)]))
  expect verdict(tab) == [
    "No balanced split is possible",
    "A test of about 20% needs from 7 to 13 rows, and no set of whole groups adds up to that. The closest one found still keeps linked rows together, and tests on 40% of the rows that it keeps.",
  ]
  expect warnings(tab) == ["The test rests on just 1 group"]
}

test "an outcome that's all in one group is named as the obstacle" {
  tab = split_new(sites_table([(10, 6), (5, 0), (4, 0)]))
  expect verdict(tab)[1].starts_with("All 6 rows with the outcome “ill” are in one group")
}

test "it says so if the size and each outcome could be balanced alone, but not together" {
  tab = split_new(sites_table([(24, 0), (60, 2), (50, 8)]))
  expect verdict(tab)[0] == "No balanced split is possible"
  expect verdict(tab)[1].starts_with(
    "Every set of whole groups was tried, and none has both the right size and a fair share of each outcome."
  )
}

test "an outcome needs half of the asked share in the test, rounded down" {
  (share, least) = each((10, 5), (15, 7), (20, 10))
  (at_b, title) =
    each((least - 1, "No balanced split is possible"), (least, "A balanced split is possible"))
  tab = split_new(
    sites_table([(0, 100 - at_b), (0, at_b)] + List.filled(90, (10, 0))),
    share: share,
  )
  expect verdict(tab)[0] == title
  expect tab.texts(css(".balance td")).has("ill unbalanced") == (at_b < least)
}

test "one site can't be split for use at another" {
  tab = split_new(sites_table([(5, 5)]))
  expect verdict(tab)[0] == "This table can’t be split without a leak"
  expect warnings(tab) == ["One group swallows nearly everything"]
  expect tab.count(css(".totals")) == 0 and tab.count(css(".dot.unsplit")) == 10
}

test "the warning about one group says how many rows are outside it, even under a balanced verdict" {
  tab = split_new(sites_table([(4, 4), (1, 1)]))
  expect verdict(tab)[0] == "A balanced split is possible"
  expect tab.texts(css(".giant p"))[0]
    == "8 rows, or 80% of the usable rows, are tied together by their site. They can’t be parted, and 2 usable rows are outside that group."
}

test "a giant group gets a warning, which says what would break it up and leads back there" {
  text = "site,device,y\na,1,0\na,2,1\nb,2,0\nb,3,1\nc,3,0\nc,4,1\nd,4,0\nd,4,1\nd,5,1\ne,6,0"
  tab = split_new(text, answers: ["Yes, a new one", "Yes, a new one"])
  expect tab.has_text(
    css(".giant"),
    "9 rows, or 90% of the usable rows, are chained together by site and device.",
  )
  expect tab.texts(css(".way-out")) == [
    "Without linking by site, the usable rows would form 6 groups, the largest with 30% of them. Revisit site",
    "Without linking by device, the usable rows would form 5 groups, the largest with 30% of them. Revisit device",
  ]
  tab.click("Revisit device")
  expect question(tab).contains("the device")
  tab.click("No, the same ones")
  expect tab.count(css(".giant")) == 0 and verdict(tab)[0] == "A balanced split is possible"
}

test "a giant group of twins gets the same warning, which leads back to their question" {
  text = "x,label\n{"1.5,ill\n".repeat(8)}2.5,well\n3.5,well"
  tab = split_new(text, answers: ["None of these"], twins: "Keep them together")
  expect tab.has_text(css(".giant"), "8 rows, or 80% of the usable rows, are twins.")
  expect tab.texts(css(".way-out")) == [
    "Without linking by twins, the usable rows would form 10 groups, the largest with 10% of them. Revisit twins",
  ]
  tab.click("Trace a chain through it")
  expect tab.texts(css(".chain li")) == ["Row 1", "Row 8 is its twin"]
  click_all(tab, ["Close", "Revisit twins"])
  expect question(tab) == "8 rows have a twin. Are they copies?"
  tab.click("It’s a coincidence")
  expect tab.count(css(".giant")) == 0 and verdict(tab)[0] == "A balanced split is possible"
}

// A table with a labeled row from each of some sites, and then an unlabeled row from each of
// others.
fn partly_labeled(labeled: [Text], unlabeled: [Text]) -> BrowserTab {
  var text = "site,size,label"
  for row, site in labeled + unlabeled {
    label = if row >= labeled.size { "" } else if row % 2 == 0 { "ill" } else { "well" }
    text.add("\n{site},{row + 1}.5,{label}")
  }

  tab = begin(text)
  click_all(tab, ["To judge new cases", "Continue", "Yes, a new one", "Look for twins"])
  tab
}

fn beside_ten_unlabeled(from_a: Size, from_b: Size) -> BrowserTab {
  partly_labeled(
    List<Text>.filled(from_a, "A") + List<Text>.filled(from_b, "B"),
    List.filled_by(10, at => "C{at + 1}"),
  )
}

test "rows with no outcome don't hide a group that holds 80% of the usable ones" {
  from_a = each(9, 8)
  tab = beside_ten_unlabeled(Size(from_a), Size(10 - from_a))
  expect tab.texts(css(".overview p.warning")) == [
    "The largest has {from_a} rows, or {from_a * 5}% of the table. A group is never parted. One holds {from_a}0% of the usable rows.",
  ]
  tab.click("Split the rows")
  said = "{from_a} rows, or {from_a}0% of the usable rows, are tied together by their"
  expect tab.has_text(css(".giant"), said) and download_reasoning(tab).contains(said)
  expect tab.texts(css(".way-out")) == [
    "Without linking by site, the usable rows would form 10 groups, the largest with 10% of them. Revisit site",
  ]
}

test "a group with just under 80% of the usable rows gets no warning" {
  tab = beside_ten_unlabeled(7, 2)
  tab.click("Split the rows")
  expect warnings(tab) == ["The test rests on just 1 group", "53% of the rows are dropped"]
}

test "a large group of rows that have no outcome gets no warning" {
  tab = partly_labeled(["B", "B", "C", "C", "D", "D", "E", "E", "F", "F"], List.filled(40, "A"))
  expect tab.count(css(".overview p.warning")) == 0
  tab.click("Split the rows")
  expect verdict(tab)[0] == "A balanced split is possible"
  expect warnings(tab) == ["The test rests on just 1 group", "80% of the rows are dropped"]
}

test "with fewer than two usable rows, there's no warning about their group" {
  tab = partly_labeled(List.filled(Size(each(0, 1)), "A"), ["A", "A"])
  tab.click("Split the rows")
  expect verdict(tab)[0] == "This table can’t be split without a leak" and warnings(tab).is_empty()
  expect tab.count(css(".overview p.warning")) == 0
}

test "an answer that raises a new question takes the advice away until that's answered too" {
  tab = split_new(sites_table([(8, 8), (2, 2)]))
  click_all(tab, ["Change Use", "To forecast"])
  expect verdict(tab).is_empty() and question(tab) == "How far ahead will it forecast?"
}
