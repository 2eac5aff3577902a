import test_tabs { css }
import ../steps { begin, click_all, sites_table, split_sites }

with test_tabs

test "the leaks of a random split are set beside this one's" {
  // A random test of 8 rows can't take the whole of a site, so all 8 have their site in training.
  tab = split_sites(List.filled(4, (5, 5)))
  expect tab.texts(css(".leaks td")) == ["share their site with a training row", "100%", "0%"]
  expect tab.attribute(css(".leaks td:nth-child(2) .meter"), "title") == "8 of 8"
  expect tab.attribute(css(".leaks td:nth-child(3) .meter"), "title") == "0 of 10"
}

test "a column that will be familiar is counted, but not as a leak" {
  tab = begin(sites_table(List.filled(4, (5, 5))))
  click_all(tab, ["To judge new cases", "Continue", "No, the same ones", "Split the rows"])
  expect tab.texts(css(".leaks td"))
    == ["share their site with a training row (as in real use)", "100%", "100%"]
  expect tab.count(css(".tone-leak")) == 0
}

test "the balance is given for each outcome, and one that's lopsided is marked" {
  tab = split_sites([(30, 10), (9, 0)])
  expect tab.texts(css(".balance td")) == [
    "well", "30", "9", "23%",
    "ill unbalanced", "10", "0", "0%",
    "All rows kept", "40", "9", "18%",
  ]
}
