import test_tabs { BrowserTab, css, role }
import ../steps { click_all, groups, reasons_that, split_new, split_stations, table_of }

with test_tabs

fn split_chain() -> BrowserTab {
  text = "site,device,y\ne,6,0\na,1,0\na,2,1\nb,2,0\nb,3,1"
  split_new(text, answers: ["Yes, a new one", "Yes, a new one"])
}

test "the giant's warning leads to a chain through it" {
  tab = split_chain()
  tab.click("Trace a chain through it")
  expect tab.texts(css(".kin")) == ["It’s in a group with 3 other rows."]
  expect tab.texts(css(".chain li")) == [
    "Row 2",
    "Row 3 has the same site, “a”",
    "Row 4 has the same device, “2”",
    "Row 5 has the same site, “b”",
  ]
  tab.press("escape")
  expect tab.count(role(:dialog)) == 0
}

test "a chain can be asked for to any row, or to one that isn't there" {
  tab = split_chain()
  tab.click("Trace a chain through it")
  (typed, said) = each(
    ("1", "No chain of links joins rows 2 and 1."),
    ("2", "That’s this row."),
    ("0", "Give a row’s number, from 1 to 5."),
    ("6", "Give a row’s number, from 1 to 5."),
    ("", "Give a row’s number, from 1 to 5."),
  )
  tab.type("Trace its chain to row", typed)
  expect tab.texts(css(".trace")) == [said]
}

test "blanks that are one value make a group, which the reasoning and its chain explain" {
  text = table_of("site", ["", "NA", "A", "A", "B", "B", "C", "C", "D", "D"])
  tab = split_new(text, answers: ["Not sure, or a mix", "Treat blank as one value"])
  expect reasons_that(
    tab,
    "Rows that share their `site` are linked, since that may be new in real use. Rows with no `site` are linked to the others that lack it.",
  )
  tab.click("Row assignments")
  expect groups(tab) == "1 1 2 2 3 3 4 4 5 5"
  tab.click("Open row 1")
  expect tab.texts(css(".chain li")) == ["Row 1", "Row 2 also has no site"]
}

test "a row opens from the list, with its cells and its fate" {
  tab = split_stations()
  click_all(tab, ["Row assignments", "Open row 15"])
  expect tab.texts(css("dialog .fate")) == ["dropped: no station"]
  expect tab.texts(css(".cells dd")) == ["2026-03-10", "", "15", "low"]
  expect tab.texts(css(".kin")) == ["It isn’t linked to any other row."]
}

test "a row opens from its dot" {
  tab = split_chain()
  tab.click(css(".dot.test"))
  expect tab.texts(css("dialog h2")) == ["Row 1"] and tab.texts(css("dialog .fate")) == ["test"]
}
