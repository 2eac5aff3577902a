import test_tabs { css, open_tab, role }

with test_tabs

test "a pasted table is shown as it was read" {
  tab = open_tab("/")
  tab.type(css("textarea"), "site\tage\nLeeds\t31\nYork\t45")
  tab.click("Start the interview")
  expect tab.texts(css(".source")) == ["Pasted table · 2 rows · 2 columns"]
  expect tab.texts(css("tbody td")) == ["1", "Leeds", "31", "2", "York", "45"]
}

test "a table that can't be read stays in its field, with the reason, until she types again" {
  tab = open_tab("/")
  tab.click("Start the interview")
  expect tab.texts(role(:alert)) == ["Paste a table first, or try one of the examples."]
  tab.type(css("textarea"), "a,b\n1,2\n3,\"4")
  expect tab.count(role(:alert)) == 0
  tab.click("Start the interview")
  expect tab.has_text(role(:alert), "Line 3 can’t be read")
  expect tab.value(css("textarea")) == "a,b\n1,2\n3,\"4"
}

test "a dropped file is opened, unless it isn't text" {
  tab = open_tab("/")
  tab.add_file("book.xlsx", "application/zip", [0x50, 0x4b, 0xff, 0xfe])
  tab.drop_files(css(".paste"), ["book.xlsx"])
  expect tab.has_text(role(:alert), "isn’t UTF-8 text")
  tab.add_file("visits.csv", "text/csv", "a,b\n1,2\n3,4\n5,6".bytes)
  tab.drop_files(css(".paste"), ["visits.csv"])
  expect tab.texts(css(".source")) == ["visits.csv · 3 rows · 2 columns"]
}

test "a change of table can be called off, even after a mistake" {
  tab = open_tab("/")
  tab.click("River levels")
  tab.click("Change table")
  expect tab.value(css("textarea")).starts_with("date,station,rain_mm,level_m\n2026-03-01,Ashford")
  tab.type(css("textarea"), "oops")
  tab.click("Start the interview")
  tab.click("Cancel")
  expect tab.texts(css(".source")) == ["River levels · 450 rows · 4 columns"]
}
