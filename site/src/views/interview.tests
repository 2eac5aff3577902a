import test_tabs { css, open_tab, role }
import ../steps { answers_shown, begin, change_table, question }

with test_tabs

const visits = """
  site,seen,dose,label
  Leeds,03/04/2026,1.5,ill
  Leeds,05/04/2026,1.5,well
  York,02/05/2026,2.5,ill
  ,soon,2.5,well
  Hull,01/06/2026,3.5,well
  """

test "the interview asks about each repeating column, and sums up her answers" {
  tab = begin(visits)
  tab.click("To judge new cases")
  expect tab.value("Outcome") == "3"
  tab.click("Continue")
  expect question(tab) == "In real use, will the site be one that the model has never met?"
  expect tab.is_visible("It has 3 values, and 2 rows share theirs with another row.")
  expect tab.texts(css(".values li")) == ["Leeds ×2", "York ×1", "Hull ×1"]
  tab.click("Not sure, or a mix")
  tab.click("None of these")
  expect question(tab) == "1 row has no site. What should be done?"
  tab.click("Drop them")
  tab.click("Look for twins")
  tab.type("Test share", "40")
  tab.click("Split the rows")
  expect answers_shown(tab) == [
    "Judging new cases",
    "label",
    "Not sure, so taken as new",
    "Nothing new",
    "Drop them",
    "None",
    "40%",
  ]
}

test "a forecast shows how its dates were read, and asks which way round they are" {
  tab = begin(visits)
  tab.click("To forecast")
  expect tab.texts(css(".reading"))
    == ["It runs from 2026-04-03 to 2026-06-01. 1 row can’t be read, and will be dropped."]
  tab.type("03/04/2026 means", "March 4")
  expect tab.has_text(css(".reading"), "It runs from 2026-01-06 to 2026-05-04.")
  tab.type("Gap", "2")
  tab.type("Unit", "weeks")
  tab.click("Continue")
  expect answers_shown(tab) == ["Forecasting", "seen, with a gap of 2 weeks"]
  tab.click("Change Time")
  expect tab.value("Gap") == "2" and tab.value("Unit") == "weeks"
  expect tab.value("03/04/2026 means") == "month_first"
  tab.type("Time column", "dose")
  expect tab.texts(css(".reading")) == ["It runs from 1.5 to 3.5."]
  tab.click("Continue")
  expect answers_shown(tab) == ["Forecasting", "dose, with a gap of 2 steps"]
}

test "a gap that makes no sense is refused" {
  tab = begin(visits)
  tab.click("To forecast")
  tab.type("Gap", each("", "-1", "1.5", "soon", "99999999999"))
  expect tab.is_disabled("Continue") and tab.count(role(:alert)) == 1
  tab.type("Gap", "0")
  expect not tab.is_disabled("Continue")
}

test "a table with nothing to order it by can't be forecast" {
  expect begin("a,b\nx,y\nz,y").is_disabled("To forecast")
}

test "a reopened question can be left as it was, with its form half changed" {
  tab = begin(visits)
  tab.click("To judge new cases")
  tab.click("Continue")
  tab.click("Change Outcome")
  tab.type("Outcome", "dose")
  tab.click("Leave it as it was")
  expect answers_shown(tab) == ["Judging new cases", "label"]
  expect tab.is_focused(css(".open h2")) and question(tab).contains("the site")
}

test "a ticked column is remembered, and a question that no longer applies goes away" {
  tab = begin(visits)
  for step in ["To judge new cases", "Continue", "Yes, a new one", "dose", "Continue"] {
    tab.click(step)
  }

  expect answers_shown(tab)[3] == "New: dose" and question(tab).contains("has no site")
  tab.click("Change site")
  tab.click("No, the same ones")
  expect question(tab) == "Which columns only name or number the rows?"
  tab.click("Change Other columns")
  expect tab.is_checked("dose")
}

test "a double click answers only one question" {
  tab = open_tab("/")
  for step in ["Skin photos", "To judge new cases", "Continue"] { tab.click(step) }
  tab.double_click("Yes, a new one")
  expect answers_shown(tab).size == 3 and question(tab).contains("the clinic")
}

test "her answers outlast an edit of the rows, but not a change of columns" {
  tab = begin(visits)
  tab.click("To judge new cases")
  for (text, kept) in [("{visits}\nBath,09/09/2026,1,ill", 1), ("a,b\n1,2\n3,4", 0)] {
    change_table(tab, text)
    expect answers_shown(tab).size == kept
  }
}

test "a double click on Continue answers only one question too" {
  tab = begin(visits)
  tab.click("To forecast")
  tab.double_click("Continue")
  expect question(tab) == "Which column will it predict?"
}
