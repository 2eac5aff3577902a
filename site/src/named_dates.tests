// Naming a date, or a code that looks like one.
import test_tabs { BrowserTab, css }
import ./steps {
  change_table, choice, click_all, download, name, on_side, reasons_that, split_forecast, split_new,
  table_of,
}

with test_tabs

// Days 1 to 12 of each month, month first, so that nothing in the table shows the order.
fn ambiguous_days() -> List<Text> {
  List.filled_by(144, at => "{(at / 12 + 1).zero_pad(2)}/{(at % 12 + 1).zero_pad(2)}/2026")
}

fn answer_order(tab: BrowserTab, meaning: Str) {
  tab.type("03/04/2026 means", meaning)
  tab.type("Gap", "1")
  tab.click("Continue")
}

fn month_first() -> BrowserTab {
  tab = split_forecast(table_of("date", ambiguous_days()), 1)
  tab.click("Change Time")
  answer_order(tab, "March 4")
  tab
}

fn offered(tab: BrowserTab, typed: Str) -> List<Text> {
  tab.type("Value to test", typed)
  tab.texts(css("[role=listbox] [role=option]"))
}

const twelfth_of_march = "“03/12/2026” in date is named for the test. 1 row of “03/12/2026” is tested, and none is trained on."

test "a date goes by her order, and stays with its row if she changes that" {
  tab = month_first()
  name(tab, each("12 March 2026", "2026-03-12", "03/12/2026"), column: "date")
  days = ambiguous_days()
  expect on_side("train", tab) == days[..35] and on_side("test", tab) == days[35..]
  expect choice(tab) == twelfth_of_march
  expect reasons_that(tab, twelfth_of_march.replace("date", "`date`"))

  tab.click("Change Time")
  answer_order(tab, "3 April")
  expect choice(tab) == twelfth_of_march and on_side("test", tab).has("03/12/2026")
}

test "a date stays with its row through an edit, and is cleared with it" {
  tab = month_first()
  name(tab, "2026-03-12", column: "date")
  change_table(tab, table_of("date", ambiguous_days() + ["25/12/2026"]))
  answer_order(tab, "3 April")
  expect choice(tab) == twelfth_of_march

  change_table(tab, table_of("date", ambiguous_days().filter(day => day != "03/12/2026")))
  expect tab.has_text(css(".lost-choice"), "no row with “03/12/2026” in date.")
}

test "dates are suggested as the table writes them, and go by her order too" {
  tab = month_first()
  expect offered(tab, each("03/1", "2026-03-1")) == ["03/10/2026", "03/11/2026", "03/12/2026"]
}

test "a code that looks like a month is suggested and named as it's written" {
  subjects = List.filled_by(60, row => "{1001 + row / 20}-0{row / 4 % 5 + 1}")
  tab = split_new(table_of("subject", subjects))
  expect offered(tab, "1002") == ["1002-01", "1002-02", "1002-03", "1002-04", "1002-05"]
  name(tab, "1002-03", column: "subject")
  said = "“1002-03” in `subject` is named for the test. 4 rows of “1002-03” are tested"
  expect choice(tab).starts_with(said.replace("`", "")) and reasons_that(tab, said)
  expect on_side("test", tab).count(subject => subject == "1002-03") == 4
}

test "a month in digits can be named in any form, once she forecasts by it" {
  tab = split_forecast(table_of("month", List.filled_by(24, row => "{202601 + row / 2}")), 0)
  name(tab, each("202607", "7/2026", "2026-07", "July 2026"), column: "month")
  expect choice(tab).contains("2 rows of “202607” are tested")
  click_all(tab, ["Change Use", "To judge new cases", "None of these"])
  expect choice(tab).contains("2 rows of “202607” are tested")
}

test "a month that's written two ways is one value only while she forecasts by it" {
  months =
    List.filled_by(48, row => "{(row / 4 + 1).zero_pad(if row % 4 < 2 { 2 } else { 1 })}/2026")
  tab = split_forecast(table_of("month", months), 0)
  name(tab, "2026-09", column: "month")
  expect on_side("test", tab) == months[32..]
  expect choice(tab).contains("4 rows of “09/2026” are tested")
  click_all(tab, ["Change Use", "To judge new cases", "No, the same ones"])
  expect choice(tab).contains("2 rows of “09/2026” are tested")
}

test "the test can start partway through a named day, whose earlier row is then inside the gap" {
  times =
    List.filled_by(24, row => "03/{(row / 2 + 1).zero_pad(2)}/2026 {["09", "15"][row % 2]}:00")
  tab = split_forecast(table_of("when", times), 1)
  tab.click("Change Time")
  answer_order(tab, "March 4")
  name(tab, "2026-03-09", column: "when")
  expect on_side("train", tab) == times[..16] and on_side("test", tab) == times[17..]
  expect download(tab)[17] == ["03/09/2026 09:00", "17.5", "ill", "dropped", "17", "inside the gap"]
  expect choice(tab)
    .ends_with("1 row of “03/09/2026” is tested, and none is trained on. 1 more is dropped.")
}
