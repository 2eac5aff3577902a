// The page at the edges of what it takes.
import test_tabs { BrowserTab, css, open_tab }
import ./rules/dataset { max_rows }
import ./steps { choice, click_all, download, drop_file, finish_interview, name, question, verdict }

with test_tabs

fn open_file(text: Str) -> BrowserTab {
  tab = open_tab("/")
  drop_file(tab, "large.csv", text)
  tab
}

test "the longest table is split as a forecast for new patients" {
  set_time_limit(120s)

  // It has 5,000 patients, who are each seen ten times over 500 days.
  var text = "visit,patient,day,weight,outcome"
  for row in 0..max_rows {
    patient = row * 7919 % 5000
    text.add("\nV{row},P{patient},{row / 100},{50 + patient % 47}.{row % 9},{patient % 3}")
  }

  tab = open_file(text)
  click_all(tab, ["To forecast", "Continue"])
  finish_interview(tab, ["Yes, a new one", "None of these"])
  expect tab.texts(css(".verdict h2")) == ["A balanced split is possible"]
  expect tab.count(css(".dot")) == 600

  var side_of = Map<Text, Text>(), last_trained = 0, first_tested = 500
  rows = download(tab)
  for cells in rows[1..] {
    (patient, day, side) = (cells[1], cells[2], cells[5])
    if side == "dropped" { continue }
    expect side_of.get_or_insert(patient, side) == side
    number = day.to_int() else panic("a day is a number")
    if side == "train" {
      last_trained = max(last_trained, number)
    } else {
      first_tested = min(first_tested, number)
    }
  }

  expect rows.size == max_rows + 1 and first_tested - last_trained == 7
}

test "the longest table has its twins and its giant found, in spite of untidy rows" {
  set_time_limit(120s)

  // Each photo has one twin. Half have no label, and nine in ten of the others are from one site.
  var text = "photo,site,width,label"
  for row in 0..max_rows - 2 {
    pair = row / 2
    photo: Text = if row % 1000 == 7 { "" } else { "p{row}.jpg" }
    site = if pair % 2 == 0 and pair % 20 != 0 { 0 } else { 1 + pair % 100 }
    text.add("\n{photo},S{site},{pair}.5,{if pair % 2 == 0 { "ill" } else { "" }}")
  }

  tab = open_file("{text}\np0.jpg,S1,0.5,ill\n,,,")
  click_all(tab, ["To judge new cases", "Continue", "No, the same ones", "Yes, a new one"])
  click_all(tab, ["None of these", "Drop them", "Look for twins"])
  expect question(tab) == "49,999 rows have a twin. Are they copies?"
  click_all(tab, ["Keep them together", "Split the rows"])
  expect tab.has_text(css(".giant"), "22,500 rows, or 90% of the usable rows,")
}

test "the longest table is chained across two columns" {
  set_time_limit(120s)

  // Each of 25,000 people writes twice to the next, apart from the last 5,000, who write to others.
  var text = "sender,receiver,label"
  for row in 0..max_rows {
    person = row / 2
    text.add("\nP{person},{if person < 20_000 { "P" } else { "Q" }}{person + 1},{row % 2}")
  }

  tab = open_file(text)
  click_all(tab, ["To judge new cases", "Continue", "Yes, a new one", "Yes, a new one"])
  click_all(tab, ["Yes, the same things", "Look for twins", "Split the rows"])
  expect tab.texts(css(".verdict h2")) == ["A balanced split is possible"]
  expect tab.has_text(css(".giant"), "40,002 rows, or 80% of the usable rows,")
  expect tab.has_text(css(".giant"), "9,998 usable rows are outside that group")
  expect tab.count(css(".way-out")) == 3
}

test "a table of a thousand columns takes no more questions than a narrow one" {
  set_time_limit(120s)
  var text = "site,{List.filled_by(1000, at => "gene{at}").join(",")},label"
  for row in 0..50 {
    text.add(
      "\nS{row / 5},{List.filled_by(1000, at => "{row * (at + 1) % 53 / 2}").join(",")},{row % 2}"
    )
  }

  tab = open_file(text)
  click_all(tab, ["To judge new cases", "Continue", "Yes, a new one", "None of these"])
  expect tab.count(css("thead th")) == 41
  click_all(tab, ["Look for twins", "Split the rows", "Reasoning"])
  expect tab.has_text(
    css(".reasoning"),
    "A match in 1,000 other repeating columns doesn’t link rows",
  )
}

test "a wide table of bits that was pasted without its names is read at once" {
  tab = open_file(List.filled(3, List.filled(8192, "0").join(",")).join("\n"))
  expect tab.has_text(css(".alert"), "but it looks like data")
}

// The table's `day` is either a forecast's time, or a column that repeats but won't be new.
fn split_with_days(text: Str, is_forecast: Bool, answers: [Str]) -> BrowserTab {
  tab = open_file(text)
  if is_forecast {
    click_all(tab, ["To forecast", "Continue"])
    finish_interview(tab, answers)
  } else {
    tab.click("To judge new cases")
    finish_interview(tab, answers.list() + ["None of these"])
  }

  tab
}

test "the longest table gets ten folds that keep its patients apart" {
  set_time_limit(120s)
  is_forecast = each(false, true)
  var text = "patient,day,outcome"
  for row in 0..max_rows {
    text.add("\nP{row * 7919 % 5000},{row / 100},L{row * row % 23}")
  }

  tab = split_with_days(text, is_forecast, ["Yes, a new one"])
  tab.type("Folds to tune with", "10 folds")
  expect tab.count(css(".strip")) == 10 and tab.count(css(".folds .caution")) == 0

  var role_of = Map<(Int, Text), Text>(), turns = 0
  var last_fitted = [0; 10], first_validated = [500; 10]
  rows = download(tab)
  for cells in rows[1..] {
    day = cells[1].to_int() else panic("a day is a number")
    for fold, role in cells[3..13] {
      expect role.is_empty() == (cells[13] != "train")
      if role is "" | "unused" { continue }
      expect role_of.get_or_insert((fold, cells[0]), role) == role
      if role == "fit" {
        last_fitted[fold] = max(last_fitted[fold], day)
      } else {
        first_validated[fold] = min(first_validated[fold], day)
        turns += 1
      }
    }
  }

  if not is_forecast {
    expect turns == 40_000
    return
  }

  // A lead is longer than the gap if the patients who open a period have had their turn already.
  expect List.filled_by(10, fold => first_validated[fold] - last_fitted[fold]).min() == 7
}

test "the longest table tests a named site, whose patients have also been to others" {
  set_time_limit(120s)
  is_forecast = each(false, true)

  // One patient in ten goes to S0, and to another site every third day.
  var text = "patient,site,day,outcome"
  for row in 0..max_rows {
    (patient, day) = (row * 7919 % 5000, row / 100)
    text.add(
      "\nP{patient},S{(patient + if day % 3 == 0 and patient % 10 == 0 { 1 } else { 0 }) % 10},{day},{row % 3}"
    )
  }

  tab = split_with_days(text, is_forecast, ["Yes, a new one", "No, the same ones"])
  name(tab, "s0")
  expect tab.texts(css(".verdict h2")) == ["A balanced split is possible"]

  sides = download(tab).filter(row => row[1] == "S0").map(row => row[4])
  tested = sides.count(side => side == "test")
  expect not sides.has("train") and (tested == sides.size) != is_forecast
  expect tab.has_text(css(".named"), "{tested.with_commas()} rows of “S0” are tested")
}

test "the longest table keeps a named date and her answers through an edit that moves every row" {
  set_time_limit(120s)

  // Each row has one twin, one in ten has no patient, and there are 1,000 labels.
  rows = List.filled_by(max_rows - 1, row => {
    (pair, day) = (row / 2, row / 350)
    patient: Text = if pair % 10 == 0 { "" } else { "P{pair / 3}" }
    "{day / 12 + 1}/{day % 12 + 1}/2026 {pair % 24}:{(pair % 59).zero_pad(2)},{patient},L{pair % 1000}"
  })

  tab = open_file("seen,patient,label\n{rows.join("\n")}")
  tab.click("To forecast")
  tab.type("03/04/2026 means", "March 4")
  click_all(tab, ["Continue", "Continue", "Yes, a new one", "Keep them, unlinked"])
  click_all(tab, ["Look for twins", "Keep them together", "Split the rows"])
  name(tab, "2 Nov 2026", column: "seen")

  tab.click("Change table")
  drop_file(tab, "edited.csv", "seen,patient,label\n13/1/2026,P1,L1\n{rows.reversed().join("\n")}")
  tab.type("03/04/2026 means", "March 4")
  tab.click("Continue")
  expect choice(tab).ends_with("350 rows of “11/2/2026” are tested, and none is trained on.")
  expect verdict(tab)[1].contains("The rarest of the 1,000 labels")
}
