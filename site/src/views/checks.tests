import test_tabs { css, role, wait }
import ../steps { click_all, sites_table, split_new, split_stations }

with test_tabs

test "the leaks of a random split are set beside this one's" {
  // A random test of 8 rows can't take the whole of a site, so all 8 have their site in training.
  tab = split_new(sites_table(List.filled(4, (5, 5))))
  expect tab.texts(css(".leaks td"))
    == ["Test rows that share their site with a training row", "100%", "0%"]
  expect tab.attribute(css(".leaks td:nth-child(2) .meter"), "data-tip") == "8 of 8"
  expect tab.attribute(css(".leaks td:nth-child(3) .meter"), "data-tip") == "0 of 10"
}

test "the keyboard can find the count behind a percentage" {
  tab = split_new(sites_table(List.filled(4, (5, 5))))
  tab.focus(role(:tab, "Evidence"))
  var tips = List<Text>()
  for _ in 0..12 {
    tab.press("tab")
    wait(1s)
    tips.append(tab.texts(role(:tooltip)))
  }

  expect tips.has("8 of 8") and tips.has("0 of 10")
}

test "a column that will be familiar is counted, but not as a leak" {
  tab = split_new(sites_table(List.filled(4, (5, 5))), answers: ["No, the same ones"])
  expect tab.texts(css(".leaks td"))
    == ["Test rows that share their site with a training row (as in real use)", "100%", "100%"]
  expect tab.count(css(".tone-leak")) == 0
}

test "the balance is given for each outcome, and one that's lopsided is marked" {
  tab = split_new(sites_table([(30, 10), (9, 0)]))
  expect tab.texts(css(".balance td")) == [
    "well", "30", "9", "23%",
    "ill unbalanced", "10", "0", "0%",
    "All rows kept", "40", "9", "18%",
  ]
}

test "a copycat is flattered by a random split of near twins" {
  // One site is all well and the other all ill, and their sizes are far apart.
  var text = "site,size,label"
  for row in 0..60 {
    text.add(if row < 40 { "\nS1,{row}.5,well" } else { "\nS2,{500 + row}.5,ill" })
  }

  tab = split_new(text)
  expect tab.texts(css(".copycat dd")) == ["100%", "0%", "0%"]
  expect tab.has_text(css(".copycat small"), "from 12 rows of one test and 20 rows of the other")
}

test "a bar is as long as its figure" {
  tab = split_new(sites_table([(30, 10), (10, 0)]))
  expect tab.attribute(css(".balance tbody tr:first-child .fill"), "style")?.contains("25%") == true
}

test "a forecast is checked for test rows that come too soon" {
  cells = split_stations().texts(css(".leaks td"))
  expect cells[0] == "Test rows that don’t follow all training by the gap"
  expect cells[1] == "100%" and cells[2] == "0%"
}

test "twins are kept together or not, as she says, and the check counts them" {
  // Every row has nine twins, so any test that's drawn row by row has twins in training.
  text = "size,label\n" + List.filled_by(50, row => "{row % 5}.5,well").join("\n")
  tab = split_new(text, answers: ["None of these"], twins: "Keep them together")
  expect tab.texts(css(".leaks td")) == ["Test rows that have a twin in training", "100%", "0%"]
  click_all(tab, ["Change Twins", "It’s a coincidence"])
  expect tab.texts(css(".leaks td"))[1..] == ["100%", "100%"]
}
