// Finding twins in a table whose names are untidy.
import test_tabs { BrowserTab, css }
import ./steps {
  answers_shown, begin, change_table, click_all, groups, question, reasons_that, sides, split_new,
}

with test_tabs

const photos = """
  photo,width,depth,mass,label
  p1.jpg,4,11,31,ill
  p2.jpg,5,12,32,well
  p3.jpg,6,13,33,ill
  p4.jpg,7,14,34,well
  p5.jpg,8,15,35,well
  p6.jpg,4,11,31,ill
  p7.jpg,5,12,32,well
  p8.jpg,6,13,33,ill
  p9.jpg,7,14,34,well
  p10.jpg,8,15,35,well
  """

const five_pairs = "1 2 3 4 5 1 2 3 4 5"

// Says that no column will be new, which leaves the question about row names open.
fn reach_names(text: Str) -> BrowserTab {
  tab = begin(text)
  click_all(tab, ["To judge new cases", "Continue"])
  if tab.is_visible("No, the same ones") { tab.click("No, the same ones") }
  tab.click("None of these")
  tab
}

// Goes on with the first ticks, which leaves the question about twins open if there is one.
fn reach_twins(text: Str) -> BrowserTab {
  tab = reach_names(text)
  tab.click("Look for twins")
  tab
}

fn ticks(tab: BrowserTab) -> List<Text> {
  tab.texts(css(".ticks code")).filter(name => tab.is_checked(name))
}

fn split_with_twins_together(tab: BrowserTab) {
  tab.click("Keep them together")
  tab.type("Test share", "40")
  click_all(tab, ["Split the rows", "Row assignments"])
}

test "a line of empty cells at the end hides no twins, whether the rows are named or numbered" {
  numbered = photos.replace("photo,", "n,").replace("\np", "\n").replace(".jpg", "")
  (text, name) = each((photos, "photo"), (numbered[..], "n"))
  tab = reach_twins("{text}\n,,,,")
  expect question(tab) == "10 rows have a twin. Are they copies?"
  split_with_twins_together(tab)
  expect groups(tab) == "{five_pairs} 6"
  expect sides(tab)[..5] == sides(tab)[5..10] and sides(tab)[10] == "dropped: no outcome"
  expect reasons_that(tab, "In looking for twins, `{name}` was set aside")
}

test "a name that's missing or has a space hides no twins" {
  tab = reach_twins(photos.replace("p10.jpg", each("", "NA", "p5 copy.jpg")))
  expect question(tab) == "10 rows have a twin. Are they copies?"
  split_with_twins_together(tab)
  expect groups(tab) == five_pairs and sides(tab)[..5] == sides(tab)[5..]
  expect tab.texts(css(".totals dd strong")) == ["6 rows", "4 rows", "0 rows"]
}

test "a row that's pasted twice joins its twins, and hides no others" {
  tab = reach_twins("{photos}\np1.jpg,4,11,31,ill")
  expect question(tab) == "11 rows have a twin. Are they copies?"
  split_with_twins_together(tab)
  expect groups(tab) == "{five_pairs} 1"
}

test "every column is compared if different rows share a name, or the table is narrow" {
  narrow = photos.lines().map(line => {
    cells = line.split(',').list()
    "{cells[0]},{cells[1]},{cells[4]}"
  })

  tab = reach_twins(each(photos.replace("p10.jpg", "p1.jpg"), narrow.join("\n")))
  expect question(tab) == "How much should be held back for the test?"
  tab.click("Split the rows")
  expect reasons_that(tab, "In looking for twins, every column was compared.")
}

test "the columns that were set aside are named even if no twins were found" {
  text = "photo,n,width,depth,label\na.jpg,1,4.5,1.5,ill\nb.jpg,2,5.5,2.5,ill"
  tab = split_new(text, answers: [])
  expect reasons_that(
    tab,
    "No column was found that could link rows. In looking for twins, `photo` and `n` were set aside",
  )
}

// The photos as they're saved after a filter, with a nameless index that has gaps.
fn filtered() -> Text {
  numbers = ["", "0", "1", "3", "4", "6", "7", "9", "10", "12", "13"]
  lines = photos.lines()
  List.filled_by(lines.size, at => "{numbers[at]},{lines[at].cut(',').1 else ""}").join("\n")
}

test "she can set aside an index with gaps, which would hide every twin" {
  tab = reach_names(filtered())
  expect question(tab) == "Which columns only name or number the rows?"
  click_all(tab, ["column_1", "Look for twins"])
  expect question(tab) == "10 rows have a twin. Are they copies?"
  split_with_twins_together(tab)
  expect groups(tab) == five_pairs and sides(tab)[..5] == sides(tab)[5..]
  expect reasons_that(tab, "In looking for twins, `column_1` was set aside")
}

test "every column is shown with a few cells, and if she ticks none, the index is compared" {
  tab = reach_names(filtered())
  expect tab.texts(css(".ticks code")) == ["column_1", "width", "depth", "mass", "label"]
  expect tab.texts(css(".ticks small"))
    == ["0 · 1 · 3", "4 · 5 · 6", "11 · 12 · 13", "31 · 32 · 33", "ill · well · ill"]
  expect ticks(tab).is_empty()
  click_all(tab, ["Look for twins", "Split the rows", "Row assignments"])
  expect groups(tab) == "1 2 3 4 5 6 7 8 9 10" and answers_shown(tab)[3..] == ["None", "20%"]
}

test "a column's blank cells aren't among those that are shown" {
  tab = reach_names("a,b,label\nNA,,ill\n1.5,,well\n1.5,,ill")
  expect tab.texts(css(".ticks small"))[..2] == ["1.5 · 1.5", "all blank"]
}

test "the guess is ticked at first, and unticking it leaves no twins" {
  tab = reach_names(photos)
  expect ticks(tab) == ["photo"]
  click_all(tab, ["photo", "Look for twins", "Split the rows"])
  expect reasons_that(tab, "In looking for twins, every column was compared.")
  tab.click("Change Row names")
  expect ticks(tab).is_empty()

  // That raises a question, which the advice has to wait for.
  click_all(tab, ["photo", "Look for twins"])
  expect question(tab) == "10 rows have a twin. Are they copies?"
    and tab.count(css(".verdict")) == 0
}

test "a name that two rows share isn't ticked at first, but can be" {
  tab = reach_names(photos.replace("p10.jpg", "p1.jpg"))
  expect ticks(tab).is_empty()
  click_all(tab, ["photo", "Look for twins"])
  expect question(tab) == "10 rows have a twin. Are they copies?"
}

test "a narrow table has no ticks at first, and hers count however few columns are left" {
  tab = reach_names("photo,width,label\na.jpg,4,ill\nb.jpg,4,ill\nc.jpg,5,ill")
  expect ticks(tab).is_empty()
  click_all(tab, ["photo", "width", "Look for twins"])
  expect question(tab) == "3 rows have a twin. Are they copies?"
}

test "she's asked about twins again if other ticks bring more, but not if she leaves them" {
  tab = reach_twins("{filtered()}\n13,8,15,35,well")
  expect question(tab) == "2 rows have a twin. Are they copies?"
  click_all(tab, ["It’s a coincidence", "Split the rows", "Change Row names", "Look for twins"])
  expect tab.count(css(".verdict")) == 1
  click_all(tab, ["Change Row names", "column_1", "Look for twins"])
  expect question(tab) == "11 rows have a twin. Are they copies?"
    and tab.count(css(".verdict")) == 0
}

test "her ticks outlast an edit of the rows" {
  tab = reach_names(filtered())
  click_all(tab, ["column_1", "Look for twins", "Keep them together", "Split the rows"])
  change_table(tab, "{filtered()}\n20,4,11,31,ill")
  click_all(tab, ["Keep them together", "Row assignments"])
  expect groups(tab) == "{five_pairs} 1"
}
