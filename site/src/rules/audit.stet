// Counts the leaks in a split from the table itself, and makes a random split to compare it with.
import random
import ./advice { Advice }
import ./answers { Answers }
import ./column { Column }
import ./dataset { Dataset }
import ./facts { Forecast }
import ./interview { suspects }
import ./pairs { Pair, linking_pairs }
import ./split { Fate, times_of }

// What she'd get by shuffling the usable rows and ignoring every link.
pub fn random_fates(advice: Advice) -> List<Fate> {
  var fates = copy advice.split.fates, usable = advice.split.facts.usable_rows()
  var rng = random.new(advice.goal.draw)
  rng.shuffle(edit usable)
  test_count = max(1, (usable.size * advice.goal.share + 50) / 100)
  for at, row in usable {
    fates[row] = if at < test_count { :test } else { :train }
  }

  fates
}

// How many test rows have a code that some training row has too.
pub fn overlap(fates: [Fate], codes: [Size?]) -> Int {
  var trained = Set<Size>(), count = 0
  for row, code in codes {
    if fates[row] is :train and code is some(known) { trained.add(known) }
  }

  for row, code in codes {
    if fates[row] is :test and code is some(known) and trained.has(known) { count += 1 }
  }

  count
}

// How many test rows have a value in one of these columns that some training row has in any of
// them.
fn overlap_across(fates: [Fate], columns: [Column]) -> Int {
  var keys = Set<Text>(), spellings = Set<Text>(), leaked = Set<Size>()
  for column in columns {
    for row, fate in fates {
      if fate is not :train { continue }
      if column.keys[row] is some(key) { keys.add(key) }
      if column.spellings[row] is some(spelling) { spellings.add(spelling) }
    }
  }

  for column in columns {
    for row, fate in fates {
      (:test, some(key), some(spelling)) =
        (fate, column.keys[row], column.spellings[row]) else continue
      if keys.has(key) or spellings.has(spelling) { leaked.add(row) }
    }
  }

  leaked.size
}

// How many test rows don't come a whole gap after the last training row.
pub fn too_early(fates: [Fate], forecast: Forecast) -> Int {
  last_trained = times_of(:train, fates, forecast).max() else return 0
  times_of(:test, fates, forecast).count(time => not forecast.is_gap_before(last_trained, time))
}

pub type Subject = time | column(Size) | pair(Pair) | twins

// A way in which a test row can resemble training. It's only a leak if real use won't be so kind.
pub data Check { subject: Subject, is_leak: Bool }

pub fn checks(dataset: Dataset, answers: Answers) -> List<Check> {
  var found = List<Check>()
  if answers.forecast_timing() is not none { found.push(Check { subject: :time, is_leak: true }) }
  for column in Set.of(answers.linking_columns(dataset) + suspects(dataset, answers)) {
    found.push(Check { subject: :column(column), is_leak: answers.links_by(column) })
  }

  for pair in linking_pairs(dataset, answers) {
    found.push(Check { subject: :pair(pair), is_leak: true })
  }

  if dataset.twin_count() > 0 {
    found.push(Check { subject: :twins, is_leak: answers.links_twins_in(dataset) == true })
  }

  found.sorted_by(it => not it.is_leak)
}

// How many of the test rows in `fates` a check finds.
pub fn Check.count(self, fates: [Fate], dataset: Dataset, advice: Advice) -> Int {
  match @subject {
    :time => too_early(fates, advice.split.facts.forecast else panic("only a forecast checks time"))
    :column(column) => overlap(fates, dataset.columns[column].codes)
    :pair(pair) =>
      overlap_across(fates, [dataset.columns[pair.first], dataset.columns[pair.second]])
    :twins => overlap(fates, dataset.twin_codes)
  }
}

expect overlap([:train, :test, :test, :test, :train], [1, 1, 1, 2, 3]) == 2
expect overlap([:train, :test, :dropped(:in_gap), :test], [none, none, 1, 1]) == 0
expect too_early([:train, :test, :test, :test], Forecast { times: [5, 4, 7, 8], gap: 3 }) == 2
expect too_early([:train, :test, :test], Forecast { times: [5, 5, 6], gap: 0 }) == 1

test "a test row counts once if either of its values was trained on, in either column" {
  first = Column("a", ["x", "Y", "p", "x", "q", "", "q"])
  second = Column("b", ["y", "r", "x", "y", "r", "", "s"])
  expect overlap_across(
    [:train, :test, :test, :test, :test, :test, :dropped(:in_gap)],
    [first, second],
  ) == 3
}
