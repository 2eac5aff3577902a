import random
import ./advice { advise }
import ./answers { Answers, Timing, gap_of }
import ./balance { Share }
import ./edits { carry_over }
import ./times { DayOrder }
import ./verdict_findings { verdict_note }

test "a value is found however it's spelled, and is shown as the table has it" {
  dataset = Dataset.read("site,ward\nSt Mary,007\nNA,8\nst  mary,7.0\n,7.00")
  site = Named.find(dataset, Answers {}, 0, " ST\u{a0}MARY ")
  expect site?.rows(dataset, Answers {}) == [true, false, true, false]
  expect site?.phrase(dataset) == "“St Mary” in `site`"
  expect Named.find(dataset, Answers {}, 1, "7")?.rows(dataset, Answers {})
    == [true, false, true, false]
  expect Named.find(dataset, Answers {}, 0, each("", " ", "NA", "?", "St", "8")) is none
}

test "a date stands for its whole day, and is read in its column's order" {
  dataset = Dataset.read("seen,y\n3/5/2026 09:00,a\n3/5/2026 14:00,b\n5/3/2026,a\n3/20/2026,b")
  named = Named.find(
    dataset,
    Answers {},
    0,
    each("2026-03-05", "03/05/2026", "5 Mar 2026", "3/5/2026 14:00"),
  )
  expect named?.rows(dataset, Answers {}) == [true, true, false, false]
  expect named?.label(dataset) == "“3/5/2026”"
  expect Named.find(dataset, Answers {}, 0, "2026-03-06") is none
}

type Style = slashed | padded | dotted | standard | worded
type Clock = absent | spaced | after_comma | zoned
type Turn = Int where 1 <= it <= 3
data Seen { month: Turn, day: Turn, clock: Clock }
type Sightings = List<Seen> where 2 <= it.size <= 10

fn day_in(style: Style, order: DayOrder, seen: Seen) -> Text {
  (a, b) = if order is :day_first { (seen.day, seen.month) } else { (seen.month, seen.day) }
  match style {
    :slashed => "{a}/{b}/2026"
    :padded => "0{a}/0{b}/26"
    :dotted => "0{a}.0{b}.2026"
    :standard => "2026-0{seen.month}-0{seen.day}"
    :worded => "{seen.day} {["Jan", "Feb", "Mar"][seen.month - 1]} 2026"
  }
}

table clock_text(clock: Clock) -> Str {
  :absent      => ""
  :spaced      => " 09:30"
  :after_comma => ", 1:15 PM"
  :zoned       => "T23:00:00-05:00"
}

fn dated(cells: [Text]) -> Dataset {
  Dataset.read("y,seen\n{cells.map(cell => "a,\"{cell}\"").join("\n")}")
}

fn forecast_in(order: DayOrder) -> Answers {
  Answers {
    purpose: :forecast,
    timing: Timing { column: 1, dating: Dating { order }, gap: 0, unit: :days },
  }
}

// Whether just these rows are named, under these words, and none of them is trained on.
fn names_just(rows: [Bool], written: Str, dataset: Dataset, answers: Answers) -> Bool {
  split = advise(dataset, answers, 20).split
  split.facts.named == rows
    and answers.named?.label(dataset) == "“{written}”"
    and List
      .filled_by(rows.size, row => (rows[row], split.fates[row]))
      .all(it => it != (true, :train))
}

test "however she types a day, it names that day's rows by her order, and then stays with them" (
  sightings: Sightings,
  styles: (Style, Style),
  orders: (DayOrder, DayOrder),
) {
  ((style, typed_style), (order, later_order)) = (styles, orders)
  cells = sightings.map(seen => "{day_in(style, order, seen)}{clock_text(seen.clock)}")
  (dataset, wanted) = (dated(cells), sightings[sightings.size - 1])
  rows = sightings.map(seen => seen.month == wanted.month and seen.day == wanted.day)
  written = day_in(style, order, wanted)
  named = Named.find(dataset, forecast_in(order), 1, day_in(typed_style, order, wanted))
  answers = Answers { ..forecast_in(order), named }
  expect names_just(rows, written, dataset, answers)
  expect names_just(rows, written, dataset, Answers { ..forecast_in(later_order), named })
  expect names_just(rows, written, dataset, Answers { ..answers, purpose: :new_cases })

  // The new first row settles the page's guess at the order.
  telling: Text = if later_order is :day_first { "25/12/2026" } else { "12/25/2026" }
  longer = dated([telling] + cells)
  kept = carry_over(answers, dataset, longer)
  expect names_just([false] + rows, written, longer, kept)

  // Once its rows are gone, it doesn't move to those with the day and month the other way round.
  others = cells.filter(cell => not cell.starts_with(written))
  expect carry_over(answers, dataset, dated([telling, telling] + others)).named is none
}

test "a date follows a table that's rewritten, unless its new cell could be another day" {
  (was, now, found) = each(
    ("03/04/2026", "3/4/2026 10:00", some("3/4/2026")),
    ("03/04/2026", "2026-03-04", some("2026-03-04")),
    ("2026-03-25", "25/03/2026", some("25/03/2026")),
    ("03/04/2026", "2026-04-03", none),
    ("2026-03-04", "04/03/2026", none),
  )
  (before, after) = (dated(["1 Jan 2026", was]), dated([now, "1 Jan 2026"]))
  named = Named.find(before, forecast_in(:month_first), 1, was)
  kept = carry_over(Answers { ..forecast_in(:month_first), named }, before, after)
  expect kept.named?.written(after) == found
}

test "a time of day is left out of the suggestions, and isn't searched" {
  dataset = dated(["5 Oct 2026, 09:00", "2026-10-05T11:00", "2026-10-09T11:00"])
  expect suggestions(dataset, Answers {}, 1, "2026") == ["5 Oct 2026", "2026-10-09"]
  expect suggestions(dataset, Answers {}, 1, "09") == ["2026-10-09"]
}

type Few = Int where 0 <= it <= 3
type Day = Int where 0 <= it <= 6
data Visit { patient: Few, is_named: Bool, day: Day, has_label: Bool }

// Whether any choice of patients and of a first day to test has rows on both sides. With `is_kept`,
// it has to test some named row, and every one from that day on, and may train on none.
fn could_split(visits: [Visit], gap: Few?, is_kept: Bool) -> Bool {
  usable = visits.filter(visit => visit.has_label)
  for choice in 0..16 {
    for start in 0..=6 {
      late = usable.filter(it => gap is none or it.day >= start)
      early = usable.filter(it => gap is none or start - it.day >= max(1, gap else 0))
      tested = late.filter(it => (choice >> it.patient) & 1 == 1)
      trained =
        early.filter(it => (choice >> it.patient) & 1 == 0 and not (is_kept and it.is_named))
      keeps = 0 < tested.count(it => it.is_named) == late.count(it => it.is_named)
      if not tested.is_empty() and not trained.is_empty() and (keeps or not is_kept) { return true }
    }
  }

  false
}

test "a named value is tested whenever it can be, and is only blamed when it's at fault" (
  seed: Int,
  share: Share,
) {
  set_time_limit(120s)
  gap: Few? = each(none, 0, 2)
  var rng = random.new(seed)
  visits = List.filled_by(each(3, 6, 16), row => Visit {
    patient: rng.below(4),
    is_named: row == 0 or rng.chance(0.2),
    day: rng.below(7),
    has_label: rng.chance(0.85),
  })

  var text = "patient,site,day,label"
  for row, it in visits {
    site = if not it.is_named { "A" } else if row % 2 == 0 { "Z" } else { " z" }
    text.add("\nP{it.patient},{site},{it.day},{if it.has_label { "ill" } else { "" }}")
  }

  dataset = Dataset.read(text)
  var answers = Answers {
    purpose: :new_cases,
    outcome: :column(3),
    named: Named.find(dataset, Answers {}, 1, "z"),
  }

  answers.novelty[0] = :new
  if gap is some(days) and gap_of(days, :steps) is some(length) {
    answers.purpose = :forecast
    answers.timing = Timing { column: 2, dating: none, gap: length, unit: :steps }
  }

  advice = advise(dataset, answers, share)
  title = verdict_note(dataset, answers, advice).title
  expect (advice.verdict is not :no_split(_)) == could_split(visits, gap, true)
  expect (title == "This table can’t be split without a leak")
    == not could_split(visits, gap, false)
  expect title.contains("with “Z” in the test")
    == (advice.verdict is not :balanced and could_split(visits, gap, false))
  if advice.verdict is :no_split(_) { return }

  fates = List.filled_by(visits.size, row => (visits[row], advice.split.fates[row]))
  expect fates.any(((visit, fate)) => visit.is_named and fate is :test)
  for (visit, fate) in fates {
    kin = fates.filter(it => it.0.patient == visit.patient).map(it => it.1)
    if visit.is_named {
      expect fate is not :train | :dropped(:late_in_training_group)
    }

    if fate is :dropped(:early_in_test_group) { expect kin.has(:test) }
    if fate is :dropped(:late_in_training_group) { expect kin.has(:train) }
  }
}
