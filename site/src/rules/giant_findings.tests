import ./advice { advise }
import ./answers { Timing, gap_of }
import ./times { Dating }

type Few = Int where 0 <= it <= 3
type Trouble = fine | ragged | no_outcome | no_device | no_day
data Visit { site: Few, device: Few, day: Few, trouble: Trouble }
type Visits = List<Visit> where 2 <= it.size <= 12

fn table_of(visits: [Visit]) -> Text {
  var text = "site,device,day,label"
  for visit in visits {
    device: Text = if visit.trouble is :no_device { "" } else { "D{visit.device}" }
    day: Text = if visit.trouble is :no_day { "soon" } else { "2026-03-0{visit.day + 1}" }
    label = match visit.trouble {
      :ragged => "ill,extra"
      :no_outcome => ""
      else => "ill"
    }

    text.add("\nS{visit.site},{device},{day},{label}")
  }

  text
}

fn shares_site(a: Visit, b: Visit) -> Bool { a.site == b.site }

fn shares_device(a: Visit, b: Visit) -> Bool {
  a.device == b.device and a.trouble is not :no_device and b.trouble is not :no_device
}

// How many usable rows each group has, if it has any. Every row passes links on, usable or not.
fn usable_sizes(
  visits: [Visit],
  is_usable: [Bool],
  are_linked: fn(Visit, Visit) -> Bool,
) -> List<Int> {
  var labels = List.filled_by(visits.size, row => row), sizes = Map<Int, Int>()
  for _ in visits {
    for a, visit in visits {
      for b, other in visits {
        if are_linked(visit, other) { labels[a] = min(labels[a], labels[b]) }
      }
    }
  }

  for row, label in labels {
    if is_usable[row] { sizes.get_or_insert(label, 0) += 1 }
  }

  sizes.values()
}

test "the warning and its ways out count the usable rows, however the others are dropped" (
  visits: Visits,
  drops_blanks: Bool,
  gap: Few?,
) {
  var answers = Answers { purpose: :new_cases, outcome: :column(3) }
  for column in [0, 1] { answers.novelty[column] = :new }
  if gap is some(days) and gap_of(days, :days) is some(length) {
    answers.purpose = :forecast
    answers.timing = Timing {
      column: 2,
      dating: Dating { order: :day_first },
      gap: length,
      unit: :days,
    }
  }

  is_usable = visits.map(visit => match visit.trouble {
    :fine => true
    :ragged | :no_outcome => false
    :no_device => not drops_blanks
    :no_day => gap is none
  })

  total = is_usable.count(it => it)
  sizes = usable_sizes(visits, is_usable, (a, b) => shares_site(a, b) or shares_device(a, b))
  largest = sizes.max() else 0
  dataset = Dataset.read(table_of(visits))
  answers.answer_blanks(if drops_blanks { :drop } else { :unrelated }, dataset)
  warning = giant_warning(dataset, answers, advise(dataset, answers, 20).split)
  expect (warning is not none) == (total >= 2 and 5 * largest >= 4 * total)

  giant = warning else return
  expect giant.note.text.starts_with(
    "{largest} rows, or {percent(largest, total)} of the usable rows,"
  )
  outside = if total - largest == 1 {
    "1 usable row is"
  } else {
    "{total - largest} usable rows are"
  }

  expect giant.note.text.ends_with(". They can’t be parted, and {outside} outside that group.")

  var expected = List<Text>()
  without_site = usable_sizes(visits, is_usable, shares_device)
  without_device = usable_sizes(visits, is_usable, shares_site)
  for (link, parts) in [("site", without_site), ("device", without_device)] {
    most = parts.max() else 0
    if 5 * most >= 4 * total { continue }
    expected.push(
      "Without linking by `{link}`, the usable rows would form {parts.size} groups, the largest with {percent(most, total)} of them."
    )
  }

  expect giant.ways_out.map(way => describe_way_out(way, dataset)).sorted() == expected.sorted()
}
