import ./answers { Novelty, Timing, gap_of }
import ./row_answers { Blanks }
import ./times { Dating }

fn answering(novelty: [(Size, Novelty)]) -> Answers {
  Answers { purpose: :new_cases, novelty: Map.of(novelty, pair => pair) }
}

// The split of a table with some blank sites, a blank outcome and a ragged row.
fn split_gappy(take answers: Answers, blanks: Blanks) -> Split {
  dataset = Dataset.read("site,y\na,1\n,0\nNA,1\nb,\nb,0\nc,1,extra")
  answers.answer_blanks(blanks, dataset)
  advise(dataset, answers, 50).split
}

test "each flawed row is dropped for its own reason" {
  fates = split_gappy(Answers { ..answering([(0, :new)]), outcome: :column(1) }, :drop).fates
  expect fates[1] == :dropped(:flawed(:blank(0))) and fates[2] == fates[1]
  expect fates[3] == :dropped(:flawed(:no_outcome)) and fates[5] == :dropped(:flawed(:ragged))
  expect fates.count(fate => fate is :dropped(_)) == 4
}

test "blanks can be kept, either apart or as one value" {
  apart = split_gappy(answering([(0, :new)]), :unrelated)
  alike = split_gappy(answering([(0, :new)]), :alike)
  expect apart.facts.groups == [0, 1, 2, 3, 3, 5] and apart.dropped_count() == 1
  expect alike.facts.groups == [0, 1, 1, 3, 3, 5] and alike.dropped_count() == 1
}

test "a familiar column links nothing, and its blanks cost no rows" {
  split = split_gappy(answering([(0, :familiar)]), :drop)
  expect split.facts.groups == [0, 1, 2, 3, 4, 5] and split.dropped_count() == 1
}

test "twins are linked only if she says so" {
  (are_linked, groups) = each((true, [0, 1, 0]), (false, [0, 1, 2]))
  dataset = Dataset.read("a,b\n1,2\n3,4\n1,2")
  var answers = Answers {}
  answers.answer_twins(are_linked, dataset)
  expect advise(dataset, answers, 30).split.facts.groups == groups.map(group => Size(group))
}

test "a table with no usable rows has no split" {
  timing = Timing { column: 0, dating: Dating { order: :day_first }, gap: 0, unit: :days }
  advice = advise(Dataset.read("a,b\nx,1\ny,2"), Answers { purpose: :forecast, timing }, 20)
  expect advice.verdict == :no_split(:no_usable_rows)
    and advice.split.count(:dropped(:no_time)) == 2
}

type Small = Int where 0 <= it <= 11
data Visit { patient: Small, device: Small?, day: Small }

// Spreads from one row to all that it's linked to, in the slowest and plainest way.
fn reached_from(start: Size, visits: [Visit], blanks: Blanks) -> List<Size> {
  var reached: List<Size> = [start]
  for _ in visits {
    for row, visit in visits {
      is_linked = reached.any(known => {
        visits[known].patient == visit.patient
          or ((visit.device is not none or blanks is :alike)
            and visits[known].device == visit.device)
      })

      if is_linked and not reached.has(row) { reached.push(row) }
    }
  }

  reached
}

test "from text to fates, the rules hold however the cells are spelled" (
  more: List<Visit>,
  gap: Small?,
  blanks: Blanks,
) {
  set_time_limit(120s)
  visits =
    [Visit { patient: 0, device: 0, day: 0 }, Visit { patient: 1, device: 1, day: 11 }] + more
  var text = "patient,device,date\n"
  for row, visit in visits {
    (letter, date) = if row % 2 == 0 {
      ("p", "{visit.day + 1} Mar 2026")
    } else {
      (" P", "2026-3-{visit.day + 1}")
    }

    text.add("{letter}{visit.patient},{visit.device.map(it => "{it}") else "NA"},{date}\n")
  }

  var answers = answering([(0, :new), (1, :unsure)])
  if gap is some(days) and gap_of(days, :days) is some(length) {
    answers.purpose = :forecast
    answers.timing = Timing {
      column: 2,
      dating: Dating { order: :day_first },
      gap: length,
      unit: :days,
    }
  }

  dataset = Dataset.read(text)
  answers.answer_blanks(blanks, dataset)
  fates = advise(dataset, answers, 30).split.fates
  expect fates.size == visits.size
  if fates.has(:train) and fates.has(:test) {
    for row, fate in fates {
      kin = reached_from(row, visits, blanks).map(other => copy fates[other])
      if fate is :dropped(:early_in_test_group) { expect kin.has(:test) }
      if fate is :dropped(:late_in_training_group) { expect kin.has(:train) }
    }
  }

  for trained, fate in fates {
    if fate is not :train { continue }
    expect reached_from(trained, visits, blanks).all(row => fates[row] is not :test)
    for tested, other in fates {
      if other is :test and gap is some(days) {
        expect visits[tested].day - visits[trained].day >= max(1, days)
      }
    }
  }
}

test "a booking isn't tested on because its end was taken for a zone" {
  dataset = Dataset.read("""
    slot,label
    2026-03-05 08:00-20:00,a
    2026-03-05 09:00-10:00,b
    2026-03-05 10:00-11:00,a
    """)
  timing = Timing { column: 0, dating: Dating { order: :day_first }, gap: 0, unit: :days }
  fates = advise(dataset, Answers { purpose: :forecast, timing }, 30).split.fates
  expect fates == List.filled(3, Fate.dropped(:no_time))
  expect dataset.columns[0].codes == [0, 0, 0]
}

test "a row that a stray comma has shifted is dropped, even if its last cell is empty" {
  dataset = Dataset.read("""
    name,patient,label,note
    Smith, J,P1,ill,
    Smith,P1,ill,again
    Lee,P2,well,
    """)
  fates = advise(dataset, answering([(1, :new)]), 30).split.fates
  expect fates[0] == :dropped(:flawed(:ragged)) and fates.count(fate => fate is :dropped(_)) == 1
}

test "a doubled or unbreakable space doesn't part a site from itself" {
  dataset = Dataset.read("site,y\nSt Mary,1\nSt  Mary,0\nSt\u{a0}Mary,1\nYork,0")
  expect advise(dataset, answering([(0, :new)]), 30).split.facts.groups == [0, 0, 0, 3]
}

test "nor does the narrow space that browsers put before PM part a day from itself" {
  dataset = Dataset.read("seen,y\n3/5/2026 1:15\u{202f}PM,1\n3/5/2026 2:15\u{202f}PM,0")
  expect advise(dataset, answering([(0, :new)]), 30).split.facts.groups == [0, 0]
}

test "ragged rows don't stop a rare outcome from being balanced" {
  // Each ragged row has left some other number in the outcome's column.
  usable = List.filled_by(100, row => "S{row / 10},{if row < 10 { 0 } else { 1 }},x")
  ragged = List.filled_by(11, row => "S9,{20 + row},1,x")
  dataset = Dataset.read("site,y,note\n{(usable + ragged).join("\n")}")
  advice = advise(dataset, Answers { ..answering([(0, :new)]), outcome: :column(1) }, 20)
  expect advice.verdict == :unbalanced(:outcome("0", 10, 1))
}

test "scores below a ceiling that most rows reach have to be on both sides" {
  rows = List.filled_by(100, row => "S{row / 14},{if row < 14 { row } else { 100 }}")
  answers = Answers { ..answering([(0, :new)]), outcome: :column(1) }
  advice = advise(Dataset.read("site,score\n{rows.join("\n")}"), answers, 20)
  expect advice.verdict == :unbalanced(:outcome("0 to 13", 14, 1))
}
