// Carries her answers through a change of table.
import ./answers { Answers }
import ./dataset { Dataset }
import ./guesses { time_columns }

// The answers that still apply after she has changed the table. If its columns are others, only the
// value that she named can.
pub fn carry_over(answers: Answers, before: Dataset, after: Dataset) -> Answers {
  named = answers.named?.carried_over(before, answers, after)
  if before.names() != after.names() { return Answers { named } }
  var kept = copy answers
  kept.named = named
  kept.novelty.retain((at, _) => after.columns[at].repeats())
  if answers.blanks is not none or answers.twins is not none {
    origins = find_origins(before, after)
    kept.blanks = answers.blanks?.moved(origins)
    kept.twins = answers.twins?.moved(origins)
  }

  // New times may be written another way, so she has to see how they're read.
  if answers.timing is some(timing)
      and before.columns[timing.column].cells != after.columns[timing.column].cells {
    kept.timing = none
  }

  if time_columns(after).is_empty() and answers.purpose == :forecast { kept.purpose = none }
  kept
}

// The row that each row was before an edit, unless it's new. It's known by its cells, or else by
// being in the same place with just one of them corrected. No two rows have the same origin.
fn find_origins(before: Dataset, after: Dataset) -> List<Size?> {
  changes = List.filled_by(min(before.row_count(), after.row_count()), row => {
    cells_changed(Size(row), before, after)
  })

  var unclaimed = Map<List<Text?>, List<Size>>()
  for row in reverse 0..before.row_count() {
    if changes.get(row) != 0 {
      unclaimed.get_or_insert(spellings_of(row, before), []).push(row)
    }
  }

  var origins = List<Size?>.filled(after.row_count(), none)
  for row in 0..after.row_count() {
    if changes.get(row) == 0 {
      origins[row] = row
    } else if edit unclaimed.get(spellings_of(row, after)) is some(rows) {
      origins[row] = rows.pop()
    }
  }

  claimed = Set.of(origins)
  for row, count in changes {
    if count == 1 and origins[row] is none and not claimed.has(row) { origins[row] = row }
  }

  origins
}

fn cells_changed(row: Size, before: Dataset, after: Dataset) -> Int {
  var count = 0
  for at, column in before.columns {
    if column.spellings[row] != after.columns[at].spellings[row] { count += 1 }
  }

  count
}

fn spellings_of(row: Size, dataset: Dataset) -> List<Text?> {
  dataset.columns.map(column => column.spellings[row])
}
