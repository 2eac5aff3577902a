// Two columns that may name the same things, as a sender and a receiver do.
import ./answers { Answers }
import ./column { Column }
import ./dataset { Dataset }

// `first` is the one on the left.
pub data Pair { first: Size, second: Size }

// Whether row `a` has the value in one column that row `b` has in another. The spelling counts
// too, since each column makes its own guess at whether a cell is a date, and at which day it is.
pub fn is_same_value(column: Column, a: Int, other: Column, b: Int) -> Bool {
  column.keys[a] is not none
    and (column.keys[a] == other.keys[b] or column.spellings[a] == other.spellings[b])
}

// A cell that isn't blank is the same value as an identical one, whichever columns they're in.
pub proof fn identical_cells_match(column: Column, a: Size, other: Column, b: Size) {
  require a < column.cells.size and b < other.cells.size
  require column.cells[a] == other.cells[b] and column.codes[a] is not none
  claim is_same_value(column, a, other, b)
}

spec fn share_a_value(column: Column, other: Column) -> Bool {
  any a in 0..column.cells.size {
    any b in 0..other.cells.size { is_same_value(column, a, other, b) }
  }
}

// Whether both columns will be new, or may be, and share a value that isn't blank.
pub spec fn is_in_question(pair: Pair, dataset: Dataset, answers: Answers) -> Bool {
  pair.first < pair.second < dataset.columns.size
    and answers.links_by(pair.first)
    and answers.links_by(pair.second)
    and share_a_value(dataset.columns[pair.first], dataset.columns[pair.second])
}

// The first row whose key is among `others`, and the first row that has it there.
fn first_match(keys: [Text?], others: [Text?]) -> (Size, Size)? {
  claim if result is some((a, b)) {
    a < keys.size and b < others.size and keys[a] is not none and keys[a] == others[b]
  } else {
    every key in keys { key is none or not others.has(key) }
  }

  known = Set.of(others)
  row = try keys.find_where(key => key is not none and known.has(key))
  (row, try others.find(keys[row]))
}

// A value that both columns have, as the earlier of two rows spells it.
pub fn shared_value(column: Column, other: Column) -> Text? {
  claim (result is not none) == share_a_value(column, other)

  var found = first_match(column.keys, other.keys)
  if found is none and has_dates(column, other) {
    found = first_match(column.spellings, other.spellings)
  }

  (a, b) = try found
  if a <= b { column.cells[a].trim() } else { other.cells[b].trim() }
}

// Only then can their keys differ from their spellings.
pub fn has_dates(column: Column, other: Column) -> Bool {
  column.kind is :dates or other.kind is :dates
}

pub fn pairs_in_question(dataset: Dataset, answers: Answers) -> List<Pair> {
  claim every pair: Pair { result.has(pair) == is_in_question(pair, dataset, answers) }

  columns = answers.linking_columns(dataset)
  var found = List<Pair>()
  for at, first in columns {
    invariant every pair: Pair {
      found.has(pair) == (columns[..at].has(pair.first) and is_in_question(pair, dataset, answers))
    }

    found.append(pairs_from(first, columns, dataset))
  }

  found
}

// Pairs `first` with each later one of `columns` that shares a value with it.
fn pairs_from(first: Size, columns: [Size], dataset: Dataset) -> List<Pair> {
  claim every pair: Pair {
    result.has(pair)
      == (pair.first == first
        and columns.has(pair.second)
        and first < pair.second
        and share_a_value(dataset.columns[first], dataset.columns[pair.second]))
  }

  columns
    .filter(
      at => first < at and shared_value(dataset.columns[first], dataset.columns[at]) is not none
    )
    .map(second => Pair { first, second })
}

// The pairs that she has said name the same things.
pub fn linking_pairs(dataset: Dataset, answers: Answers) -> List<Pair> {
  claim every pair: Pair {
    result.has(pair)
      == (is_in_question(pair, dataset, answers) and answers.name_the_same.get(pair) == true)
  }

  pairs_in_question(dataset, answers).filter(pair => answers.name_the_same.get(pair) == true)
}
