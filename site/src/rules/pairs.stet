// Two columns that may name the same things, as a sender and a receiver do.
import ./answers { Answers }
import ./column { Column }
import ./dataset { Dataset }

// `first` is the one on the left.
pub data Pair { first: Size, second: Size }

// Whether row `a` has the value in one column that row `b` has in another. The spelling counts
// too, since each column makes its own guess at whether a cell is a date, and at which day it is.
pub fn is_same_value(column: Column, a: Int, other: Column, b: Int) -> Bool {
  column.keys[a] is not none
    and (column.keys[a] == other.keys[b] or column.spellings[a] == other.spellings[b])
}

// A cell that isn't blank is the same value as an identical one, whichever columns they're in.
pub proof fn identical_cells_match(column: Column, a: Size, other: Column, b: Size) {
  require a < column.cells.size and b < other.cells.size
  require column.cells[a] == other.cells[b] and column.codes[a] is not none
  claim is_same_value(column, a, other, b)
}

spec fn share_a_value(column: Column, other: Column) -> Bool {
  any a in 0..column.cells.size {
    any b in 0..other.cells.size { is_same_value(column, a, other, b) }
  }
}

// Whether both columns will be new, or may be, and share a value that isn't blank.
pub spec fn is_in_question(pair: Pair, dataset: Dataset, answers: Answers) -> Bool {
  pair.first < pair.second < dataset.columns.size
    and answers.links_by(pair.first)
    and answers.links_by(pair.second)
    and share_a_value(dataset.columns[pair.first], dataset.columns[pair.second])
}
