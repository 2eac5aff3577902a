// The blanks and the twins that she was asked about, since her answers only speak for those.
import ./dataset { Dataset }

pub type Asked {
  // For each column that the question named, whether each row was blank there.
  blanks: Map<Size, List<Bool>> = Map(),
  // Each row's twin code at the time, or none if the row has come since.
  twin_codes: List<Size?> = [],
}

pub fn Asked.new() -> Asked { Asked {} }

pub fn Asked.note_blanks(edit self, columns: [Size], dataset: Dataset) {
  @blanks = Map.of(columns, at => (at, dataset.columns[at].codes.map(code => code is none)))
}

pub fn Asked.note_twins(edit self, dataset: Dataset) { @twin_codes = dataset.twin_codes }

pub fn Asked.has_blank(self, column: Size, row: Size) -> Bool {
  @blanks.get(column)?.get(row) == true
}

pub fn Asked.has_twins(self, a: Size, b: Size) -> Bool {
  @twin_codes.get(a) is some(some(code)) and @twin_codes.get(b) == some(some(code))
}

pub fn Asked.has_all_blanks(self, column: Size, codes: [Size?]) -> Bool {
  claim result == every row, code in codes { code is not none or @has_blank(column, row) }

  for row, code in codes {
    if code is none and not @has_blank(column, row) { return false }
  }

  true
}

// Whether each two rows that are twins now were twins when she was asked.
pub spec fn Asked.knows_twins(self, codes: [Size?]) -> Bool {
  every a, code in codes {
    every b, other in codes {
      if a != b and code is not none and code == other { @has_twins(a, b) }
    }
  }
}

pub fn Asked.has_all_twins(self, codes: [Size?]) -> Bool {
  claim result == @knows_twins(codes)

  var first_rows = Map<Size, Size>()
  for row, maybe_code in codes {
    invariant every code, first in first_rows { first < row and codes[first] == code }
    invariant every done in 0..row {
      if codes[done] is some(code) {
        first_rows.get(code) is some(first) and (first == done or @has_twins(first, done))
      }
    }

    code = maybe_code else continue
    first = first_rows.get_or_insert(code, row)
    if first != row and not @has_twins(first, row) { return false }
  }

  true
}

// The same blanks and twins, wherever their rows are in a changed table with the same columns.
pub fn Asked.carried_over(self, before: Dataset, after: Dataset) -> Asked {
  if self == Asked {} { return self }
  origins = find_origins(before, after)
  var blanks = Map<Size, List<Bool>>()
  for column, _ in @blanks {
    blanks[column] = origins.map(origin => origin is some(row) and @has_blank(column, row))
  }

  Asked { blanks, twin_codes: origins.map(origin => try @twin_codes.get(try origin)) }
}

// The row that each row was before an edit, unless it's new. It's known by its cells, or else by
// being in the same place with just one of them corrected. No two rows have the same origin.
fn find_origins(before: Dataset, after: Dataset) -> List<Size?> {
  changes = List.filled_by(min(before.row_count(), after.row_count()), row => {
    cells_changed(Size(row), before, after)
  })

  var unclaimed = Map<List<Text?>, List<Size>>()
  for row in reverse 0..before.row_count() {
    if changes.get(row) != 0 {
      unclaimed.get_or_insert(spellings_of(row, before), []).push(row)
    }
  }

  var origins = List<Size?>.filled(after.row_count(), none)
  for row in 0..after.row_count() {
    if changes.get(row) == 0 {
      origins[row] = row
    } else if edit unclaimed.get(spellings_of(row, after)) is some(rows) {
      origins[row] = rows.pop()
    }
  }

  claimed = Set.of(origins)
  for row, count in changes {
    if count == 1 and origins[row] is none and not claimed.has(row) { origins[row] = row }
  }

  origins
}

fn cells_changed(row: Size, before: Dataset, after: Dataset) -> Int {
  var count = 0
  for at, column in before.columns {
    if column.spellings[row] != after.columns[at].spellings[row] { count += 1 }
  }

  count
}

fn spellings_of(row: Size, dataset: Dataset) -> List<Text?> {
  dataset.columns.map(column => column.spellings[row])
}

test "a row is followed as it moves, is respelled or has one cell corrected" {
  (rows, origins): (Str, List<Size?>) = each(
    ("c,3 a,1 b,2", [2, 0, 1]),
    ("b,2 b,2 b,2", [none, 1, none]),
    (" A,1.0 b,9 d,4", [0, 1, none]),
    ("a,1 c,2 b,2", [0, none, 1]),
    ("z,9 a,1 b,9 c,3", [none, 0, none, 2]),
  )
  after = Dataset.read("x,y\n{rows.words().list().join("\n")}")
  expect find_origins(Dataset.read("x,y\na,1\nb,2\nc,3"), after) == origins
}
