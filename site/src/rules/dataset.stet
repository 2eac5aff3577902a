// Reads pasted text into columns, and finds the rows that are copies of each other.
import csv
import ./coding { are_small, encode, has_repeat, tally }
import ./column { Column, time_of_day_key }

pub const max_rows = 50_000

// With fewer columns than this to compare, rows often match by chance, so the guess sets none
// aside.
const least_twin_columns = 3

// Spare empty cells only count as padding if this many of the rows have the same number of them.
const least_percent_padded = 80

pub type Problem =
  | empty
  | one_column
  | too_few_rows
  | too_many_rows
  | unreadable(line: Size, message: Text)

pub fn Problem.message(self) -> Text {
  match self {
    :empty => "Paste a table first, or try one of the examples."
    :one_column =>
      "That has only one column. Separate the cells with commas, tabs, semicolons or bars."
    :too_few_rows => "A split needs a row of column names and at least two rows under it."
    :too_many_rows =>
      "That has more than {max_rows.with_commas()} rows, which is this page’s limit."
    :unreadable(line, message) => "Line {line} can’t be read: {message}."
  }
}

pub type Dataset {
  pub readonly columns: List<Column>,
  // Whether each row has too few or too many cells, so that they may be under the wrong names.
  pub readonly is_ragged: List<Bool>,
  // The rows that look like several, which a pair of stray quotes may have made into one.
  pub readonly run_together: List<Size>,
  // The columns that look as if they only name or number the rows.
  identifiers: List<Size>,
  // The columns that aren't compared in looking for twins. They're a guess until she has chosen.
  pub readonly set_aside: List<Size>,
  // Rows with the same code match in every column.
  copy_codes: List<Size?>,
  // Rows with the same code match in every column but those that are set aside.
  pub readonly twin_codes: List<Size?>,
}
  claim @copy_codes.size == @is_ragged.size and @twin_codes.size == @is_ragged.size
  claim are_small(@copy_codes) and are_small(@twin_codes)
  claim every column in @columns { column.cells.size == @is_ragged.size }

pub fn Dataset.row_count(self) -> Size { @is_ragged.size }

pub fn Dataset.names(self) -> List<Text> { @columns.map(column => column.name) }

pub fn Dataset.row(self, row: Size) -> List<Text> { @columns.map(column => column.cells[row]) }

// The position of each column that's wanted.
pub fn Dataset.columns_where(self, is_wanted: fn(Size, Column) -> Bool) -> List<Size> {
  var found = List<Size>()
  for at, column in @columns {
    if is_wanted(at, column) { found.push(at) }
  }

  found
}

// How many rows have a twin.
pub fn Dataset.twin_count(self) -> Int {
  claim (result > 0) == has_repeat(@twin_codes)

  tally(@twin_codes).sum(value => if value.row_count > 1 { value.row_count } else { 0 })
}

// Looks for twins again, with just these columns set aside.
pub fn Dataset.set_columns_aside(edit self, columns: [Size]) {
  if @set_aside == columns { return }
  @twin_codes = find_twins(@columns, columns, @copy_codes)
  @set_aside = columns
}

// A narrow table's identifiers aren't set aside at first, so it's no correction if she leaves them.
pub fn Dataset.only_names_rows(self, column: Size) -> Bool {
  @set_aside.has(column) or (@identifiers.has(column) and is_narrow(@columns, @identifiers))
}

// Whether a column of numbers or dates has one for its name, as if the names had been left off.
pub fn Dataset.may_lack_header(self) -> Bool {
  @columns.any(
    column => column.kind is not :words and Column("", [column.name]).kind == column.kind
  )
}

pub fn Dataset.read(text: Str) -> Dataset fails Problem {
  if text.is_blank() { fail Problem.empty }
  separator = csv.guess_separator(text)
  var rows = read_rows(text, separator)
  if rows.is_empty() { fail Problem.empty }
  names = distinct_names(rows.remove(0))
  if names.size < 2 { fail Problem.one_column }
  if rows.size < 2 { fail Problem.too_few_rows }

  usual_size = usual_row_size(rows, names.size)
  is_ragged = rows.map(row => not fits(row, names.size, usual_size))
  run_together = List
    .filled_by(rows.size, row => Size(row))
    .filter(row => looks_like_several(rows[row], usual_size, separator))
  var columns = List<Column>()
  for at, name in names {
    columns.push(Column(name, rows.map(row => cell_at(row, at, names.size, separator))))
  }

  copy_codes = encode(List.filled_by(rows.size, row => twin_key(columns, Size(row))))
  identifiers = find_identifiers(columns, copy_codes)
  set_aside: List<Size> = if is_narrow(columns, identifiers) { [] } else { identifiers }
  twin_codes = find_twins(columns, set_aside, copy_codes)
  Dataset { columns, is_ragged, run_together, identifiers, set_aside, copy_codes, twin_codes }
}

fn read_rows(text: Str, separator: csv.Separator) -> List<List<Text>> fails Problem {
  leniency = csv.Leniency { quotes: :allow_stray, trim_around_quotes: true }
  repaired = csv.repair(text, separator, leniency: leniency)
  var reader = csv.reader(repaired, separator), rows = List<List<Text>>()
  loop {
    has_row = reader.next() catch error {
      fail Problem.unreadable(error.line, "{error.kind.message()}")
    }

    if not has_row { return rows }

    // Empty cells above the names would otherwise be taken for them.
    if rows.is_empty() and reader.row.all(cell => cell.is_blank()) { continue }
    if rows.size > max_rows { fail Problem.too_many_rows }
    rows.push(reader.row)
  }
}

// How many cells a row should have. That's more than `width` if the rows end in separators.
fn usual_row_size(rows: [List<Text>], width: Size) -> Size {
  var counts = Map<Size, Int>(), filled = 0
  for row in rows {
    if row.all(cell => cell.is_blank()) { continue }
    filled += 1
    if row.size > width and not has_spill(row, width) { counts.get_or_insert(row.size, 0) += 1 }
  }

  for size, count in counts {
    if 100 * count >= least_percent_padded * filled { return size }
  }

  width
}

// Whether a row's cells are under the right names. An empty cell at its end is no sign of that,
// since a stray or a missing separator may have moved it there.
fn fits(row: [Text], width: Size, usual_size: Size) -> Bool {
  if row.size == usual_size { return not has_spill(row, width) }
  row.size == width and not row[width - 1].is_blank()
}

fn has_spill(row: [Text], width: Size) -> Bool {
  row.size > width and row[width..].any(cell => not cell.is_blank())
}

// Whether a row spans lines, most of which would be whole rows but for its quotes.
fn looks_like_several(row: [Text], usual_size: Size, separator: csv.Separator) -> Bool {
  if not row.any(cell => cell.has('\n')) { return false }
  joined = row.join("{Char(separator)}")
  lines = joined.lines().filter(line => not line.is_empty())
  whole = lines.count(line => line.bytes.count(byte => byte == separator) + 1 == usual_size)
  whole >= 2 and 2 * whole > lines.size
}

// A short row is filled out with blanks. A long one keeps its extra cells in its last column.
fn cell_at(row: [Text], at: Size, width: Size, separator: csv.Separator) -> Text {
  if at == width - 1 and has_spill(row, width) { return row[at..].join("{Char(separator)}") }
  row.get(at) else ""
}

// Gives every column a name, and no two the same one.
fn distinct_names(header: [Text]) -> List<Text> {
  // Each name so far, with the last number that was given to a copy of it.
  var names = Map<Text, Int>()
  for at, cell in header {
    wanted: Text = if cell.is_blank() { "column_{at + 1}" } else { cell.trim() }
    var name = copy wanted, copies = names.get(wanted) else 1
    while names.has(name) {
      copies += 1
      name = "{wanted}_{copies}"
    }

    names[name] = 1
    names[wanted] = copies
  }

  names.keys()
}

fn find_identifiers(columns: [Column], copy_codes: [Size?]) -> List<Size> {
  distinct_rows = tally(copy_codes).map(value => value.first_row)
  List
    .filled_by(columns.size, at => Size(at))
    .filter(at => columns[at].is_identifier(distinct_rows))
}

fn is_narrow(columns: [Column], identifiers: [Size]) -> Bool {
  columns.size - identifiers.size < least_twin_columns
}

fn find_twins(columns: [Column], set_aside: [Size], copy_codes: [Size?]) -> List<Size?> {
  if set_aside.is_empty() { return copy_codes }
  var compared = List<Column>()
  for at, column in columns {
    if not set_aside.has(at) { compared.push(column) }
  }

  copies = tally(copy_codes)
  encode(List.filled_by(copy_codes.size, row => {
    if twin_key(compared, Size(row)) is some(key) { return some(key) }

    // A row that has nothing but its name is still the twin of its own copies.
    code = try copy_codes[row]
    if copies[code].row_count > 1 { "copy {code}" } else { none }
  }))
}

fn twin_key(columns: [Column], row: Size) -> Text? {
  if columns.all(column => column.codes[row] is none) { return none }

  // A row with a value of its own matches no other, so it's spared the work of a long key.
  if columns.any(column => column.codes[row] is some(code) and column.values[code].row_count == 1) {
    return "row {row}"
  }

  var key = ""
  for column in columns {
    key.add("{column.codes[row] else -1},")

    // A date's code stands for its whole day, but twins have to match in their time of day too.
    if column.kind is :dates { key.add("{time_of_day_key(column.cells[row]) else ""},") }
  }

  key
}
