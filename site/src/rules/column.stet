// One column of the table: what kind of thing it holds, and which of its cells are the same.
import unicode
import ./amounts { read_amounts }
import ./coding { Value, encode, has_repeat, tally }
import ./sampling { sample_positions }
import ./spacing { tidy }
import ./times { Dating, DayOrder, are_months, read_stamp }

const blank_words: List<Text> = ["", "na", "n/a", "#n/a", "nan", "null", "?"]

// A column of dates or numbers may have a few cells that are neither.
const least_percent_readable = 80
const cells_to_judge_by = 500

pub type Kind = words | numbers | dates

pub type Column {
  pub readonly name: Text,
  pub readonly cells: List<Text>,
  pub readonly kind: Kind,
  // The page's guess at how to read it as a forecast's time, if it has dates or months in digits.
  pub readonly dating_as_time: Dating?,
  // Each cell's `spelling_of`.
  pub readonly spellings: List<Text?>,
  // What each cell's value is known by: its spelling, or in a column of dates, its day.
  pub readonly keys: List<Text?>,
  // Rows with the same code hold the same value. In a column of dates, that's the same day.
  pub readonly codes: List<Size?>,
  pub readonly values: List<Value>,
}
  claim @codes.size == @cells.size and @keys.size == @cells.size and @spellings.size == @cells.size
  claim every row, cell in @cells { @spellings[row] == spelling_of(cell) }
  claim if @kind is :dates { @dating_as_time is not none } else { @keys == @spellings }
  claim every row, code in @codes {
    (code is none) == (@keys[row] is none) and (code is none) == (@spellings[row] is none)
  }
  claim every a, code in @codes {
    every b, other in @codes {
      (code == other) == (@keys[a] == @keys[b])
        and if @spellings[a] == @spellings[b] { code == other }
    }
  }
  claim every code in @codes {
    if code is some(at) { at < @values.size }
  }
  claim every at, value in @values { value.row_count == @codes.count(code => code == at) }
  claim every a, cell in @cells {
    every b, other in @cells {
      if cell == other { @codes[a] == @codes[b] }
    }
  }

pub fn Column.new(take name: Text, take cells: List<Text>) -> Column {
  claim result.cells == cells

  spellings = cells.map(cell => spelling_of(cell))
  kind = kind_of(cells, spellings)
  dating_as_time = likely_dating(kind, cells)
  keys: List<Text?> = if kind is :dates and dating_as_time is some(dating) {
    spellings.map(it => day_key(try it, dating))
  } else {
    spellings
  }

  codes = encode(keys)
  Column { name, kind, dating_as_time, values: tally(codes), spellings, keys, codes, cells }
}

// The page's guess at how its dates are read. Months in digits are only dates as a forecast's time.
pub fn Column.dating(self) -> Dating? {
  if @kind is :dates { @dating_as_time } else { none }
}

// How a cell is spelled, or none if it's blank. Case and stray spaces don't count, and nor do
// the ".0" that some tools put after a whole number, or the zeros that others strip from it.
pub fn spelling_of(cell: Str) -> Text? {
  spelling = unicode.name_key(tidy(cell))
  if blank_words.has(spelling) { return none }
  whole = spelling.strip_suffix(".0") else spelling
  if not whole.is_empty() and whole.bytes.all(byte => byte.is_digit()) {
    return whole[(whole.bytes.find_where(byte => byte != '0') else whole.size - 1)..]
  }

  if whole.size < spelling.size and whole.to_int() is not none { whole } else { spelling }
}

fn day_key(spelling: Str, dating: Dating) -> Text {
  stamp = dating.read(spelling) else return spelling
  "{stamp.date}"
}

// What tells a cell from others of the same day, however its date is written.
pub fn time_of_day_key(cell: Str) -> Text? {
  spelling = try spelling_of(cell)
  for order in DayOrder.all {
    if read_stamp(spelling, order)?.since_midnight is some(time) { return "{time}" }
  }

  spelling
}

// Blanks are left out before the sample is taken, so that they have no say in it.
fn kind_of(cells: [Text], spellings: [Text?]) -> Kind {
  rows = List.filled_by(cells.size, row => Size(row)).filter(row => spellings[row] is not none)
  filled = sample_positions(rows.size, cells_to_judge_by).map(at => cells[rows[at]])
  needed = max(1, (filled.size * least_percent_readable).ceil_div(100))
  if DayOrder.all.any(order => readable_count(filled, order) >= needed) { return :dates }
  if read_amounts(filled).count(it => it is not none) >= needed { :numbers } else { :words }
}

fn readable_count(cells: [Text], order: DayOrder) -> Size {
  cells.count(cell => read_stamp(cell, order) is not none)
}

fn likely_dating(kind: Kind, cells: [Text]) -> Dating? {
  if kind is :dates { return Dating { order: likely_order(cells) } }
  if are_months(cells) { Dating { order: :day_first, has_months: true } } else { none }
}

// The order of day and month in which more of these dates make sense.
fn likely_order(cells: [Text]) -> DayOrder {
  unread = cells.filter(cell => read_stamp(cell, :day_first) is none)
  if unread.is_empty() { return :day_first }
  if readable_count(cells, :month_first) > cells.size - unread.size {
    :month_first
  } else {
    :day_first
  }
}

pub fn Column.repeats(self) -> Bool {
  claim result == has_repeat(@codes)

  @values.any(value => value.row_count > 1)
}

pub fn Column.blank_count(self) -> Size {
  claim (result > 0) == @codes.has(none)

  @codes.count(code => code is none)
}

// A value as the table first spells it.
pub fn Column.label(self, value: Value) -> Text { @cells[value.first_row].trim() }

// The first cells that aren't blank.
pub fn Column.first_cells(self, count: Size) -> List<Text> {
  var found = List<Text>()
  for row, code in @codes {
    if found.size == count { break }
    if code is not none { found.push(@cells[row].trim()) }
  }

  found
}

// The most common values first.
pub fn Column.commonest(self, count: Size) -> List<Value> {
  var values = @values.sorted_by(value => -Int(value.row_count))
  values.truncate(count)
  values
}

// Whether the column only gives each row a name or a number of its own, like a file name.
// `distinct_rows` has one row from each set that match in every column.
pub fn Column.is_identifier(self, distinct_rows: [Size]) -> Bool {
  filled = distinct_rows.filter(row => @codes[row] is not none)
  if filled.is_empty() or @values.size < filled.size { return false }
  match @kind {
    :words => 2 * filled.count(row => not tidy(@cells[row]).has(' ')) > filled.size
    :numbers => @name_has(["id", "index", "row", "no", "number"]) or @counts_up(filled)
    :dates => false
  }
}

fn Column.counts_up(self, rows: [Size]) -> Bool {
  numbers = rows.filter_map(row => tidy(@cells[row]).parse_digits(10))
  numbers.size == rows.size and (numbers.max() else 0) - (numbers.min() else 0) < numbers.size
}

// Whether the column's name has one of these words, as both `site_id` and `siteID` have "id".
pub fn Column.name_has(self, wanted: [Str]) -> Bool {
  var spaced = "", follows_lower = false
  for letter in @name.chars {
    if follows_lower and unicode.is_upper(letter) { spaced.push(' ') }
    spaced.push_char(if unicode.is_letter(letter) { unicode.lower_char(letter) } else { ' ' })
    follows_lower = unicode.is_lower(letter)
  }

  spaced.words().list().any(word => wanted.has(word))
}
