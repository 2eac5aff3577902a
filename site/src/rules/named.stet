// The value that she names for the test, such as the hospital in her protocol.
import time { Date }
import ./answers { Answers }
import ./column { Column, spelling_of }
import ./dataset { Dataset }
import ./times { Dating, without_clock }
import ./wording { name, quoted }

const most_suggested = 6

// The value is the one in this cell. So it stays with the rows that are written that way, whichever
// day they come to stand for.
pub type Named { pub readonly column: Size, pub readonly row: Size }

// Two cells have the same value if they have the same meaning.
type Meaning = day(Date) | text(Text)

// `dating` is none for a column that has no dates.
fn meaning_of(spelling: Str, dating: Dating?) -> Meaning {
  dates = dating else return :text(spelling)
  stamp = dates.read(spelling) else return :text(without_clock(spelling))
  :day(stamp.date)
}

// What a cell would mean with the day first, and with the month first.
fn meanings_of(spelling: Str, dating: Dating?) -> (Meaning, Meaning) {
  (
    meaning_of(spelling, dating.map(it => Dating { ..it, order: :day_first })),
    meaning_of(spelling, dating.map(it => Dating { ..it, order: :month_first })),
  )
}

// The first row that has this value, whichever of the day and the month comes first.
fn find_either_way(spelling: Str, column: Column, dating: Dating?) -> Size? {
  wanted = meanings_of(spelling, dating)
  first_row(column, other => meanings_of(other, dating) == wanted)
}

fn first_row(column: Column, is_wanted: fn(Str) -> Bool) -> Size? {
  column.spellings.find_where(it => it is some(spelling) and is_wanted(spelling))
}

// Whether a row has the value.
pub spec fn Named.is_in(self, row: Int, dataset: Dataset, answers: Answers) -> Bool {
  (spellings, dating) = (dataset.columns[@column].spellings, answers.dating_of(@column, dataset))
  spellings[row] is some(spelling)
    and spellings[@row] is some(own)
    and meaning_of(spelling, dating) == meaning_of(own, dating)
}

// Returns none if the value is blank, or no row has it.
pub fn Named.find(dataset: Dataset, answers: Answers, at: Size, typed: Str) -> Named? {
  spec cells = dataset.columns[at].cells
  claim if spelling_of(typed) is none { result is none }
  claim if result is some(named) {
    named.column == at and named.row < cells.size and named.is_in(named.row, dataset, answers)
  }

  // The rows that are written as she typed it are found, and outside a column of dates no others.
  claim every row, cell in cells {
    if spelling_of(typed) is not none and spelling_of(cell) == spelling_of(typed) {
      result is some(named) and named.is_in(row, dataset, answers)
    }
  }

  spec her_dating = if answers.is_time_column(at) { answers.timing?.dating } else { none }
  spec has_dates = dataset.columns[at].kind is :dates or her_dating is not none
  claim if not has_dates and result is some(named) {
    every row, cell in cells {
      named.is_in(row, dataset, answers) == (spelling_of(cell) == spelling_of(typed))
    }
  }

  // In a forecast's time column, the rows of that day are found, going by her order.
  claim if her_dating is some(hers) and day_by(hers, typed) is some(day) {
    every row, cell in cells {
      if day_by(hers, cell) == day { result is some(named) and named.is_in(row, dataset, answers) }
    }
  }

  (column, dating) = (dataset.columns[at], answers.dating_of(at, dataset))
  spelling = try spelling_of(typed)
  wanted = meaning_of(spelling, dating)
  row = find_either_way(spelling, column, dating)
    else try first_row(column, other => meaning_of(other, dating) == wanted)
  Named { column: at, row }
}

spec fn day_by(dating: Dating, text: Str) -> Date? { dating.read(try spelling_of(text))?.date }

// The same choice in a changed table, if a column of that name still has the value. The order of
// day and month may be another there, so a date only moves to cells that can be no other day.
pub fn Named.carried_over(self, before: Dataset, answers: Answers, after: Dataset) -> Named? {
  at = try after.names().find(before.columns[@column].name)
  spelling = spelling_of(@written(before)) else panic("a value isn't blank")
  (column, meant) = (after.columns[at], meaning_of(spelling, answers.dating_of(@column, before)))
  dating = column.dating()
  row = find_either_way(spelling, column, dating)
    else try first_row(column, other => can_only_mean(meant, other, dating))
  Named { column: at, row }
}

fn can_only_mean(meant: Meaning, spelling: Str, dating: Dating?) -> Bool {
  (one, other) = meanings_of(spelling, dating)
  (one == meant or other == meant) and (one == other or one is :text(_) or other is :text(_))
}

// Whether each row has the value.
pub fn Named.rows(self, dataset: Dataset, answers: Answers) -> List<Bool> {
  claim result.size == dataset.row_count()
  claim every row, has_it in result { has_it == @is_in(row, dataset, answers) }

  (spellings, dating) = (dataset.columns[@column].spellings, answers.dating_of(@column, dataset))
  wanted = meaning_of(spellings[@row] else panic("a value isn't blank"), dating)
  spellings.map(it => it is some(spelling) and meaning_of(spelling, dating) == wanted)
}

// A row's value as the table writes it, less any time of day.
fn spell(row: Size, column: Column) -> Text {
  cell = column.cells[row].trim()
  if column.kind is :dates { without_clock(cell) } else { cell }
}

// The first few values that have what she has typed so far, unless it's a whole value already. A
// date is also found by the start of its standard form.
pub fn suggestions(dataset: Dataset, answers: Answers, at: Size, typed: Str) -> List<Text> {
  (column, dating) = (dataset.columns[at], answers.dating_of(at, dataset))
  part = spelling_of(typed) else return []
  if column.spellings.has(part) { return [] }
  var found = Map<Meaning, Text>()
  for value in column.values {
    if found.size == most_suggested { break }
    spelling = column.spellings[value.first_row] else panic("a value isn't blank")
    meaning = meaning_of(spelling, dating)
    is_written =
      spelling.contains(part) and (dating is none or without_clock(spelling).contains(part))
    if is_written or (meaning is :day(date) and "{date}".starts_with(part)) {
      _ = found.get_or_insert(meaning, spell(value.first_row, column))
    }
  }

  found.values()
}

pub fn Named.written(self, dataset: Dataset) -> Text { spell(@row, dataset.columns[@column]) }

// The value, in quotes.
pub fn Named.label(self, dataset: Dataset) -> Text { quoted(@written(dataset)) }

// The value and its column, to follow "a row with".
pub fn Named.phrase(self, dataset: Dataset) -> Text {
  "{@label(dataset)} in {name(dataset, @column)}"
}
