// The value that she names for the test, such as the hospital in her protocol.
import ./coding { Value }
import ./column { Column, key_of }
import ./dataset { Dataset }
import ./wording { name, quoted }

const most_suggested = 6

// `code` is the value's in that column, and `typed` finds it again if the table changes.
pub type Named { pub readonly column: Size, pub readonly code: Size, pub readonly typed: Text }

// Returns none if the value is blank, or no row has it.
pub fn Named.find(dataset: Dataset, column: Size, typed: Str) -> Named? {
  claim result?.code == dataset.columns[column].code_of(typed)
  claim if result is some(named) { named.column == column }

  Named { column, code: try dataset.columns[column].code_of(typed), typed }
}

// The same choice in a changed table, if a column of that name still has the value.
pub fn Named.carried_over(self, before: Dataset, after: Dataset) -> Named? {
  Named.find(after, try after.names().find(before.columns[@column].name), @typed)
}

// Why such a value wasn't found.
pub fn explain_refusal(dataset: Dataset, column: Size, typed: Str) -> Text {
  if typed.is_blank() { return "Type one of the values in {name(dataset, column)}." }
  if key_of(typed) is none {
    return "{quoted(typed.trim())} counts as a blank, which can’t be named."
  }

  "No row has {quoted(typed.trim())} in {name(dataset, column)}."
}

// Whether each row has the value.
pub fn Named.rows(self, dataset: Dataset) -> List<Bool> {
  dataset.columns[@column].codes.map(code => code == @code)
}

// A value as the table first spells it. A date is given as its day.
fn spell(value: Value, column: Column) -> Text {
  key = column.keys[value.first_row] else panic("a value isn't blank")
  if column.spellings[value.first_row] == key { column.label(value) } else { key }
}

// The first few values that have what she has typed so far, unless it's a whole value already.
pub fn suggestions(column: Column, typed: Str) -> List<Text> {
  part = key_of(typed) else return []
  if column.spellings.has(part) { return [] }
  var found = column.values.filter(value => column.keys[value.first_row]?.contains(part) == true)
  found.truncate(most_suggested)
  found.map(value => spell(value, column))
}

// The value, in quotes.
pub fn Named.label(self, dataset: Dataset) -> Text {
  column = dataset.columns[@column]
  quoted(spell(column.values[@code], column))
}

// The value and its column, to follow "a row with".
pub fn Named.phrase(self, dataset: Dataset) -> Text {
  "{@label(dataset)} in {name(dataset, @column)}"
}
