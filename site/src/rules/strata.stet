// Sorts the usable rows by their outcome, so that each side can get its share of every one.
import ./coding { encode, tally }
import ./column { Column, key_of, read_amount }

const most_strata = 12

pub data Strata {
  labels: List<Text>,
  // Each row's place in `labels`, or none if the row can't be used.
  of_row: List<Size?>,
  // Whether the labels are ranges of a number.
  are_bands: Bool = false,
}

pub fn Strata.usable_count(self) -> Size { @of_row.count(stratum => stratum is not none) }

pub fn stratify(outcome: Column?, is_usable: [Bool]) -> Strata {
  column = outcome else return in_order(is_usable.map(it => if it { "All rows" } else { none }))
  are_bands = column.kind is :numbers and column.values.size > most_strata
  if are_bands { return bands(column, is_usable) }

  var labels: List<Text> = List.filled(column.values.size, "everything else")
  named_count = if labels.size > most_strata { most_strata - 1 } else { most_strata }
  for value in column.commonest(named_count) {
    if column.codes[value.first_row] is some(code) { labels[code] = column.label(value) }
  }

  var row_labels = List<Text?>()
  for row, code in column.codes {
    row_labels.push(if is_usable[row] and code is some(at) { labels[at] } else { none })
  }

  in_order(row_labels)
}

// Splits a number at its quartiles. Equal numbers stay together, so there may be fewer than four.
fn bands(column: Column, is_usable: [Bool]) -> Strata {
  var rows = List<(F64, Size)>(), labels = List<Text?>()
  for row, cell in column.cells {
    labels.push(if is_usable[row] { "not a number" } else { none })
    if is_usable[row] and read_amount(cell) is some(amount) { rows.push((amount, row)) }
  }

  rows.sort_with((a, b) => a.0 < b.0)
  var start: Size = 0, order = List<Text>()
  for quarter in 1..=4 {
    var end = Size(rows.size * quarter / 4)
    if end <= start { continue }
    while end < rows.size and rows[end].0 == rows[end - 1].0 { end += 1 }
    label = range_label(column.cells[rows[start].1].trim(), column.cells[rows[end - 1].1].trim())
    for (_, row) in rows[start..end] { labels[row] = label }
    order.push(label)
    start = end
  }

  Strata { ..in_order(labels, first: order), are_bands: true }
}

fn range_label(lowest: Str, highest: Str) -> Text {
  if key_of(lowest) == key_of(highest) { lowest } else { "{lowest} to {highest}" }
}

// Numbers the labels that are in use: those in `first`, and then the rest by how common they are.
fn in_order(row_labels: [Text?], first: [Text] = []) -> Strata {
  commonest = tally(encode(row_labels)).sorted_by(value => -Int(value.row_count))
  rest = commonest.filter_map(value => row_labels[value.first_row]).filter(it => not first.has(it))
  labels = first.list() + rest
  Strata { of_row: row_labels.map(label => labels.find(try label)), labels }
}
