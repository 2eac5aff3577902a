// Sorts the usable rows by their outcome, so that each side can get its share of every one.
import ./amounts { read_amounts }
import ./column { Column, spelling_of }

const most_strata = 12

pub const pool_label = "everything else"

// Whether a label can stand for several outcomes, and how.
pub type Merging =
  | unmerged
  // The labels are ranges of a number.
  | bands
  // The rarest outcomes share one label. The column has the usable rows' own outcomes.
  | pooled(Column)

pub type Strata {
  pub readonly labels: List<Text>,
  // Each row's place in `labels`, or none if the row can't be used.
  pub readonly of_row: List<Size?>,
  pub readonly merging: Merging = :unmerged,
}
  claim every stratum in @of_row {
    if stratum is some(at) { at < @labels.size }
  }
  // A label with no rows could never be balanced, so it would rule out every split.
  claim every at in 0..@labels.size { @of_row.has(some(at)) }

// Whether just the usable rows have a place.
pub spec fn Strata.covers(self, is_usable: [Bool]) -> Bool {
  @of_row.size == is_usable.size
    and every row, stratum in @of_row { (stratum is not none) == is_usable[row] }
}

pub fn Strata.usable_count(self) -> Size { @of_row.count(stratum => stratum is not none) }

pub fn stratify(outcome: Column?, is_usable: [Bool]) -> Strata {
  proved require if outcome is some(column) {
    column.codes.size == is_usable.size
      and every row, code in column.codes { code is not none or not is_usable[row] }
  }

  claim result.covers(is_usable)

  whole = outcome else return in_order(is_usable.map(it => if it { "All rows" } else { none }))

  // A dropped row may have anything here, so the column is read again without those.
  cells: List<Text> =
    List.filled_by(is_usable.size, row => if is_usable[row] { whole.cells[row] } else { "" })
  column = Column(whole.name, cells)
  are_bands = column.kind is :numbers and column.values.size > most_strata
  if are_bands { return bands(column, is_usable) }

  var labels: List<Text> = List.filled(column.values.size, pool_label)
  is_pooled = labels.size > most_strata
  named_count = if is_pooled { most_strata - 1 } else { most_strata }
  for value in column.commonest(named_count) {
    if column.codes[value.first_row] is some(code) { labels[code] = column.label(value) }
  }

  var row_labels = List<Text?>()
  for row, code in column.codes {
    invariant row_labels.size == row
    invariant every done, label in row_labels { (label is not none) == is_usable[done] }

    if is_usable[row] {
      row_labels.push(labels[code else panic("a usable row has an outcome")])
    } else {
      row_labels.push(none)
    }
  }

  Strata { ..in_order(row_labels), merging: if is_pooled { :pooled(column) } else { :unmerged } }
}

// Splits a number at its quartiles. Equal numbers stay together, so there may be fewer than four.
fn bands(column: Column, is_usable: [Bool]) -> Strata {
  proved require column.cells.size == is_usable.size
  claim result.covers(is_usable)

  amounts = read_amounts(column.cells)
  var rows = List<(F64, Size)>(), labels = List<Text?>()
  for row, maybe_amount in amounts {
    invariant every measured in rows { measured.1 < row and is_usable[measured.1] }

    labels.push(if is_usable[row] { "not a number" } else { none })
    if is_usable[row] and maybe_amount is some(amount) { rows.push((amount, row)) }
  }

  rows.sort_with((a, b) => a.0 < b.0)
  var start: Size = 0, order = List<Text>()
  for quarter in 1..5 {
    invariant every row, label in labels { (label is not none) == is_usable[row] }

    var end = Size(rows.size * quarter / 4)
    if end <= start { continue }
    while end < rows.size and rows[end].0 == rows[end - 1].0 { end += 1 }

    // One band would balance nothing, so a ceiling that most rows reach is left for the next.
    if start == 0 and end == rows.size and rows[0].0 < rows[end - 1].0 {
      end = rows.partition_point(it => it.0 < rows[rows.size - 1].0)
    }

    label = range_label(column.cells[rows[start].1].trim(), column.cells[rows[end - 1].1].trim())
    for (_, row) in rows[start..end] { labels[row] = label }
    order.push(label)
    start = end
  }

  Strata { ..in_order(labels, first: order), merging: :bands }
}

fn range_label(lowest: Str, highest: Str) -> Text {
  if spelling_of(lowest) == spelling_of(highest) { lowest } else { "{lowest} to {highest}" }
}

// Numbers the labels that are in use: those in `first`, and then the rest by how common they are.
fn in_order(row_labels: [Text?], first: [Text] = []) -> Strata {
  claim result.of_row.size == row_labels.size
  claim every row, label in row_labels { (result.of_row[row] is none) == (label is none) }

  var counts = Map<Text, Int>()
  for row, maybe_label in row_labels {
    invariant every label, _ in counts { row_labels.has(some(label)) }
    invariant every done in row_labels[..row] {
      if done is some(label) { counts.has(label) }
    }

    if maybe_label is some(label) { counts.get_or_insert(label, 0) += 1 }
  }

  labels = counts.keys()
    .sorted_by(label => (first.find(label) else first.size, -(counts.get(label) else 0)))
  of_row: List<Size?> = row_labels.map(label => labels.find(try label))

  // No label is listed twice, and each is some row's.
  prove every at, label in labels { labels.find(label) == at }
  prove every label in labels { row_labels.has(some(label)) }

  Strata { of_row, labels }
}
