fn strata_of(cells: List<Text>) -> Strata {
  column = Column("y", cells)
  stratify(column, column.codes.map(code => code is not none))
}

test "with no outcome, the usable rows are all alike" {
  expect stratify(none, [true, false]) == Strata { labels: ["All rows"], of_row: [0, none] }
}

test "outcomes are listed from the commonest, without those that only dropped rows have" {
  found = stratify(Column("y", ["ill", "well", "Well", "lost"]), [true, true, true, false])
  expect found == Strata { labels: ["well", "ill"], of_row: [1, 0, 0, none] }
}

test "a number with many values is cut at its quartiles" {
  found = strata_of(List.filled_by(16, at => "{16 - at}"))
  expect found.labels == ["1 to 4", "5 to 8", "9 to 12", "13 to 16"] and found.merging is :bands
  expect found.of_row[0] == 3 and found.of_row[12] == 0 and found.of_row[11] == 1
}

test "a decimal comma with three digits after it doesn't make a number a thousand times as large" {
  found = strata_of(List.filled_by(8, at => ["0,1{at}5", "0,1{at + 1}"]).flat_map(it => it.list()))
  expect found.labels == ["0,105 to 0,12", "0,125 to 0,14", "0,145 to 0,16", "0,165 to 0,18"]
}

test "equal numbers share a band, and a word has one of its own" {
  found = strata_of(List.filled(20, "0") + List.filled_by(12, at => "{at + 1}") + ["lots"])
  expect found.labels == ["0", "1 to 4", "5 to 12", "not a number"]
}

type Level = Int where 0 <= it <= 12

test "however many rows tie, and wherever, the bands are in order and part the two extremes" (
  tied: Level,
  copies: u8,
  more: List<Level>,
) {
  levels = List.filled_by(13, at => at) + List.filled(copies, Int(tied)) + more.map(it => Int(it))
  found = strata_of(levels.map(level => "{level}"))
  bands = found.of_row.map(band => band else panic("every row is usable"))
  expect bands[0] < bands[12] and found.labels.size <= 4
  expect bands[..13] == bands[..13].sorted()
  for row, level in levels { expect bands[row] == bands[level] }
}

test "the rarest of many outcomes are pooled" {
  found = strata_of(List.filled_by(14, at => "kind {at}") + ["kind 13"])
  expect found.labels.size == 12 and found.labels[..2] == ["everything else", "kind 13"]
}

type Kinds = Int where 1 <= it <= 16
type Junk = List<(u8, Bool)> where it.size <= 40

test "what's in the dropped rows never changes the outcomes of the others" (
  kinds: Kinds,
  are_words: Bool,
  junk: Junk,
) {
  usable = List.filled_by(30, row => "{if are_words { "k" } else { "" }}{row * row % 31 % kinds}")
  dropped = junk.map(((number, is_word)) => "{if is_word { "K" } else { "" }}{number}")
  is_usable = dropped.map(_ => false) + usable.map(_ => true)
  (found, alone) = (stratify(Column("y", dropped + usable), is_usable), strata_of(usable))
  expect found.labels == alone.labels and (found.merging is :bands) == (alone.merging is :bands)
  expect found.of_row[dropped.size..] == alone.of_row
}
