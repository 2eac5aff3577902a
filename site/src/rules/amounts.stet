// Reads measurements, in which a comma or a point may mark either thousands or decimals.
import ./spacing { tidy }

table Mark | decimal: Str | thousands: Str {
  point    | "."          | ","
  comma    | ","          | "."
}

// A cell such as 1,200 could be read either way, so it goes by those of its column that can't.
pub fn read_amounts(cells: [Text]) -> List<F64?> {
  claim result.size == cells.size

  texts = cells.map(cell => tidy(cell))
  marks = texts.map(text => decimal_mark(text))
  has_commas = marks.count(mark => mark == :comma) > marks.count(mark => mark == :point)
  usual = if has_commas { Mark.comma } else { Mark.point }
  List.filled_by(texts.size, row => read_with(marks[row] else usual, texts[row]))
}

fn read_with(mark: Mark, text: Str) -> F64? {
  amount = try text.replace(mark.thousands, "").replace(mark.decimal, ".").to_float()
  if amount.is_finite() { amount } else { none }
}

// The last mark in a number, unless that could be marking thousands.
fn decimal_mark(text: Str) -> Mark? {
  at = try text.bytes.find_last_where(byte => byte is ',' | '.')
  mark = if text[at] == ',' { Mark.comma } else { Mark.point }
  (before, after) = (text[..at], text[at + 1..])
  if after.size != 3 or after.parse_digits(10) is none { return mark }
  if before.contains(mark.decimal) { return none }
  digits = before.strip_prefix("-") else before.strip_prefix("+") else before
  could_be_thousands = digits.size <= 3 and digits.parse_digits(10) is some(1..=999)
  if could_be_thousands { none } else { mark }
}

expect read_amounts(["1,200", "1.200", "1,234,567"]) == [1200.0, 1.2, 1_234_567.0]
expect read_amounts(["1,200", "1.200", "1.234.567", "3,5"]) == [1.2, 1200.0, 1_234_567.0, 3.5]
expect read_amounts(["1,200.5", "1.200,5", "0,125", "1e3"]) == [1200.5, 1200.5, 0.125, 1000.0]
expect read_amounts(["inf", "1.10.12", "10.0.0.1", "."]) == [none, none, none, none]
