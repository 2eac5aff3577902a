import ./times { read_number }

fn column(cells: List<Text>, name: Str = "x") -> Column { Column(name, cells) }

test "case, spaces and a trailing .0 don't make a new value" {
  expect column(["Leeds", " leeds ", "LEEDS", "York"]).codes == [0, 0, 0, 1]
  expect column(["7", "7.0", "70", "7.05"]).codes == [0, 0, 1, 2]
}

// Eight digits may be read as a date, and the last two numbers are too long for an Int.
const serials: List<Str> = [
  "0", "7", "70", "700", "20010203", "20010204", "123456789012345678901", "123456789012345678902",
]

type Serial = Int where 0 <= it < 8
type Zeros = Int where 0 <= it <= 3
data Numeral { serial: Serial, zeros: Zeros, has_point: Bool }
type Numerals = List<Numeral> where 2 <= it.size <= 6

test "two cells of digits are one value just if they're one number, in a column of any kind" (
  numerals: Numerals,
) {
  cells = numerals.map(it => {
    "{"0".repeat(it.zeros)}{serials[it.serial]}{if it.has_point { ".0" } else { "" }}"
  })

  for filler in ["word", "1.5", "19990101"] {
    found = column(cells + List<Text>.filled(30, filler))
    for a, first in numerals {
      for b, second in numerals {
        expect (found.codes[a] == found.codes[b]) == (first.serial == second.serial)
        if first.serial == second.serial {
          expect time_of_day_key(cells[a]) == time_of_day_key(cells[b])
        }
      }
    }
  }
}

test "zeros still count in a cell that has more than digits" {
  (a, b) = each(
    ("1.1", "1.10"),
    ("01.5", "1.5"),
    ("A07", "A7"),
    ("07A", "7A"),
    ("-07", "-7"),
    ("7.00", "7"),
    (".0", "0"),
  )
  expect column([a, b]).codes == [0, 1]
}

const spaces: List<Str> = [" ", "  ", "\t", "\n", "\u{a0}", "\u{202f}", "\u{3000}", " \u{a0}"]

type Space = Int where 0 <= it < 8

test "however a cell is spaced, it has the same value, time and amount" (
  before: Space?,
  between: Space,
  after: Space?,
) {
  (start, end) = (before.map(at => spaces[at]) else "", after.map(at => spaces[at]) else "")
  for tidy in ["St Mary", "Île de Ré", "NA", "7.0", "-12.5", "5 Mar 2026", "3/5/2026 1:15 PM"] {
    cell = "{start}{tidy.replace(" ", spaces[between])}{end}"
    found = column([tidy, cell])
    expect found.codes[0] == found.codes[1] and found.kind == column([tidy]).kind
    expect read_stamp(cell, :day_first) == read_stamp(tidy, :day_first)
    expect read_number(cell) == read_number(tidy) and read_amounts([cell]) == read_amounts([tidy])
  }

  expect is_identifier(["1", "{start}2{end}", "3"])
  expect column(["a{spaces[between]}b", "ab"]).codes == [0, 1]
}

test "the usual ways to write a missing value are blank" {
  found = column(["", "NA", "n/a", " ", "NaN", "null", "?", "none"])
  expect found.blank_count() == 7 and not found.repeats()
}

test "times on the same day are the same value" {
  found = column(["2026-03-05 09:00", "2026-03-06 09:00", "5 Mar 2026 17:30"])
  expect found.kind is :dates and found.codes == [0, 1, 0]
}

test "a column's kind survives a few odd cells" {
  expect column(["1", "2.5", "1,200", "3,5", "lost", ""]).kind is :numbers
  expect column(["1", "two", "three"]).kind is :words
  expect column(["", ""]).kind is :words
}

expect likely_order(["03/04/2026", "03/25/2026"]) is :month_first
expect likely_order(["03/04/2026", "25/03/2026"]) is :day_first

test "the commonest values come first, as they were first spelled" {
  found = column(["a", " York", "york", "b", "b", "YORK"])
  expect found.commonest(2).map(value => (found.label(value), value.row_count))
    == [("York", 3), ("b", 2)]
}

// Every row is taken to differ from the others in some column.
fn is_identifier(cells: List<Text>, name: Str = "x") -> Bool {
  Column(name, cells).is_identifier(List.filled_by(cells.size, row => Size(row)))
}

test "an identifier is told from a measurement or a sentence" {
  expect is_identifier(["a.jpg", "b.jpg"])
  expect is_identifier(["3", "1", "2"])
  expect is_identifier(["310", "122"], name: "sampleID")
  expect not is_identifier(["310", "122"], name: "width")
  expect not is_identifier(["too slow", "very good"])
  expect not is_identifier(["a.jpg", "a.jpg"])
}

test "an identifier is judged by its filled cells, of which more than half must be one word" {
  expect is_identifier(["a.jpg", "", "NA", "?"]) and not is_identifier(["", "NA"])
  expect is_identifier([" a ", "b", "c d"]) and not is_identifier(["a", "b c", "", ""])
  expect is_identifier(["1", "", "2", "3"]) and not is_identifier(["1", "", "3", "4"])
  expect not is_identifier(["2026-03-01", "2026-03-02"], name: "id")
}

test "a long column of dates isn't taken for names because nearly all of it is NA" {
  expect not is_identifier(List<Text>.filled(5000, "NA") + ["2026-03-01", "2026-03-02"])
}
