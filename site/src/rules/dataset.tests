test "a table reads the same whichever way its cells are separated" {
  separator = each(",", "\t", ";", "|")
  dataset = Dataset.read("\u{feff}site,age\r\nLeeds,31\r\n\r\nYork,45\r\n".replace(",", separator))
  expect dataset.names() == ["site", "age"] and dataset.row_count() == 2
  expect dataset.row(1) == ["York", "45"]
}

test "quoted cells keep their commas and line breaks" {
  dataset = Dataset.read("site,note\n\"Leeds, north\",\"a\nb\"\nYork,5\" pipe")
  expect dataset.row(0) == ["Leeds, north", "a\nb"] and dataset.row(1) == ["York", "5\" pipe"]
}

test "a row of the wrong length is kept and marked, and loses no cell" {
  dataset = Dataset.read("a,b\n1,2\n3\n4,5,6\n7,8,")
  expect dataset.is_ragged == [false, true, true, true]
  expect dataset.columns[1].cells == ["2", "", "5,6", "8"]
}

test "among rows that end in a separator, a full one may do without it" {
  dataset = Dataset.read("a,b\n{"1,2,\n".repeat(4)}3,4\n,\n,")
  expect dataset.is_ragged == [false, false, false, false, false, true, true]
}

const awkward_cells: List<Str> = [
  "", " ", "NA", "x", " x ", "é", "3,5", "a;b", "a\tb", "a|b", "5\" pipe", "\"", "a\nb", "a\r\nb",
  "#", "\\",
]

type Awkward = Int where 0 <= it < 16
type Cells = List<Awkward> where 1 <= it.size <= 5
type Separator = Int where 0 <= it < 4
data Line { cells: Cells, follows_empty_line: Bool }
type Lines = List<Line> where 2 <= it.size <= 12

// Quotes a cell only where a spreadsheet would.
fn written(cell: Str, separator: Str) -> Text {
  if [separator, "\"", "\n"].any(mark => cell.contains(mark)) {
    "\"{cell.replace("\"", "\"\"")}\""
  } else {
    cell
  }
}

// The proofs start from the table as it was read, so they'd never miss a row that was lost here.
test "every row is read once, in its place and with its own cells" (
  lines: Lines,
  which: Separator,
  is_from_windows: Bool,
) {
  separator = [",", "\t", ";", "|"][which]
  line_end = if is_from_windows { "\r\n" } else { "\n" }
  drawn = lines.map(line => ["x"] + line.cells.map(cell => awkward_cells[cell]))

  // With these among them, no spare cells are common enough to be padding.
  rows = drawn + List.filled(4, ["x", "1", "2", "3"].list())
  var text = ["id", "a", "b", "c"].join(separator)
  for at, row in rows {
    text.add(line_end.repeat(if lines.get(at)?.follows_empty_line == true { 2 } else { 1 }))
    text.add(row.map(cell => written(cell, separator)).join(separator))
  }

  dataset = Dataset.read(text)
  expect dataset.names() == ["id", "a", "b", "c"] and dataset.row_count() == rows.size
  for at, row in rows {
    spills = row.size > 4 and row[4..].any(cell => cell != "" and cell != " ")
    expect dataset.is_ragged[at] == (row.size != 4)
    last: Text = if spills { row[3..].join(separator) } else { row.get(3) else "" }
    expect dataset.row(at) == [row[0], row[1], row.get(2) else "", last]
  }
}

type Place = Int where 0 <= it < 4
type Padding = Int where 0 <= it <= 2
type Filled = List<[Bool; 3]> where 5 <= it.size <= 8

// Some programs end every row with a separator or two, which is the `padding`.
test "a row that has gained or lost a cell is ragged, whichever cells are empty, and no other is" (
  filled: Filled,
  padding: Padding,
  damaged: Place,
  place: Place,
  has_gained: Bool,
) {
  var text = "id,a,b,c"
  for row, is_filled in filled {
    var cells: List<Str> = ["x"]
    for it in is_filled {
      cells.push(if it { "y" } else { "" })
    }

    if row == damaged {
      if has_gained { cells.insert(place, "z") } else { _ = cells.remove(max(1, place)) }
    }

    text.add("\n{cells.join(",")}{",".repeat(padding)}")
  }

  expect Dataset.read(text).is_ragged == List.filled_by(filled.size, row => row == damaged)
}

expect distinct_names(["", "x", " x", "x_2"]) == ["column_1", "x", "x_2", "x_2_2"]

test "the names of a table as wide as a genome are made distinct in time, whatever they are" {
  kind = each(0..5)
  header: List<Text> = List.filled_by(60_000, at => {
    ["gene{at}", "", "0", "{at % 2}", if at < 30_000 { "x_{at}" } else { "x" }][kind]
  })

  names = distinct_names(header)
  expect Set.of(names).size == header.size
  for at, name in names { expect name.starts_with(header[at]) }
}

test "text that can't be split says why" {
  expect Dataset.read(" \n") fails Problem.empty
  expect Dataset.read("a\n1\n2") fails Problem.one_column
  expect Dataset.read("a,b\n1,2") fails Problem.too_few_rows
  expect Dataset.read("a,b\n1,2\n3,\"4") fails Problem.unreadable(3, _)
}

test "one row more than the limit is refused" {
  expect Dataset.read("a,b\n" + "1,2\n".repeat(max_rows + 1)) fails Problem.too_many_rows
}

test "twins match in everything but their identifiers" {
  dataset = Dataset.read("""
    file,site,when,size
    a.jpg,Leeds,2026-03-05 09:00,4.5
    b.jpg,Leeds,2026-03-05 10:00,4.5
    c.jpg,leeds,2026-03-05 09:00,4.5
    d.jpg,,,
    e.jpg,,,
    """)

  expect dataset.twin_codes == [0, 1, 0, none, none]
}

test "a copy is still a twin when a spreadsheet has rewritten its date" {
  dataset = Dataset.read("day,size,label\n2026-03-25,4.5,ill\n3/25/2026,4.5,ill\n3/26/2026,4.5,ill")
  expect dataset.twin_codes == [0, 0, 1]
}

test "an identifier and a label aren't enough to make twins" {
  expect Dataset.read("file,label\na.jpg,cat\nb.jpg,cat").twin_codes == [0, 1]
}

test "a row with nothing but a name is the twin of its copy, and of no other" {
  expect Dataset.read("file,a,b,c\nd.jpg,,,\ne.jpg,,,\nd.jpg,,,").twin_codes == [0, none, 0]
}

test "no text makes the reader panic" (cells: List<Text>) {
  _ = Dataset.read("a,b\n{cells.join(",")}\n{cells.join("\n")}") catch _ { return }
}
