// Finding twins, on drawn tables of every kind of untidiness.
import ./dataset { Dataset }

type Few = Int where 0 <= it <= 2
type Name = tidy | spaced | missing | same_as_first
type Arrival = once | pasted_twice | before_an_empty_line

// Photos with the same `look` match in everything but their name, numbers and day. One that has
// none is blank in the rest.
data Photo { name: Name, is_numbered: Bool, look: Few?, arrival: Arrival }
type Photos = List<Photo> where 2 <= it.size <= 8

type Header = photo | n | sample_id | day | width | depth | label

fn cell_of(header: Header, photo: Photo, at: Int) -> Text {
  match header {
    :photo => match photo.name {
      :tidy => "p{at}.jpg"
      :spaced => "p{at} copy.jpg"
      :missing => ""
      :same_as_first => "p0.jpg"
    }
    :n => if photo.is_numbered { "{at}" } else { "" }
    :sample_id => if photo.is_numbered { "{at * 7}" } else { "" }
    :day => "2026-03-{at + 10}"
    :width => photo.look.map(look => "{look}.5") else ""
    :depth => photo.look.map(look => "{look}.25") else ""
    :label => if (photo.look else return "") == 0 { "ill" } else { "well" }
  }
}

fn rows_of(photos: [Photo], headers: [Header]) -> List<List<Text>> {
  var rows = List<List<Text>>()
  for at, photo in photos {
    row = headers.map(header => cell_of(header, photo, at))
    rows.push(row)
    if photo.arrival is :pasted_twice { rows.push(row) }
    if photo.arrival is :before_an_empty_line { rows.push(headers.map(_ => "")) }
  }

  rows
}

// Every other row is spelled another way, with NA for its blanks.
fn lines_of(rows: [List<Text>], headers: [Header], separator: Str) -> List<Text> {
  var lines: List<Text> = [headers.map(header => "{header.name}").join(separator)]
  for at, row in rows {
    respelled = row.map(cell => if cell.is_empty() { "NA" } else { " {cell.upper_ascii()} " })
    lines.push(if at % 2 == 0 { row.join(separator) } else { respelled.join(separator) })
  }

  lines
}

// The README's rule, in the plainest way.
fn only_names_rows(at: Size, header: Header, rows: [List<Text>]) -> Bool {
  var cells = List<Text>()
  for row in Set.of(rows) {
    if cells.has(row[at]) { return false }
    if not row[at].is_empty() { cells.push(row[at]) }
  }

  if cells.is_empty() { return false }
  numbers = cells.filter_map(cell => cell.to_int()).sorted()
  match header {
    :photo | :label => cells.count(cell => not cell.has(' ')) > cells.count(cell => cell.has(' '))
    :n => numbers == List.filled_by(numbers.size, step => numbers[0] + step)
    :sample_id => true
    :day | :width | :depth => false
  }
}

fn compared_cells(rows: [List<Text>], headers: [Header]) -> List<List<Text>> {
  all = List.filled_by(headers.size, at => Size(at))
  left = all.filter(at => not only_names_rows(at, headers[at], rows))
  compared = if left.size < 3 { all[..] } else { left[..] }
  rows.map(row => compared.map(at => copy row[at]))
}

fn has_content(cells: [Text]) -> Bool { cells.any(cell => not cell.is_empty()) }

fn headers_of(is_shown: [Bool; 5]) -> List<Header> {
  optional: List<Header> = [:n, :sample_id, :day, :depth, :label]
  var headers: List<Header> = [:photo, :width]
  for at, header in optional {
    if is_shown[at] { headers.push(header) }
  }

  headers
}

test "rows are twins exactly when the rule says so, and a copy is always a twin" (
  photos: Photos,
  is_shown: [Bool; 5],
) {
  headers = headers_of(is_shown)
  rows = rows_of(photos, headers)
  codes = Dataset.read(lines_of(rows, headers, ",").join("\n")).twin_codes
  expect_twins(codes, rows, compared_cells(rows, headers))
}

test "whichever columns she ticks, just those are set aside" (
  photos: Photos,
  is_shown: [Bool; 5],
  is_ticked: [Bool; 7],
) {
  headers = headers_of(is_shown)
  rows = rows_of(photos, headers)
  all = List.filled_by(headers.size, at => Size(at))
  var dataset = Dataset.read(lines_of(rows, headers, ",").join("\n"))
  dataset.set_columns_aside(all.filter(at => is_ticked[at]))
  left = all.filter(at => not is_ticked[at])
  expect_twins(dataset.twin_codes, rows, rows.map(row => left.map(at => copy row[at])))
}

fn expect_twins(codes: [Size?], rows: [List<Text>], compared: [List<Text>]) {
  for a in 0..rows.size {
    for b in 0..a {
      are_copies = rows[a] == rows[b] and has_content(rows[a])
      are_alike = compared[a] == compared[b] and has_content(compared[a])
      expect (codes[a] is not none and codes[a] == codes[b]) == (are_copies or are_alike)
    }
  }
}

test "a line of empty cells, wherever it is, never changes which other rows are twins" (
  photos: Photos,
  is_shown: [Bool; 5],
  separator_at: Few,
  has_spaces: Bool,
) {
  headers = headers_of(is_shown)
  separator = [",", "\t", ";"][separator_at]
  lines = lines_of(rows_of(photos, headers), headers, separator)
  expected = Dataset.read(lines.join("\n")).twin_codes
  for at in 0..=lines.size {
    for width in [2, headers.size, headers.size + 1] {
      var with_line = copy lines
      with_line.insert(at, List.filled(width, if has_spaces { " " } else { "" }).join(separator))
      var codes = copy Dataset.read(with_line.join("\n")).twin_codes
      if at > 0 { expect codes.remove(at - 1) is none }
      expect codes == expected
    }
  }
}

// A long column's kind is judged from a sample, and this one is on the edge of being numbers.
test "no number of blank lines changes the twins of a long table" {
  odd_one = each(0..5)
  rows =
    List.filled_by(1000, at => "{if at % 5 == odd_one { "x" } else { "" }}{at},{at % 9},1.5,ill")
  text = "photo,width,depth,label\n{rows.join("\n")}"
  expected = Dataset.read(text).twin_codes
  blank_lines = "\n{each(",,,", " , , , ", "NA,NA,NA,NA")}".repeat(each(1, 300))
  expect Dataset.read(text + blank_lines).twin_codes[..1000] == expected
}

data Sighting { day: Few, hour: Few, spelling: Spelling }
type Spelling = standard | in_words | american | zoned | shortest
type Sightings = List<Sighting> where 2 <= it.size <= 8

fn written(sighting: Sighting) -> Text {
  (date, hour) = (20 + sighting.day, sighting.hour)
  match sighting.spelling {
    :standard => "2026-03-{date}T0{hour}:00:00Z"
    :in_words => "{date} March 2026 {hour}:00"
    :american => "3/{date}/26 {if hour == 0 { 12 } else { hour }}:00 AM"
    :zoned => "2026-03-{date} 0{hour + 2}:00:00+02:00"
    :shortest => if hour == 0 { "202603{date}" } else { "2026/3/{date} {hour}:00" }
  }
}

test "rows that match in the rest are twins just if their times do, however those are written" (
  sightings: Sightings,
) {
  lines = sightings.map(it => "{written(it)},4.5,wren")
  codes = Dataset.read("seen,pitch,species\n{lines.join("\n")}").twin_codes
  for a, first in sightings {
    for b, second in sightings {
      expect (codes[a] == codes[b]) == (first.day == second.day and first.hour == second.hour)
    }
  }
}
