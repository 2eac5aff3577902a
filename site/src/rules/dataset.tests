test "a table reads the same whichever way its cells are separated" {
  separator = each(",", "\t", ";", "|")
  dataset = Dataset.read("\u{feff}site,age\r\nLeeds,31\r\n\r\nYork,45\r\n".replace(",", separator))
  expect dataset.names() == ["site", "age"] and dataset.row_count() == 2
  expect dataset.row(1) == ["York", "45"]
}

test "quoted cells keep their commas and line breaks" {
  dataset = Dataset.read("site,note\n\"Leeds, north\",\"a\nb\"\nYork,5\" pipe")
  expect dataset.row(0) == ["Leeds, north", "a\nb"] and dataset.row(1) == ["York", "5\" pipe"]
}

test "a row of the wrong length is kept and marked, and loses no cell" {
  dataset = Dataset.read("a,b\n1,2\n3\n4,5,6\n7,8,")
  expect dataset.is_ragged == [false, true, true, false]
  expect dataset.columns[1].cells == ["2", "", "5,6", "8"]
}

expect distinct_names(["", "x", " x", "x_2"]) == ["column_1", "x", "x_2", "x_2_2"]

test "text that can't be split says why" {
  expect Dataset.read(" \n") fails Problem.empty
  expect Dataset.read("a\n1\n2") fails Problem.one_column
  expect Dataset.read("a,b\n1,2") fails Problem.too_few_rows
  expect Dataset.read("a,b\n1,2\n3,\"4") fails Problem.unreadable(3, _)
}

test "one row more than the limit is refused" {
  expect Dataset.read("a,b\n" + "1,2\n".repeat(max_rows + 1)) fails Problem.too_many_rows
}

test "twins match in everything but their identifiers" {
  dataset = Dataset.read("""
    file,site,when,size
    a.jpg,Leeds,2026-03-05 09:00,4.5
    b.jpg,Leeds,2026-03-05 10:00,4.5
    c.jpg,leeds,2026-03-05 09:00,4.5
    d.jpg,,,
    e.jpg,,,
    """)

  expect dataset.twin_codes == [0, 1, 0, none, none]
}

test "an identifier and a label aren't enough to make twins" {
  expect Dataset.read("file,label\na.jpg,cat\nb.jpg,cat").twin_codes == [0, 1]
}

test "a row with nothing but a name is the twin of its copy, and of no other" {
  expect Dataset.read("file,a,b,c\nd.jpg,,,\ne.jpg,,,\nd.jpg,,,").twin_codes == [0, none, 0]
}

test "no text makes the reader panic" (cells: List<Text>) {
  _ = Dataset.read("a,b\n{cells.join(",")}\n{cells.join("\n")}") catch _ { return }
}
