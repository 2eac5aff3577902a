// What counts as a stray space, for everything that reads a cell.
import unicode

// A cell with no space at either end, and one plain space between its words. Text that's copied
// from a page or a document often has spaces of other kinds.
pub fn tidy(cell: Str) -> Text {
  // Most cells are a plain word or number, and a table can have millions.
  if cell.bytes.all(byte => byte is '!'..='~') { return cell }
  unicode.words(cell).join(" ")
}
