// Draws one of the page's sentences, in which a column's name is between backticks.
pub view Prose(text: Str) {
  for at, piece in text.split('`').list() key at {
    if at % 2 == 1 { <code>{piece}</code> } else { {piece} }
  }
}
