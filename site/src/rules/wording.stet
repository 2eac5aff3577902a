// Small pieces of English. In all of the page's sentences, a column's name is between backticks.
import ./dataset { Dataset }
import ./pairs { Pair }

// A heading with a few sentences under it, as in the verdict, a warning or the reasoning.
pub data Note { key title: Text, text: Text }

pub fn rows(count: Int) -> Text { count.with_noun("row", "rows") }

pub fn groups(count: Int) -> Text { count.with_noun("group", "groups") }

// A whole percentage, which only says 0% or 100% when that's exactly true.
pub fn percent(part: Int, whole: Int) -> Text {
  if part == 0 { return "0%" }
  rounded = (200 * part + whole) / (2 * whole)
  if rounded == 0 { "<1%" } else if rounded == 100 and part < whole { ">99%" } else { "{rounded}%" }
}

pub fn list(items: [Text], last_word: Str = "and") -> Text {
  if items.size < 2 { return items.join("") }
  "{items[..items.size - 1].join(", ")} {last_word} {items[items.size - 1]}"
}

pub fn name(dataset: Dataset, column: Size) -> Text {
  "`{dataset.columns[column].name.replace("`", "'")}`"
}

pub fn names(dataset: Dataset, columns: [Size], last_word: Str = "and") -> Text {
  list(columns.map(column => name(dataset, column)), last_word: last_word)
}

pub fn pair_names(dataset: Dataset, pair: Pair, last_word: Str = "and") -> Text {
  names(dataset, [pair.first, pair.second], last_word: last_word)
}

// One of her values, in quotes.
pub fn quoted(value: Str) -> Text { "“{value.replace("`", "'")}”" }

expect percent(1, 3) == "33%" and percent(2, 3) == "67%" and percent(0, 0) == "0%"
expect percent(1, 500) == "<1%" and percent(499, 500) == ">99%" and percent(5, 5) == "100%"
expect list(["a"]) == "a" and list(["a", "b", "c"], last_word: "or") == "a, b or c"
