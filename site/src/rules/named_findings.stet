// Puts into words what became of a value that she named for the test.
import ./column { spelling_of }
import ./dataset { Dataset }
import ./named { Named }
import ./split { Split }
import ./wording { name, quoted, rows }

// Says what she named, and what became of its rows.
pub fn describe_named(named: Named, dataset: Dataset, split: Split) -> Text {
  tested = split.named_tested()
  dropped = split.facts.named.count(it => it) - tested
  rest: Text = if dropped == 0 {
    ""
  } else {
    " {dropped.with_noun("more is", "more are")} dropped."
  }

  "{named.phrase(dataset)} is named for the test. {rows(tested)} of {named.label(dataset)} {if tested == 1 { "is" } else { "are" }} tested, and none is trained on.{rest}"
}

// Why `Named.find` didn't find a value.
pub fn explain_refusal(dataset: Dataset, column: Size, typed: Str) -> Text {
  if typed.is_blank() { return "Type one of the values in {name(dataset, column)}." }
  if spelling_of(typed) is none {
    return "{quoted(typed.trim())} counts as a blank, which can’t be named."
  }

  "No row has {quoted(typed.trim())} in {name(dataset, column)}."
}
