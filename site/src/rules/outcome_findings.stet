// Puts into words what was balanced, which isn't each outcome when there are many.
import ./answers { Answers }
import ./balance { outcome_tolerance, size_tolerance }
import ./dataset { Dataset }
import ./plan { Goal }
import ./split { Split, rows_fated }
import ./strata { Strata, pool_label }
import ./wording { Note, list, name, quoted }

const most_named = 10

// What has to get its share of a test or a fold.
pub fn balanced_parts(strata: Strata) -> Str {
  match strata.merging {
    :unmerged => "each outcome"
    :bands => "every band"
    :pooled(_) => "the pool and the labels outside it"
  }
}

pub fn explain_balance(goal: Goal) -> Text {
  (share, has_outcome) = (goal.share, goal.strata.labels.size > 1)
  outcomes: Text = if has_outcome {
    ", and of {balanced_parts(goal.strata)} within {outcome_tolerance} points"
  } else {
    ""
  }

  // In a larger test, the points are the stricter limit.
  least: Text = if has_outcome and share < 2 * outcome_tolerance {
    part = if goal.strata.merging is :unmerged { "Each outcome" } else { "Any one of those" }
    " {part} also needs at least {F64(share) / 2.0}% of its rows in the test, which is half of that share."
  } else {
    ""
  }

  "A split counts as balanced if the test’s share of the rows is within {size_tolerance} points of {share}%{outcomes}.{least} Those limits are rounded outward to whole rows, and neither side may be left with none."
}

// Returns none if the outcomes are balanced one by one.
pub fn describe_merging(dataset: Dataset, answers: Answers, strata: Strata) -> Text? {
  outcome = name(dataset, try answers.outcome_column())
  match strata.merging {
    :unmerged => none
    :bands => "The numbers in {outcome} were put in bands, so what counts for balance is those bands, and not single values."
    :pooled(column) => "The rarest of the {column.values.size.with_commas()} labels in {outcome} were pooled as {quoted(pool_label)}, so what counts for balance is that pool as a whole, and the labels outside it."
  }
}

// A pool can be balanced though its labels aren't, so she's told of any that a side lacks.
pub fn one_sided_warning(split: Split, strata: Strata) -> Note? {
  :pooled(column) = strata.merging else return none
  tested = Set.of(rows_fated(:test, split.fates).filter_map(row => column.codes[row]))
  trained = Set.of(rows_fated(:train, split.fates).filter_map(row => column.codes[row]))
  var only_tested = List<Text>(), only_trained = List<Text>()
  for code, value in column.values {
    if tested.has(code) and not trained.has(code) { only_tested.push(column.label(value)) }
    if trained.has(code) and not tested.has(code) { only_trained.push(column.label(value)) }
  }

  if only_tested.is_empty() and only_trained.is_empty() { return none }
  Note {
    title: "Some labels are on just one side",
    text: "{describe_only(only_tested, "the test")} {describe_only(only_trained, "training")}",
  }
}

fn describe_only(labels: [Text], side: Str) -> Text {
  if labels.is_empty() { return "No label is only in {side}." }
  var named = labels[..min(most_named, labels.size)].map(label => quoted(label))
  if labels.size > most_named {
    named.push("{(labels.size - most_named).with_commas()} more")
  }

  "{labels.size.with_noun("label is", "labels are")} only in {side}: {list(named)}."
}
