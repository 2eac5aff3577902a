// Puts into words why rows were dropped.
import ./dataset { Dataset }
import ./split { Reason, Split }
import ./wording { rows }

pub fn explain_reason(reason: Reason, dataset: Dataset) -> Text {
  match reason {
    :flawed(:ragged) => "wrong number of cells"
    :flawed(:no_outcome) => "no outcome"
    :flawed(:blank(column)) => "no {dataset.columns[column].name}"
    :no_time => "no readable time"
    :in_gap => "inside the gap"
    :early_in_test_group => "too early to test, but linked to test rows"
    :late_in_training_group => "too late to train on, but linked to training rows"
    :early_and_named => "too early to test, but has the value named for the test"
  }
}

pub fn describe_drops(dataset: Dataset, split: Split, only_named: Bool = false) -> Text {
  var counts = Map<Text, Int>()
  for row, fate in split.fates {
    if fate is :dropped(reason) and (not only_named or split.facts.is_named(row)) {
      counts.get_or_insert(explain_reason(reason, dataset), 0) += 1
    }
  }

  if counts.size == 0 { return "No row was dropped." }
  "Dropped: {counts.map((reason, count) => "{rows(count)} ({reason})").join("; ")}."
}
