// Puts the verdict, the warnings and each row's fate into words.
import ./advice { Advice }
import ./answers { Answers }
import ./balance { outcome_tolerance, size_tolerance }
import ./blocker { Blocker, Clash, cannot_be_split, none_is_workable }
import ./census { Alternative, Census, find_giant, ways_out }
import ./chain { Hop }
import ./dataset { Dataset }
import ./folding { Folding }
import ./groups { Cause }
import ./interview { linking_columns }
import ./named { Named }
import ./obstacle { Obstacle, none_is_balanced }
import ./outcome_findings { balanced_parts, describe_merging, one_sided_warning }
import ./pairs { Pair, is_same_value }
import ./plan { Goal }
import ./sides { is_balanced_split }
import ./split { Reason, Split }
import ./strata { Strata }
import ./wording { name, names, pair_names, percent, quoted, rows }

// A score from fewer groups than this says as much about those groups as about the model.
const enough_test_groups = 5
const heavy_loss_percent = 25

pub data Note { key title: Text, text: Text }

pub fn verdict_note(dataset: Dataset, answers: Answers, advice: Advice) -> Note {
  claim (result.title == "A balanced split is possible")
    == (is_balanced_split(advice.split, advice.goal) and advice.split.keeps_choice())
  claim if result.title.starts_with("No balanced split is possible") {
    none_is_balanced(advice.split.facts, advice.goal)
  }

  spec blames_table = result.title == "This table can’t be split without a leak"
  spec blames_choice = result.title.starts_with("No split is possible")
  claim (blames_table or blames_choice) == none_is_workable(advice.split.facts)
  claim if blames_table { cannot_be_split(advice.split.facts) }
  claim if not advice.split.facts.named.has(true) {
    blames_table == cannot_be_split(advice.split.facts)
  }

  (trained, tested) = (advice.split.count(:train), advice.split.count(:test))
  achieved = "{percent(tested, trained + tested)} of the rows that it keeps"
  closest = "The closest one found still keeps linked rows together, and tests on {achieved}."
  value = answers.named?.label(dataset)
  in_test = value.map(it => " with {it} in the test") else ""
  merging = describe_merging(dataset, answers, advice.goal.strata).map(it => " {it}") else ""
  match advice.verdict {
    :balanced => Note {
      title: "A balanced split is possible",
      text: "It tests on {achieved}{balanced_outcomes(dataset, answers, advice.goal.strata)}.{merging}",
    }
    :unbalanced(obstacle) => Note {
      title: "No balanced split is possible{in_test}",
      text: "{explain_obstacle(obstacle, advice.goal, value)} {closest}{merging}",
    }
    :shifted => Note {
      title: "The split is the right size{in_test}, but its outcomes shift",
      text: "It tests on {achieved}, and those have another mix of outcomes than training has. If that’s a change over time, real use will meet it too, so it’s no reason to shuffle.{merging}",
    }
    :not_found => Note {
      title: "No balanced split was found{in_test}",
      text: "Not every choice could be tried, so one may exist. {closest}{merging}",
    }
    :no_split(blocker) => Note {
      title: if blocker is :choice(_) {
        "No split is possible{in_test}"
      } else {
        "This table can’t be split without a leak"
      },
      text: explain_blocker(blocker, dataset, answers, advice.split),
    }
  }
}

fn balanced_outcomes(dataset: Dataset, answers: Answers, strata: Strata) -> Text {
  if strata.are_merged() { return "" }
  column = answers.outcome_column() else return ""
  ", and on a fair share of each {name(dataset, column)}"
}

fn explain_obstacle(obstacle: Obstacle, goal: Goal, named_value: Text?) -> Text {
  share = goal.share
  proviso = named_value.map(it => " once {it} is tested") else ""
  match obstacle {
    :sizes(wanted) => "A test of about {share}% needs from {wanted.low.with_commas()} to {rows(wanted.high)}, and no set of whole groups adds up to that{proviso}."
    :outcome(label, 1, _) =>
      "Only one row has the outcome {quoted(label)}, so it can’t be on both sides."
    :outcome(label, count, 1) => "All {rows(count)} with the outcome {quoted(label)} are in one group, so they can’t be on both sides."
    :outcome(label, count, holders) => "The {rows(count)} with the outcome {quoted(label)} are in {wording.groups(holders)}, and no set of those holds about {share}% of them{proviso}."
    :combination => "Every set of whole groups was tried, and none has both the right size and a fair share of {balanced_parts(goal.strata)}{proviso}."
  }
}

fn explain_blocker(blocker: Blocker, dataset: Dataset, answers: Answers, split: Split) -> Text {
  match blocker {
    :no_usable_rows => "Every row had to be dropped. {describe_drops(dataset, split)}"
    :one_group => "All the usable rows are in one group, so nothing is left to test on. It needs rows from a separate source."
    :too_brief => "No row comes a whole gap after one that it isn’t linked to. It needs a shorter gap, or a longer record."
    :choice(clash) =>
      explain_clash(clash, answers.named else panic("a clash is with a choice"), dataset, split)
  }
}

fn explain_clash(clash: Clash, named: Named, dataset: Dataset, split: Split) -> Text {
  value = named.phrase(dataset)
  match clash {
    :all_dropped => "No row with {value} can be tested, since every one had to be dropped. {describe_drops(dataset, split, only_named: true)}"
    :nothing_to_train => "Every usable row has {value}, or is linked to one that has, so this leaves nothing to train on."
    :too_early => "No row with {value} can be tested, since even the latest leaves nothing to train on. Training needs a row without that value, which comes a whole gap earlier and isn’t linked to those that are tested."
  }
}

// Says what she named, and what became of its rows.
pub fn describe_named(named: Named, dataset: Dataset, split: Split) -> Text {
  tested = split.named_tested()
  dropped = split.facts.named.count(it => it) - tested
  rest: Text = if dropped == 0 {
    ""
  } else {
    " {dropped.with_noun("more is", "more are")} dropped."
  }

  "{named.phrase(dataset)} is named for the test. {rows(tested)} of {named.label(dataset)} {if tested == 1 { "is" } else { "are" }} tested, and none is trained on.{rest}"
}

pub fn explain_balance(goal: Goal) -> Text {
  (share, has_outcome) = (goal.share, goal.strata.labels.size > 1)
  outcomes: Text = if has_outcome {
    ", and of {balanced_parts(goal.strata)} within {outcome_tolerance} points"
  } else {
    ""
  }

  // In a larger test, the points are the stricter limit.
  least: Text = if has_outcome and share < 2 * outcome_tolerance {
    " {if goal.strata.are_merged() { "Any one of those" } else { "Each outcome" }} also needs at least {F64(share) / 2.0}% of its rows in the test, which is half of that share."
  } else {
    ""
  }

  "A split counts as balanced if the test’s share of the rows is within {size_tolerance} points of {share}%{outcomes}.{least} Those limits are rounded outward to whole rows, and neither side may be left with none."
}

pub fn explain_reason(reason: Reason, dataset: Dataset) -> Text {
  match reason {
    :flawed(:ragged) => "wrong number of cells"
    :flawed(:no_outcome) => "no outcome"
    :flawed(:blank(column)) => "no {dataset.columns[column].name}"
    :no_time => "no readable time"
    :in_gap => "inside the gap"
    :early_in_test_group => "too early to test, but linked to test rows"
    :late_in_training_group => "too late to train on, but linked to training rows"
    :early_and_named => "too early to test, but has the value named for the test"
  }
}

pub fn describe_drops(dataset: Dataset, split: Split, only_named: Bool = false) -> Text {
  var counts = Map<Text, Int>()
  for row, fate in split.fates {
    if fate is :dropped(reason) and (not only_named or split.facts.is_named(row)) {
      counts.get_or_insert(explain_reason(reason, dataset), 0) += 1
    }
  }

  if counts.size == 0 { return "No row was dropped." }
  "Dropped: {counts.map((reason, count) => "{rows(count)} ({reason})").join("; ")}."
}

// Says what a row in a chain has in common with the one before it.
pub fn describe_hop(hop: Hop, dataset: Dataset) -> Text {
  match hop.cause {
    :column(at) => describe_hop_within(at, hop, dataset)
    :pair(pair) => describe_hop_across(pair, hop, dataset)
    :twins => "is its twin"
  }
}

fn describe_hop_within(at: Size, hop: Hop, dataset: Dataset) -> Text {
  column = dataset.columns[at]
  code = column.codes[hop.row] else return "also has no {name(dataset, at)}"
  if column.kind is :dates { return "has its {name(dataset, at)} on the same day" }
  "has the same {name(dataset, at)}, {quoted(column.label(column.values[code]))}"
}

// Each column's own link is followed first, so this hop goes from one column to the other.
fn describe_hop_across(pair: Pair, hop: Hop, dataset: Dataset) -> Text {
  ways = [(pair.first, pair.second), (pair.second, pair.first)]
  for (to, from) in ways {
    (column, other) = (dataset.columns[to], dataset.columns[from])
    if not is_same_value(column, hop.row, other, hop.before) { continue }
    source = "row {hop.before + 1}’s {name(dataset, from)}"
    if column.kind is :dates {
      return "has its {name(dataset, to)} on the same day as {source}"
    }

    return "has {source}, {quoted(other.cells[hop.before].trim())}, as its {name(dataset, to)}"
  }

  (to, from) = if dataset.columns[pair.first].codes[hop.row] is none { ways[0] } else { ways[1] }
  "has no {name(dataset, to)}, as row {hop.before + 1} has no {name(dataset, from)}"
}

// The warning that one group swallows nearly everything, and what would break that group up.
pub data Giant { note: Note, first_row: Size, ways_out: List<Alternative> }

// The group of each usable row. One that's dropped only for the gap or its period is usable.
spec fn groups_of_usable_rows(split: Split) -> [Size] {
  range_list(0, split.fates.size)
    .filter(row => split.fates[row] is not :dropped(:flawed(_) | :no_time))
    .map(row => split.facts.groups[row])
}

pub fn giant_warning(dataset: Dataset, answers: Answers, split: Split) -> Giant? {
  spec usable = groups_of_usable_rows(split)
  spec is_swallowed = any group in usable {
    100 * usable.count(it => it == group) >= 80 * usable.size
  }

  claim (result is not none) == (usable.size >= 2 and is_swallowed)

  // The facts and the fates agree on which rows are usable.
  spec is_usable = split.facts.usability()
  proof filter_same(
    range_list(0, split.fates.size),
    row => is_usable[row],
    row => split.fates[row] is not :dropped(:flawed(_) | :no_time),
  )

  counted = try find_giant(split.facts)
  columns = linking_columns(dataset, answers)
  is_across = split.facts.links.any(link => link.cause is :pair(_))
  cause = match columns.size {
    0 => "are twins"
    1 => "are tied together by their {names(dataset, columns)}"
    _ if is_across => "are chained together within and across {names(dataset, columns)}"
    else => "are chained together by {names(dataset, columns)}"
  }

  share = percent(counted.largest, counted.row_count)
  outside = (counted.row_count - counted.largest).with_noun("usable row is", "usable rows are")
  Giant {
    note: Note {
      title: "One group swallows nearly everything",
      text: "{rows(counted.largest)}, or {share} of the usable rows, {cause}. They can’t be parted, and {outside} outside that group.",
    },
    first_row: counted.largest_group,
    ways_out: ways_out(split.facts),
  }
}

pub fn name_cause(cause: Cause, dataset: Dataset) -> Text {
  match cause {
    :column(at) => name(dataset, at)
    :pair(pair) => pair_names(dataset, pair)
    :twins => "twins"
  }
}

pub fn describe_way_out(way: Alternative, dataset: Dataset) -> Text {
  link = "{if way.cause is :pair(_) { "across" } else { "by" }} {name_cause(way.cause, dataset)}"
  Census { row_count, group_count, largest, .. } = way.census
  "Without linking {link}, the usable rows would form {wording.groups(group_count)}, the largest with {percent(largest, row_count)} of them."
}

// Where she'll find folds, unless no number of them was found to work.
pub fn point_to_folds(folding: Folding) -> Text? {
  match folding {
    :made(folds) => "the {folds.size} folds in the download"
    :refused(refusal) if refusal.offer is none => none
    else => "the folds that the page makes if you choose a number under “Folds to tune with”"
  }
}

// Warnings that don't stop the split from being used.
pub fn cautions(advice: Advice, folding: Folding) -> List<Note> {
  split = advice.split
  var notes = List<Note>()
  if one_sided_warning(split, advice.goal.strata) is some(note) { notes.push(note) }
  test_groups = split.group_count(:test)
  if 0 < test_groups < enough_test_groups {
    remedy = point_to_folds(folding).map(folds => " Also cross-validate, with {folds}.") else ""
    notes.push(Note {
      title: "The test rests on just {wording.groups(test_groups)}",
      text: "Expect the score to swing with which are tested.{remedy}",
    })
  }

  if split.dropped_count() * 100 >= split.fates.size * heavy_loss_percent {
    notes.push(Note {
      title: "{percent(split.dropped_count(), split.fates.size)} of the rows are dropped",
      text: "Check that those which are left still stand for real use. Each dropped row is listed with its reason.",
    })
  }

  notes
}
