// Puts the folds, their warnings and a refusal into words.
import ./advice { Advice }
import ./answers { Answers, Timing }
import ./balance { FoldCount, Sides, outcome_tolerance, size_tolerance }
import ./fold_tally { Miss, Part, Tally, tally_folds }
import ./folding { Folding, Refusal }
import ./outcome_findings { balanced_parts }
import ./rolling { EmptySide }
import ./sides { outcome_sides }
import ./strata { Strata }
import ./wording { Note, list, quoted, rows }

// Where she'll find folds, unless no number of them was found to work.
pub fn point_to_folds(folding: Folding) -> Text? {
  match folding {
    :made(folds) => "the {folds.size} folds in the download"
    :refused(refusal) if refusal.offer is none => none
    else => "the folds that the page makes if you choose a number under “Folds to tune with”"
  }
}

// What the reasoning says of the folds, with their warnings.
pub fn fold_reasoning(answers: Answers, advice: Advice, folding: Folding) -> List<Note> {
  match folding {
    :unasked => []
    :refused(refusal) => [refusal_note(refusal, answers)]
    :made(folds) => {
      tallies = tally_folds(folds, advice.split, advice.goal.strata)
      figures = tallies.map(tally => describe_tally(tally, answers, advice))
      [
        Note { title: "The folds", text: explain_folds(folds.size, answers, advice.goal.strata) },
        Note { title: "What each fold holds", text: figures.join(" ") },
      ] + fold_warnings(tallies, advice)
    }
  }
}

fn explain_folds(count: Size, answers: Answers, strata: Strata) -> Text {
  source =
    "The {count} folds are made of the training rows alone, and no group is on both sides of one."
  rule = if answers.forecast_timing() is some(timing) {
    explain_rolling(count, timing)
  } else {
    explain_dealing(count, answers.outcome_column() is not none, strata)
  }

  "{source} {rule} In the download, `fold_1` to `fold_{count}` say whether each training row is `fit`, `validate` or `unused`."
}

fn explain_dealing(count: Size, has_outcome: Bool, strata: Strata) -> Text {
  outcomes: Text = if has_outcome {
    ", and of {balanced_parts(strata)} that training has within {outcome_tolerance} points and at least half of that share"
  } else {
    ""
  }

  "Each group is validated in exactly one fold, and fitted in the rest. A fold counts as balanced if its share of the training rows is within {size_tolerance} points of one in {count}{outcomes}. As for the test, those limits are rounded outward to whole rows, and neither side may be left with none."
}

fn explain_rolling(count: Size, timing: Timing) -> Text {
  lead: Text = if timing.gap > 0 { "at least {timing.show_span(timing.gap)} " } else { "" }
  "They roll forward. In order of time, the training rows are cut into {count + 1} periods with about as many rows in each, though rows with the same time are never parted. Each fold validates one period, from the second on, and fits the rows that come {lead}before its start. A group with rows of both kinds goes to one side, and its others are unused. One in {count} of such groups is validated, rounded up, unless that leaves nothing to fit, and those that earlier folds validated least often go first."
}

fn describe_tally(tally: Tally, answers: Answers, advice: Advice) -> Text {
  (fitted, validated) =
    (describe_part(tally.fitted, answers), describe_part(tally.validated, answers))
  outcomes: Text = if answers.outcome_column() is none {
    ""
  } else {
    ": {list(validated_outcomes(tally, advice).map(((label, count)) => "{count.with_commas()} {quoted(label)}"))}"
  }

  "Fold {tally.number} fits {fitted}, and validates {validated}{outcomes}."
}

fn describe_part(part: Part, answers: Answers) -> Text {
  (size, times) =
    ("{rows(part.rows)} in {wording.groups(part.groups)}", time_phrases(part, answers))
  if times.is_empty() { size } else { "{size} ({times.join(" ")})" }
}

// When one side of a forecast's fold starts and ends.
pub fn time_phrases(part: Part, answers: Answers) -> List<Text> {
  (some(timing), some((first, last))) = (answers.forecast_timing(), part.times) else return []
  if first == last { return ["at {timing.show(first)}"] }
  ["from {timing.show(first)}", "to {timing.show(last)}"]
}

// Each outcome that a fold validates, with its number of rows.
pub fn validated_outcomes(tally: Tally, advice: Advice) -> List<(Text, Int)> {
  labels = advice.goal.strata.labels
  List
    .filled_by(labels.size, at => (labels[at], tally.validated.outcomes[at]))
    .filter(it => it.1 > 0)
}

// `tallies` has all of the folds.
pub fn fold_warnings(tallies: [Tally], advice: Advice) -> List<Note> {
  [imbalance_warning(tallies, advice), lack_warning(tallies, advice)].filter_map(note => note)
}

fn imbalance_warning(tallies: [Tally], advice: Advice) -> Note? {
  if advice.split.facts.forecast is not none { return none }
  misses = tallies.filter_map(tally => (tally.number, try tally.miss(FoldCount(tallies.size))))
  if misses.is_empty() { return none }
  Note {
    title: "{name_folds(misses.map(it => it.0), "isn’t", "aren’t")} balanced",
    text: misses.map(((number, miss)) => explain_miss(number, miss, advice)).join(" "),
  }
}

fn explain_miss(number: Int, miss: Miss, advice: Advice) -> Text {
  kind: Text = if miss.outcome is some(at) {
    " with the outcome {quoted(advice.goal.strata.labels[at])}"
  } else {
    ""
  }

  if miss.total == 1 {
    return "Fold {number} can’t have the only training row{kind} on both sides."
  }

  (low, high) = (miss.window.low.with_commas(), miss.window.high.with_commas())
  wanted = if low == high { low } else { "{low} to {high}" }
  "Fold {number} validates {miss.validated.with_commas()} of the {miss.total.with_commas()} training rows{kind}, where {wanted} would be balanced."
}

fn lack_warning(tallies: [Tally], advice: Advice) -> Note? {
  outcomes = outcome_sides(advice.split, advice.goal.strata)
  var numbers = List<Int>(), sentences = List<Text>()
  for tally in tallies {
    lacks = [
      describe_lack("fits", tally.fitted, outcomes, advice),
      describe_lack("validates", tally.validated, outcomes, advice),
    ].filter_map(lack => lack)
    if lacks.is_empty() { continue }
    numbers.push(tally.number)
    sentences.push("Fold {tally.number} {lacks.join(", and ")}.")
  }

  if numbers.is_empty() { return none }
  Note {
    title: "{name_folds(numbers, "lacks", "lack")} an outcome that training has",
    text: sentences.join(" "),
  }
}

// `outcomes` has the split's rows of each.
fn describe_lack(verb: Str, part: Part, outcomes: [Sides], advice: Advice) -> Text? {
  var lacking = List<Text>()
  for at, label in advice.goal.strata.labels {
    if outcomes[at].train > 0 and part.outcomes[at] == 0 { lacking.push(quoted(label)) }
  }

  if lacking.is_empty() { return none }
  "{verb} no row with the outcome {list(lacking, last_word: "or")}"
}

fn name_folds(numbers: [Int], singular_verb: Str, plural_verb: Str) -> Text {
  listed = list(numbers.map(number => "{number}"))
  if numbers.size == 1 { "Fold {listed} {singular_verb}" } else { "Folds {listed} {plural_verb}" }
}

pub fn refusal_note(refusal: Refusal, answers: Answers) -> Note {
  why = match refusal.hitch {
    :too_few_groups(found) =>
      "Training has only {wording.groups(found)}, and each fold needs one of its own to validate."
    :empty_side(side) =>
      explain_empty_side(side, answers.forecast_timing() else panic("only a forecast rolls"))
  }

  offer: Text = if refusal.offer is some(count) {
    "The largest smaller number that works is {count}."
  } else {
    "No smaller number works."
  }

  Note {
    title: "{refusal.count} folds can’t be made",
    text: "{why} {offer} The split can still be downloaded, with no folds.",
  }
}

fn explain_empty_side(side: EmptySide, timing: Timing) -> Text {
  (fold, start) = ("Fold {side.number}", timing.show(side.start))
  lead = if timing.gap > 0 { "a whole gap before" } else { "before" }
  match side.lack {
    :nothing_to_fit => "{fold} would have nothing to fit, since its period would start at {start}, and no training row comes {lead} that."
    :nothing_to_validate => "{fold} would have nothing to validate, since its period and the next would both start at {start}."
    :one_group => "{fold} would have an empty side, since all the rows that it could fit or validate are in one group."
  }
}
