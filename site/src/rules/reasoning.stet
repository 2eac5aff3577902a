// Explains the split step by step, in words that could go in a paper's methods.
import ./advice { Advice }
import ./answers { Answers, Novelty, Timing }
import ./census { take_census }
import ./dataset { Dataset }
import ./drop_findings { describe_drops }
import ./fold_findings { fold_reasoning, point_to_folds }
import ./folding { Folding }
import ./header { describe_renames }
import ./interview { repeating_columns }
import ./named_findings { describe_named }
import ./outcome_findings { describe_merging, explain_balance, one_sided_warning }
import ./pairs { Pair, pairs_in_question }
import ./row_answers { Blanks }
import ./split { Split, times_of }
import ./wording { Note, name, names, pair_names, percent, rows }

const most_named = 8

pub fn reasoning(
  dataset: Dataset,
  answers: Answers,
  advice: Advice,
  folding: Folding,
) -> List<Note> {
  var notes: List<Note> = [
    Note { title: "What the test stands in for", text: describe_use(dataset, answers) },
    Note { title: "Which rows are linked", text: describe_links(dataset, answers) },
    Note { title: "The groups", text: describe_groups(advice.split) },
  ]

  if answers.forecast_timing() is some(timing)
      and describe_time(dataset, timing, advice.split) is some(text) {
    notes.push(Note { title: "The order of time", text })
  }

  if answers.named is some(named) {
    text = describe_named(named, dataset, advice.split)
    notes.push(Note { title: "What’s named for the test", text })
  }

  if describe_merging(dataset, answers, advice.goal.strata) is some(text) {
    warning = one_sided_warning(advice.split, advice.goal.strata).map(it => " {it.text}") else ""
    notes.push(Note { title: "What’s balanced", text: "{text}{warning}" })
  }

  notes.push(Note { title: "The choice of sides", text: describe_sides(advice) })
  notes.push(Note { title: "What’s left out", text: describe_drops(dataset, advice.split) })
  notes.append(fold_reasoning(answers, advice, folding))
  if describe_renames(dataset, folding.folds().size) is some(text) {
    notes.push(Note { title: "What’s renamed", text })
  }

  notes.push(Note { title: "What a split can’t do", text: describe_limits(folding) })
  notes
}

fn describe_limits(folding: Folding) -> Text {
  tuning = point_to_folds(folding).map(folds => ", and tune with {folds}") else ""
  "It only knows the links that are in the table. Fit scaling, imputation and feature selection on the training rows alone{tuning}. Settle on the split before you look at a score."
}

fn describe_use(dataset: Dataset, answers: Answers) -> Text {
  outcome: Text = if answers.outcome_column() is some(at) {
    name(dataset, at)
  } else {
    "an outcome"
  }

  if answers.forecast_timing() is some(timing) {
    "The model will forecast {outcome}, so it’s tested only on rows whose {name(dataset, timing.column)} is later than any it has learned from."
  } else {
    "The model will predict {outcome} for new cases, so it’s tested only on cases that are as new to it as those will be."
  }
}

fn describe_links(dataset: Dataset, answers: Answers) -> Text {
  var sentences = List<Text>()
  for novelty in [Novelty.new, Novelty.unsure, Novelty.familiar] {
    columns = repeating_columns(dataset, answers).filter(at => answers.novelty.get(at) == novelty)
    if columns.is_empty() { continue }

    // Every column that links rows is named, but a wide table may have thousands that don't.
    listed = if novelty is :familiar and columns.size > most_named {
      "{columns.size.with_commas()} other repeating columns"
    } else {
      names(dataset, columns, last_word: "or")
    }

    sentences.push(match novelty {
      :new => "Rows that share their {listed} are linked, since that will be new in real use."
      :unsure => "Rows that share their {listed} are linked, since that may be new in real use."
      :familiar =>
        "A match in {listed} doesn’t link rows, since it doesn’t mark anything that will be new."
    })
  }

  blanks = answers.blanks_in(dataset)
  for pair in pairs_in_question(dataset, answers) {
    sentences.push(describe_pair(pair, blanks, dataset, answers))
  }

  if describe_blanks(blanks, dataset, answers) is some(sentence) { sentences.push(sentence) }
  if dataset.twin_count() > 0 {
    fate = if answers.links_twins_in(dataset) == true {
      "are linked to it"
    } else {
      "were taken to match by chance"
    }

    sentences.push("The {rows(dataset.twin_count())} that have a twin {fate}.")
  }

  if sentences.is_empty() { sentences.push("No column was found that could link rows.") }
  sentences.push("In looking for twins, {describe_set_aside(dataset)}.")
  sentences.join(" ")
}

fn describe_pair(pair: Pair, blanks: Blanks?, dataset: Dataset, answers: Answers) -> Text {
  both = pair_names(dataset, pair)
  if answers.name_the_same.get(pair) != true {
    return "A match across {both} doesn’t link rows, since they name different things."
  }

  links_blanks =
    blanks == :alike and [pair.first, pair.second].all(at => dataset.columns[at].blank_count() > 0)
  "Since {both} name the same things, a row with a value in one is linked to every row with that value in the other{if links_blanks { ", and blank counts as a value" } else { "" }}."
}

fn describe_set_aside(dataset: Dataset) -> Text {
  columns = dataset.set_aside
  match columns.size {
    0 => "every column was compared"
    1 => "{names(dataset, columns)} was set aside, since it only names or numbers the rows"
    else => "{names(dataset, columns)} were set aside, since they only name or number the rows"
  }
}

fn describe_blanks(blanks: Blanks?, dataset: Dataset, answers: Answers) -> Text? {
  columns = answers.columns_with_blanks(dataset)
  if columns.is_empty() { return none }
  treatment = match try blanks {
    :drop => "are dropped"
    :alike => "are linked to the others that lack it"
    :unrelated => "are kept, and aren’t linked by that blank"
  }

  "Rows with no {names(dataset, columns, last_word: "or")} {treatment}."
}

fn describe_groups(split: Split) -> Text {
  counted = take_census(split.facts.groups)
  if counted.largest == 1 {
    return "No two rows are linked, so each is a group of its own."
  }

  "Following every chain of links, the {rows(counted.row_count)} form {wording.groups(counted.group_count)}. The largest has {rows(counted.largest)}, or {percent(counted.largest, counted.row_count)}. No group has rows on both sides."
}

fn describe_time(dataset: Dataset, timing: Timing, split: Split) -> Text? {
  forecast = try split.facts.forecast
  last_trained = try times_of(:train, split.fates, forecast).max()
  first_tested = try times_of(:test, split.fates, forecast).min()
  periods = "By {name(dataset, timing.column)}, training ends at {timing.show(last_trained)} and the test starts at {timing.show(first_tested)}."
  lead = "That’s {timing.show_span(first_tested - last_trained)} later, and the gap asked for was {timing.show_span(timing.gap)}."
  loses_rows =
    split.fates.any(fate => fate is :dropped(:early_in_test_group | :late_in_training_group))
  if not loses_rows { return "{periods} {lead}" }
  "{periods} {lead} A group with rows in both periods keeps only those of its own side."
}

fn describe_sides(advice: Advice) -> Text {
  (split, goal) = (advice.split, advice.goal)
  totals = "Training has {rows(split.count(:train))} in {wording.groups(split.group_count(:train))}, and the test has {rows(split.count(:test))} in {wording.groups(split.group_count(:test))}."
  "{totals} {explain_balance(goal)} This is draw {goal.draw}, which the same table and answers will always give."
}
