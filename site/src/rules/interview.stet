// Works out which questions a table raises, in the order that they're asked.
import ./answers { Answers, Blanks }
import ./coding { has_repeat, tally }
import ./column { Column }
import ./dataset { Dataset }
import ./groups { Cause }
import ./pairs { Pair, is_in_question, pairs_in_question }

// Any more columns than this share one question, so that a wide table isn't a chore.
const most_asked_singly = 6

// A column with one of these words in its name probably says where a row came from.
const source_words: List<Str> = [
  "id", "site", "device", "patient", "subject", "participant", "person", "user", "customer",
  "hospital", "clinic", "center", "centre", "school", "store", "lab", "batch", "session", "sensor",
  "station", "scanner", "camera", "machine", "household", "family", "author", "speaker", "animal",
  "plot", "plate", "run", "trial", "group", "cohort", "source",
]

const outcome_words: List<Str> = [
  "label", "target", "outcome", "class", "diagnosis", "result", "y", "response",
]

pub type Question =
  | purpose
  | timing
  | outcome
  | column(Size)
  | other_columns
  | pair(Pair)
  | blanks
  | set_aside
  | twins
  | share

pub fn questions(dataset: Dataset, answers: Answers) -> List<Question> {
  claim if suspects(dataset, answers) returns singly {
    every question: Question {
      result.has(question) == match question {
        :purpose | :outcome | :set_aside | :share => true
        :timing => answers.purpose == :forecast
        :column(at) => singly.has(at)
        :other_columns => leaves_some(singly, dataset, answers)
        :pair(pair) => is_in_question(pair, dataset, answers)
        :blanks => has_linking_blanks(dataset, answers)
        :twins => has_repeat(dataset.twin_codes)
      }
    }
  }

  var asked: List<Question> = [:purpose]
  if answers.purpose == :forecast { asked.push(:timing) }
  asked.push(:outcome)
  asked.append(column_questions(suspects(dataset, answers)))
  if not other_columns(dataset, answers).is_empty() { asked.push(:other_columns) }
  asked.append(pair_questions(dataset, answers))
  if not columns_with_blanks(dataset, answers).is_empty() { asked.push(:blanks) }
  asked.push(:set_aside)
  if twin_count(dataset) > 0 { asked.push(:twins) }
  asked.push(:share)
  asked
}

fn column_questions(columns: [Size]) -> List<Question> {
  claim every question: Question {
    result.has(question) == (question is :column(at) and columns.has(at))
  }

  columns.map(at => :column(at))
}

fn pair_questions(dataset: Dataset, answers: Answers) -> List<Question> {
  claim every question: Question {
    result.has(question) == (question is :pair(pair) and is_in_question(pair, dataset, answers))
  }

  pairs_in_question(dataset, answers).map(pair => :pair(pair))
}

pub fn is_answered(question: Question, dataset: Dataset, answers: Answers) -> Bool {
  match question {
    :purpose => answers.purpose is not none
    :timing => answers.timing is not none
    :outcome => answers.outcome == :nothing or answers.outcome_column() is not none
    :column(column) => answers.novelty.has(column)
    :other_columns => other_columns(dataset, answers).all(column => answers.novelty.has(column))
    :pair(pair) => answers.name_the_same.has(pair)
    :blanks => answers.blanks is not none and was_asked_about_blanks(dataset, answers)
    :set_aside => answers.set_aside == dataset.set_aside
    :twins => answers.links_twins is not none and answers.asked.has_all_twins(dataset.twin_codes)
    :share => answers.share is not none
  }
}

// Whether she was asked about every blank in a column that links rows.
spec fn knows_blanks(dataset: Dataset, answers: Answers) -> Bool {
  every at, column in dataset.columns {
    every row, code in column.codes {
      if answers.links_by(at) and code is none { answers.asked.has_blank(at, row) }
    }
  }
}

fn was_asked_about_blanks(dataset: Dataset, answers: Answers) -> Bool {
  claim result == knows_blanks(dataset, answers)

  linking_columns(dataset, answers)
    .all(at => answers.asked.has_all_blanks(at, dataset.columns[at].codes))
}

pub fn answer_blanks(edit answers: Answers, blanks: Blanks, dataset: Dataset) {
  columns = columns_with_blanks(dataset, answers)
  answers.blanks = blanks
  answers.asked.note_blanks(columns, dataset)
}

pub fn answer_twins(edit answers: Answers, are_linked: Bool, dataset: Dataset) {
  answers.links_twins = are_linked
  answers.asked.note_twins(dataset)
}

// Her answers, less any that would speak for blanks or twins that she wasn't asked about.
pub fn in_force(take answers: Answers, dataset: Dataset) -> Answers {
  if not is_answered(:blanks, dataset, answers) { answers.blanks = none }
  if not is_answered(:twins, dataset, answers) { answers.links_twins = none }
  answers
}

spec fn needs_asking(at: Int, dataset: Dataset, answers: Answers) -> Bool {
  is_time = answers.purpose == :forecast and answers.timing?.column == at
  is_outcome = answers.outcome is some(:column(outcome)) and outcome == at
  dataset.columns.get(at) is some(column)
    and has_repeat(column.codes)
    and not (is_time or is_outcome)
}

// Whether a column that needs asking about isn't one of these.
spec fn leaves_some(columns: [Size], dataset: Dataset, answers: Answers) -> Bool {
  any at, _ in dataset.columns { needs_asking(at, dataset, answers) and not columns.has(at) }
}

spec fn has_linking_blanks(dataset: Dataset, answers: Answers) -> Bool {
  any at, column in dataset.columns { answers.links_by(at) and column.codes.has(none) }
}

// Whether she has said all that a split depends on. A column that she hadn't been asked about would
// link nothing, and could leak. So could twins that were sought by a guess of the page's own.
spec fn is_complete(dataset: Dataset, answers: Answers) -> Bool {
  knows_columns = every at, _ in dataset.columns {
    if needs_asking(at, dataset, answers) { answers.novelty.has(at) }
  }

  knows_pairs = every pair: Pair {
    if is_in_question(pair, dataset, answers) { answers.name_the_same.has(pair) }
  }

  knows_columns
    and knows_pairs
    and (not has_linking_blanks(dataset, answers)
      or (answers.blanks is not none and knows_blanks(dataset, answers)))
    and answers.purpose is not none
    and (answers.timing is not none or answers.purpose != :forecast)
    and (answers.outcome == :nothing or answers.outcome_column() is not none)
    and answers.set_aside == dataset.set_aside
    and (not has_repeat(dataset.twin_codes)
      or (answers.links_twins is not none and answers.asked.knows_twins(dataset.twin_codes)))
    and answers.share is not none
}

pub fn first_unanswered(dataset: Dataset, answers: Answers) -> Question? {
  claim (result is none) == is_complete(dataset, answers)

  asked = questions(dataset, answers)

  // Each thing that's needed has its question among them.
  prove asked.has(:purpose) and asked.has(:outcome) and asked.has(:set_aside) and asked.has(:share)
  prove if answers.purpose == :forecast { asked.has(:timing) }
  prove if has_linking_blanks(dataset, answers) { asked.has(:blanks) }
  prove if has_repeat(dataset.twin_codes) { asked.has(:twins) }
  prove every pair: Pair {
    if is_in_question(pair, dataset, answers) { asked.has(:pair(pair)) }
  }

  prove every at, _ in dataset.columns {
    if needs_asking(at, dataset, answers) { asked.has(:column(at)) or asked.has(:other_columns) }
  }

  asked.first_where(it => not is_answered(it, dataset, answers))
}

pub fn positions_where(dataset: Dataset, is_wanted: fn(Size, Column) -> Bool) -> List<Size> {
  var found = List<Size>()
  for at, column in dataset.columns {
    if is_wanted(at, column) { found.push(at) }
  }

  found
}

// The columns that could link rows. One that has a single value counts, since a model from one
// site can't be tested for use at another.
pub fn repeating_columns(dataset: Dataset, answers: Answers) -> List<Size> {
  claim every at: Size { result.has(at) == needs_asking(at, dataset, answers) }

  positions_where(dataset, (at, column) => column.repeats() and not answers.is_time_or_outcome(at))
}

// The repeating columns that get a question each.
pub fn suspects(dataset: Dataset, answers: Answers) -> List<Size> {
  claim every at in result { needs_asking(at, dataset, answers) }

  var likely = repeating_columns(dataset, answers).filter(at => {
    column = dataset.columns[at]
    column.name_has(source_words) or (column.kind is not :numbers and column.values.size > 2)
  })

  likely.sort_by(at => not dataset.columns[at].name_has(source_words))
  likely.truncate(most_asked_singly)
  likely.sorted()
}

// The question that decides whether there's such a link.
pub fn question_about(cause: Cause, dataset: Dataset, answers: Answers) -> Question {
  match cause {
    :column(at) => if suspects(dataset, answers).has(at) { :column(at) } else { :other_columns }
    :pair(pair) => :pair(pair)
    :twins => :twins
  }
}

// The rest of the repeating columns, which are mostly measurements that match by chance.
pub fn other_columns(dataset: Dataset, answers: Answers) -> List<Size> {
  claim if suspects(dataset, answers) returns singly {
    every at: Size {
      result.has(at) == (needs_asking(at, dataset, answers) and not singly.has(at))
    }
  }

  claim if suspects(dataset, answers) returns singly {
    result.is_empty() == not leaves_some(singly, dataset, answers)
  }

  asked = suspects(dataset, answers)
  repeating_columns(dataset, answers).filter(at => not asked.has(at))
}

pub fn linking_columns(dataset: Dataset, answers: Answers) -> List<Size> {
  claim every at: Size {
    result.has(at) == (at < dataset.columns.size and answers.links_by(at))
  }

  positions_where(dataset, (at, _) => answers.links_by(at))
}

pub fn columns_with_blanks(dataset: Dataset, answers: Answers) -> List<Size> {
  claim every at: Size {
    result.has(at)
      == (dataset.columns.get(at) is some(column)
        and answers.links_by(at)
        and column.codes.has(none))
  }

  claim result.is_empty() == not has_linking_blanks(dataset, answers)

  linking_columns(dataset, answers).filter(at => dataset.columns[at].blank_count() > 0)
}

// How many rows have a twin.
pub fn twin_count(dataset: Dataset) -> Int {
  claim (result > 0) == has_repeat(dataset.twin_codes)

  tally(dataset.twin_codes).sum(value => if value.row_count > 1 { value.row_count } else { 0 })
}

// The columns that could put rows in order, with dates first and then months.
pub fn time_columns(dataset: Dataset) -> List<Size> {
  dated = positions_where(dataset, (_, it) => it.dating_as_time is not none)
  plain = positions_where(dataset, (_, it) => it.dating_as_time is none and it.kind is :numbers)
  dated.sorted_by(at => dataset.columns[at].dating() is none) + plain
}

// The columns to tick as only naming or numbering the rows. The table's own guess can't know that
// she forecasts by some digits, which makes them dates.
pub fn likely_names(dataset: Dataset, answers: Answers) -> List<Size> {
  answers.set_aside else dataset.set_aside.filter(at => answers.dating_of(at, dataset) is none)
}

// A column that's named like an outcome, or else the last.
pub fn likely_outcome(dataset: Dataset, answers: Answers) -> Size? {
  possible = positions_where(dataset, (at, _) => not answers.is_time_column(at))
  possible.first_where(at => dataset.columns[at].name_has(outcome_words)) else possible.last()
}

// The answers that still apply after she has changed the table. If its columns are others, only the
// value that she named can.
pub fn carry_over(answers: Answers, before: Dataset, after: Dataset) -> Answers {
  named = answers.named?.carried_over(before, answers, after)
  if before.names() != after.names() { return Answers { named } }
  var kept = copy answers
  kept.named = named
  kept.asked = answers.asked.carried_over(before, after)
  kept.novelty.retain((at, _) => after.columns[at].repeats())

  // New times may be written another way, so she has to see how they're read.
  if answers.timing is some(timing)
      and before.columns[timing.column].cells != after.columns[timing.column].cells {
    kept.timing = none
  }

  if time_columns(after).is_empty() and answers.purpose == :forecast { kept.purpose = none }
  kept
}
