// Works out which questions a table raises, in the order that they're asked.
import ./answers { Answers }
import ./coding { has_repeat }
import ./dataset { Dataset }
import ./groups { Cause }
import ./guesses { likely_sources }
import ./pairs { Pair, is_in_question, pairs_in_question }

// Any more columns than this share one question, so that a wide table isn't a chore.
const most_asked_singly = 6

pub type Question =
  | purpose
  | timing
  | outcome
  | column(Size)
  | other_columns
  | pair(Pair)
  | blanks
  | set_aside
  | twins
  | share

pub fn questions(dataset: Dataset, answers: Answers) -> List<Question> {
  claim if suspects(dataset, answers) returns singly {
    every question: Question {
      result.has(question) == match question {
        :purpose | :outcome | :set_aside | :share => true
        :timing => answers.purpose == :forecast
        :column(at) => singly.has(at)
        :other_columns => leaves_some(singly, dataset, answers)
        :pair(pair) => is_in_question(pair, dataset, answers)
        :blanks => answers.has_linking_blanks(dataset)
        :twins => has_repeat(dataset.twin_codes)
      }
    }
  }

  var raised: List<Question> = [:purpose]
  if answers.purpose == :forecast { raised.push(:timing) }
  raised.push(:outcome)
  raised.append(column_questions(suspects(dataset, answers)))
  if not other_columns(dataset, answers).is_empty() { raised.push(:other_columns) }
  raised.append(pair_questions(dataset, answers))
  if not answers.columns_with_blanks(dataset).is_empty() { raised.push(:blanks) }
  raised.push(:set_aside)
  if dataset.twin_count() > 0 { raised.push(:twins) }
  raised.push(:share)
  raised
}

fn column_questions(columns: [Size]) -> List<Question> {
  claim every question: Question {
    result.has(question) == (question is :column(at) and columns.has(at))
  }

  columns.map(at => :column(at))
}

fn pair_questions(dataset: Dataset, answers: Answers) -> List<Question> {
  claim every question: Question {
    result.has(question) == (question is :pair(pair) and is_in_question(pair, dataset, answers))
  }

  pairs_in_question(dataset, answers).map(pair => :pair(pair))
}

pub fn is_answered(question: Question, dataset: Dataset, answers: Answers) -> Bool {
  match question {
    :purpose => answers.purpose is not none
    :timing => answers.timing is not none
    :outcome => answers.outcome == :nothing or answers.outcome_column() is not none
    :column(column) => answers.novelty.has(column)
    :other_columns => other_columns(dataset, answers).all(column => answers.novelty.has(column))
    :pair(pair) => answers.name_the_same.has(pair)
    :blanks => answers.blanks_in(dataset) is not none
    :set_aside => answers.set_aside == dataset.set_aside
    :twins => answers.links_twins_in(dataset) is not none
    :share => answers.share is not none
  }
}

spec fn needs_asking(at: Int, dataset: Dataset, answers: Answers) -> Bool {
  is_time = answers.purpose == :forecast and answers.timing?.column == at
  is_outcome = answers.outcome is some(:column(outcome)) and outcome == at
  dataset.columns.get(at) is some(column)
    and has_repeat(column.codes)
    and not (is_time or is_outcome)
}

// Whether a column that needs asking about isn't one of these.
spec fn leaves_some(columns: [Size], dataset: Dataset, answers: Answers) -> Bool {
  any at, _ in dataset.columns { needs_asking(at, dataset, answers) and not columns.has(at) }
}

// Whether she has given an answer that was about every blank in a column that links rows.
spec fn knows_blanks(dataset: Dataset, answers: Answers) -> Bool {
  answers.blanks is some(blanks) and every at, column in dataset.columns {
    every row, code in column.codes {
      if answers.links_by(at) and code is none { blanks.was_about(at, row) }
    }
  }
}

// Whether she has said all that a split depends on. A column that she hadn't been asked about would
// link nothing, and could leak. So could twins that were sought by a guess of the page's own.
spec fn is_complete(dataset: Dataset, answers: Answers) -> Bool {
  knows_columns = every at, _ in dataset.columns {
    if needs_asking(at, dataset, answers) { answers.novelty.has(at) }
  }

  knows_pairs = every pair: Pair {
    if is_in_question(pair, dataset, answers) { answers.name_the_same.has(pair) }
  }

  knows_columns
    and knows_pairs
    and (not answers.has_linking_blanks(dataset) or knows_blanks(dataset, answers))
    and answers.purpose is not none
    and (answers.timing is not none or answers.purpose != :forecast)
    and (answers.outcome == :nothing or answers.outcome_column() is not none)
    and answers.set_aside == dataset.set_aside
    and (not has_repeat(dataset.twin_codes)
      or (answers.twins is some(twins) and twins.knows_twins(dataset.twin_codes)))
    and answers.share is not none
}

pub fn first_unanswered(dataset: Dataset, answers: Answers) -> Question? {
  claim (result is none) == is_complete(dataset, answers)

  raised = questions(dataset, answers)

  // Each thing that's needed has its question among them.
  prove raised.has(:purpose)
    and raised.has(:outcome)
    and raised.has(:set_aside)
    and raised.has(:share)
  prove if answers.purpose == :forecast { raised.has(:timing) }
  prove if answers.has_linking_blanks(dataset) { raised.has(:blanks) }
  prove if has_repeat(dataset.twin_codes) { raised.has(:twins) }
  prove every pair: Pair {
    if is_in_question(pair, dataset, answers) { raised.has(:pair(pair)) }
  }

  prove every at, _ in dataset.columns {
    if needs_asking(at, dataset, answers) { raised.has(:column(at)) or raised.has(:other_columns) }
  }

  raised.first_where(it => not is_answered(it, dataset, answers))
}

// The columns that could link rows. One that has a single value counts, since a model from one
// site can't be tested for use at another.
pub fn repeating_columns(dataset: Dataset, answers: Answers) -> List<Size> {
  claim every at: Size { result.has(at) == needs_asking(at, dataset, answers) }

  dataset.columns_where((at, column) => column.repeats() and not answers.is_time_or_outcome(at))
}

// The repeating columns that get a question each.
pub fn suspects(dataset: Dataset, answers: Answers) -> List<Size> {
  claim every at in result { needs_asking(at, dataset, answers) }

  var likely = likely_sources(repeating_columns(dataset, answers), dataset)
  likely.truncate(most_asked_singly)
  likely.sorted()
}

// The question that decides whether there's such a link.
pub fn question_about(cause: Cause, dataset: Dataset, answers: Answers) -> Question {
  match cause {
    :column(at) => if suspects(dataset, answers).has(at) { :column(at) } else { :other_columns }
    :pair(pair) => :pair(pair)
    :twins => :twins
  }
}

// The rest of the repeating columns, which are mostly measurements that match by chance.
pub fn other_columns(dataset: Dataset, answers: Answers) -> List<Size> {
  claim if suspects(dataset, answers) returns singly {
    every at: Size {
      result.has(at) == (needs_asking(at, dataset, answers) and not singly.has(at))
    }
  }

  claim if suspects(dataset, answers) returns singly {
    result.is_empty() == not leaves_some(singly, dataset, answers)
  }

  singly = suspects(dataset, answers)
  repeating_columns(dataset, answers).filter(at => not singly.has(at))
}
