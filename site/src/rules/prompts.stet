// What each question says, and how its answer is summed up afterward.
import ./answers { Answers, Novelty, Timing }
import ./dataset { Dataset }
import ./interview { Question, other_columns }
import ./pairs { Pair, shared_value }
import ./row_answers { Blanks }
import ./wording { name, names, pair_names, quoted, rows }

// `topic` is a word or two for the list of questions.
pub data Prompt { topic: Text, title: Text, detail: Text }

pub fn prompt(question: Question, dataset: Dataset, answers: Answers) -> Prompt {
  match question {
    :purpose => Prompt {
      topic: "Use",
      title: "How will the model be used?",
      detail: "A test is only honest if it’s like real use, so the split starts from there.",
    }
    :timing => Prompt {
      topic: "Time",
      title: "How far ahead will it forecast?",
      detail: "Count the wait for an outcome to be known, too. Every training row will precede every test row by at least this gap.",
    }
    :outcome => Prompt {
      topic: "Outcome",
      title: "Which column will it predict?",
      detail: "Each side should get its share of every outcome.",
    }
    :column(column) => column_prompt(dataset, column)
    :other_columns => Prompt {
      topic: "Other columns",
      title: "Does any of these name something that will be new?",
      detail: "They repeat too, perhaps only by chance. Tick one if it names a source of rows, such as a batch, that the model won’t have met.",
    }
    :pair(pair) => pair_prompt(dataset, pair)
    :blanks => blanks_prompt(dataset, answers)
    :set_aside => Prompt {
      topic: "Row names",
      title: "Which columns only name or number the rows?",
      detail: "A file name or an index makes two copies of a row look different. The ticked columns are set aside in looking for twins. The first ticks are a guess, so check them.",
    }
    :twins => Prompt {
      topic: "Twins",
      title: "{rows(dataset.twin_count())} have a twin. Are they copies?",
      detail: "Each matches another row in every column, apart from any that only give it a name or a number.",
    }
    :share => Prompt {
      topic: "Test size",
      title: "How much should be held back for the test?",
      detail: "A larger test gives a steadier score, and leaves less to learn from.",
    }
  }
}

fn column_prompt(dataset: Dataset, at: Size) -> Prompt {
  (column, topic) = (dataset.columns[at], name(dataset, at))
  shared = column.values.sum(value => if value.row_count > 1 { value.row_count } else { 0 })
  noun = if column.kind is :dates { "day" } else { "value" }
  Prompt {
    title: "In real use, will the {topic} be one that the model has never met?",
    detail: "It has {column.values.size.with_noun(noun, "{noun}s")}, and {rows(shared)} share theirs with another row.",
    topic,
  }
}

fn pair_prompt(dataset: Dataset, pair: Pair) -> Prompt {
  topic = pair_names(dataset, pair)
  value = shared_value(dataset.columns[pair.first], dataset.columns[pair.second])
    else panic("a pair is only asked about if it shares a value")
  Prompt {
    title: "Do {topic} name the same things?",
    detail: "Both have {quoted(value)}. A drug is the same drug in either of two columns, but site 3 needn’t be device 3.",
    topic,
  }
}

fn blanks_prompt(dataset: Dataset, answers: Answers) -> Prompt {
  columns = answers.columns_with_blanks(dataset)
  var count = 0
  for row in 0..dataset.row_count() {
    if columns.any(at => dataset.columns[at].codes[row] is none) { count += 1 }
  }

  Prompt {
    topic: "Blanks",
    title: "{count.with_noun("row has", "rows have")} no {names(dataset, columns, last_word: "or")}. What should be done?",
    detail: "The cell is empty, or says something like NA, so there’s no telling which rows it’s related to.",
  }
}

// Says how a time column has been read, so that she can see if it's been misread.
pub fn describe_reading(cells: [Text], timing: Timing) -> Text {
  times = cells.filter_map(cell => timing.read(cell))
  (some(first), some(last)) =
    (times.min(), times.max()) else return "None of its cells can be read."
  span = "It runs from {timing.show(first)} to {timing.show(last)}."
  if times.size == cells.size { return span }
  "{span} {rows(cells.size - times.size)} can’t be read, and will be dropped."
}

pub data Option { label: Str, meaning: Str }

pub table novelty_option(novelty: Novelty) -> Option {
  :new      => Option { label: "Yes, a new one", meaning: "Rows that share one stay on the same side." }
  :familiar => Option { label: "No, the same ones", meaning: "They may appear on both sides, as they will in real use." }
  :unsure   => Option { label: "Not sure, or a mix", meaning: "They’re kept together, to be safe." }
}

pub table blanks_option(blanks: Blanks) -> Option {
  :drop      => Option { label: "Drop them", meaning: "This is safest, since they could belong with anything." }
  :alike     => Option { label: "Treat blank as one value", meaning: "They probably come from one source, so they stay together." }
  :unrelated => Option { label: "Keep them, unlinked", meaning: "Each has a source of its own." }
}

// Returns none if there's no answer to sum up.
pub fn summary(question: Question, dataset: Dataset, answers: Answers) -> Text? {
  match question {
    :purpose => if try answers.purpose is :forecast { "Forecasting" } else { "Judging new cases" }
    :timing => {
      timing = try answers.timing
      "{name(dataset, timing.column)}, with a gap of {timing.show_span(timing.gap)}"
    }
    :outcome => if answers.outcome == :nothing {
      "Not in the table"
    } else {
      name(dataset, try answers.outcome_column())
    }
    :column(column) => match try answers.novelty.get(column) {
      :new => "New in real use"
      :familiar => "The same ones"
      :unsure => "Not sure, so taken as new"
    }
    :other_columns => {
      columns = other_columns(dataset, answers)
      if not columns.all(column => answers.novelty.has(column)) { return none }
      new = columns.filter(column => answers.links_by(column))
      if new.is_empty() { "Nothing new" } else { "New: {names(dataset, new)}" }
    }
    :pair(pair) => if try answers.name_the_same.get(pair) {
      "The same things"
    } else {
      "Different things"
    }
    :blanks => blanks_option(try answers.blanks_in(dataset)).label
    :set_aside => {
      columns = try answers.set_aside
      if columns.is_empty() { "None" } else { names(dataset, columns) }
    }
    :twins => if try answers.links_twins_in(dataset) { "Kept together" } else { "A coincidence" }
    :share => "{try answers.share}%"
  }
}
