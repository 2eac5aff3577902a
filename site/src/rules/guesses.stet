// Guesses at what each column is, so that the likeliest are offered first. She has the last word.
import ./answers { Answers }
import ./dataset { Dataset }

// A column with one of these words in its name probably says where a row came from.
const source_words: List<Str> = [
  "id", "site", "device", "patient", "subject", "participant", "person", "user", "customer",
  "hospital", "clinic", "center", "centre", "school", "store", "lab", "batch", "session", "sensor",
  "station", "scanner", "camera", "machine", "household", "family", "author", "speaker", "animal",
  "plot", "plate", "run", "trial", "group", "cohort", "source",
]

const outcome_words: List<Str> = [
  "label", "target", "outcome", "class", "diagnosis", "result", "y", "response",
]

// Those of these columns that look as if they say where a row came from, from the likeliest.
pub fn likely_sources(columns: [Size], dataset: Dataset) -> List<Size> {
  claim every at in result { columns.has(at) }

  var likely = columns.filter(at => {
    column = dataset.columns[at]
    column.name_has(source_words) or (column.kind is not :numbers and column.values.size > 2)
  })

  likely.sort_by(at => not dataset.columns[at].name_has(source_words))
  likely
}

// The columns that could put rows in order, with dates first and then months.
pub fn time_columns(dataset: Dataset) -> List<Size> {
  dated = dataset.columns_where((_, it) => it.dating_as_time is not none)
  plain = dataset.columns_where((_, it) => it.dating_as_time is none and it.kind is :numbers)
  dated.sorted_by(at => dataset.columns[at].dating() is none) + plain
}

// The columns to tick as only naming or numbering the rows. The table's own guess can't know that
// she forecasts by some digits, which makes them dates.
pub fn likely_names(dataset: Dataset, answers: Answers) -> List<Size> {
  answers.set_aside else dataset.set_aside.filter(at => answers.dating_of(at, dataset) is none)
}

// A column that's named like an outcome, or else the last.
pub fn likely_outcome(dataset: Dataset, answers: Answers) -> Size? {
  possible = dataset.columns_where((at, _) => not answers.is_time_column(at))
  possible.first_where(at => dataset.columns[at].name_has(outcome_words)) else possible.last()
}
