import ./answers { Timing }
import ./times { Dating }

pub const visits = """
  photo,siteID,date,sex,age,label
  a.jpg,1,2026-01-01,f,30,ill
  b.jpg,1,2026-01-02,m,30,well
  c.jpg,,2026-01-03,f,41,ill
  d.jpg,2,2026-01-03,f,52,well
  """

pub const daily = Timing { column: 2, dating: Dating { order: :day_first }, gap: 0, unit: :days }

test "sources and dates get a question each, and other repeating columns share one" {
  dataset = Dataset.read(visits)
  answers = Answers { outcome: :column(5) }
  expect questions(dataset, answers)
    == [:purpose, :outcome, :column(1), :column(2), :other_columns, :set_aside, :share]
  expect other_columns(dataset, answers) == [3, 4]
}

test "a forecast asks about time, and not whether its dates are new" {
  answers = Answers { purpose: :forecast, timing: daily, outcome: :column(5) }
  expect questions(Dataset.read(visits), answers)
    == [:purpose, :timing, :outcome, :column(1), :other_columns, :set_aside, :share]
}

test "blanks are only asked about in a column that links rows" {
  var answers = Answers {}
  answers.novelty[1] = :familiar
  expect not questions(Dataset.read(visits), answers).has(:blanks)
  answers.novelty[1] = each(:new, :unsure)
  expect questions(Dataset.read(visits), answers).has(:blanks)
}

test "twins are asked about when there are some" {
  dataset = Dataset.read("{visits}\ne.jpg,2,2026-01-03,f,52,well")
  expect dataset.twin_count() == 2 and questions(dataset, Answers {}).has(:twins)
}

test "a column that stops being the outcome has to be asked about" {
  dataset = Dataset.read(visits)
  var answers = Answers { outcome: :column(5) }
  for column in [3, 4] { answers.novelty[column] = :familiar }
  expect is_answered(:other_columns, dataset, answers)
  answers.outcome = :column(4)
  expect not is_answered(:other_columns, dataset, answers)
}

test "the time column can't be the outcome too" {
  answers = Answers { purpose: :forecast, timing: daily, outcome: :column(2) }
  expect not is_answered(:outcome, Dataset.read(visits), answers)
}

test "every repeating column of a wide table is asked about, singly or not" {
  header = List.filled_by(9, at => if at == 8 { "site" } else { "c{at}" }).join(",")
  rows = ["a", "a", "b", "c"].map(cell => List.filled(9, cell).join(",")).join("\n")
  dataset = Dataset.read("{header}\n{rows}")
  expect suspects(dataset, Answers {}) == [0, 1, 2, 3, 4, 8]
  expect other_columns(dataset, Answers {}) == [5, 6, 7]
}
