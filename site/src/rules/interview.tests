import ./answers { Timing, gap_of }
import ./times { Dating }

const visits = """
  photo,siteID,date,sex,age,label
  a.jpg,1,2026-01-01,f,30,ill
  b.jpg,1,2026-01-02,m,30,well
  c.jpg,,2026-01-03,f,41,ill
  d.jpg,2,2026-01-03,f,52,well
  """

const daily = Timing { column: 2, dating: Dating { order: :day_first }, gap: 0, unit: :days }

test "sources and dates get a question each, and other repeating columns share one" {
  dataset = Dataset.read(visits)
  answers = Answers { outcome: :column(5) }
  expect questions(dataset, answers)
    == [:purpose, :outcome, :column(1), :column(2), :other_columns, :set_aside, :share]
  expect other_columns(dataset, answers) == [3, 4]
}

test "a forecast asks about time, and not whether its dates are new" {
  answers = Answers { purpose: :forecast, timing: daily, outcome: :column(5) }
  expect questions(Dataset.read(visits), answers)
    == [:purpose, :timing, :outcome, :column(1), :other_columns, :set_aside, :share]
}

test "blanks are only asked about in a column that links rows" {
  var answers = Answers {}
  answers.novelty[1] = :familiar
  expect not questions(Dataset.read(visits), answers).has(:blanks)
  answers.novelty[1] = each(:new, :unsure)
  expect questions(Dataset.read(visits), answers).has(:blanks)
}

test "twins are asked about when there are some" {
  dataset = Dataset.read("{visits}\ne.jpg,2,2026-01-03,f,52,well")
  expect twin_count(dataset) == 2 and questions(dataset, Answers {}).has(:twins)
}

test "a column that stops being the outcome has to be asked about" {
  dataset = Dataset.read(visits)
  var answers = Answers { outcome: :column(5) }
  for column in [3, 4] { answers.novelty[column] = :familiar }
  expect is_answered(:other_columns, dataset, answers)
  answers.outcome = :column(4)
  expect not is_answered(:other_columns, dataset, answers)
}

test "the time column can't be the outcome too" {
  answers = Answers { purpose: :forecast, timing: daily, outcome: :column(2) }
  expect not is_answered(:outcome, Dataset.read(visits), answers)
}

test "every repeating column of a wide table is asked about, singly or not" {
  header = List.filled_by(9, at => if at == 8 { "site" } else { "c{at}" }).join(",")
  rows = ["a", "a", "b", "c"].map(cell => List.filled(9, cell).join(",")).join("\n")
  dataset = Dataset.read("{header}\n{rows}")
  expect suspects(dataset, Answers {}) == [0, 1, 2, 3, 4, 8]
  expect other_columns(dataset, Answers {}) == [5, 6, 7]
}

test "the likeliest columns are offered first" {
  expect time_columns(Dataset.read(visits)) == [2, 1, 4]
  expect likely_outcome(Dataset.read("label,size\na,1\nb,2"), Answers {}) == 0
  expect likely_outcome(Dataset.read("kind,size\na,1\nb,2"), Answers {}) == 1
}

expect gap_of(2, :weeks) == gap_of(14, :days) and gap_of(1, :days) == 86_400_000_000
expect gap_of(-1, :days) is none and gap_of(Int.max_value(), :weeks) is none
expect daily.show_span(0) == "0 days" and daily.show_span(3_600_000_000) == "1 hour"
expect daily.show_span(5) == "less than a minute"
expect daily.show_span(86_400_000_000) == "1 day" and daily.show_span(135_000_000_000) == "1.5 days"

test "an edit keeps the answers that still apply, and has changed times looked at again" {
  before = Dataset.read(visits)
  var answers = Answers { purpose: :forecast, timing: daily, share: 30 }
  answers.novelty[1] = :new
  expect carry_over(answers, before, Dataset.read(visits.replace("ill", "sick"))) == answers
  expect carry_over(answers, before, Dataset.read(visits.replace("2026-01-02", "1/2/2026")))
    == Answers { ..answers, timing: none }
  expect carry_over(
    answers,
    before,
    Dataset.read(visits.replace("b.jpg,1", "b.jpg,3")),
  ).novelty.size == 0
  expect carry_over(answers, before, Dataset.read(visits.replace("sex", "gender"))) == Answers {}
}

test "a forecast is asked about again if nothing is left to order the rows by" {
  answers = Answers { purpose: :forecast }
  expect carry_over(answers, Dataset.read("a,b\n1,x\n2,y"), Dataset.read("a,b\np,x\nq,y")).purpose
    is none
}
