import ./interview { daily, visits }

test "an edit keeps the answers that still apply, and has changed times looked at again" {
  before = Dataset.read(visits)
  var answers = Answers { purpose: :forecast, timing: daily, share: 30 }
  answers.novelty[1] = :new
  expect carry_over(answers, before, Dataset.read(visits.replace("ill", "sick"))) == answers
  expect carry_over(answers, before, Dataset.read(visits.replace("2026-01-02", "1/2/2026")))
    == Answers { ..answers, timing: none }
  expect carry_over(
    answers,
    before,
    Dataset.read(visits.replace("b.jpg,1", "b.jpg,3")),
  ).novelty.size == 0
  expect carry_over(answers, before, Dataset.read(visits.replace("sex", "gender"))) == Answers {}
}

test "a forecast is asked about again if nothing is left to order the rows by" {
  answers = Answers { purpose: :forecast }
  expect carry_over(answers, Dataset.read("a,b\n1,x\n2,y"), Dataset.read("a,b\np,x\nq,y")).purpose
    is none
}

test "a row is followed as it moves, is respelled or has one cell corrected" {
  (rows, origins): (Str, List<Size?>) = each(
    ("c,3 a,1 b,2", [2, 0, 1]),
    ("b,2 b,2 b,2", [none, 1, none]),
    (" A,1.0 b,9 d,4", [0, 1, none]),
    ("a,1 c,2 b,2", [0, none, 1]),
    ("z,9 a,1 b,9 c,3", [none, 0, none, 2]),
  )
  after = Dataset.read("x,y\n{rows.words().list().join("\n")}")
  expect find_origins(Dataset.read("x,y\na,1\nb,2\nc,3"), after) == origins
}
