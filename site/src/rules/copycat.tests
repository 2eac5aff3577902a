import ./strata { stratify }

const pairs = """
  photo,patient,size,label
  a.jpg,P1,1.0,ill
  b.jpg,P1,1.1,ill
  c.jpg,P2,2.0,well
  d.jpg,P2,2.1,well
  e.jpg,P3,9.0,ill
  f.jpg,P3,9.1,ill
  """

fn score_on(fates: [Fate]) -> (Score?, Score) {
  dataset = Dataset.read(pairs) catch _ { panic("that's a table") }
  answers = Answers { outcome: :column(3), novelty: Map.of([1], at => (Size(at), :new)) }
  strata = stratify(dataset.columns[3], List.filled(6, true))
  (Copycat.of(dataset, answers)?.score(fates, strata), guessing_score(fates, strata))
}

test "it's perfect when each test row has a near twin in training" {
  expect score_on([:train, :test, :train, :test, :train, :test])
    == (Score { right: 3, tried: 3 }, Score { right: 2, tried: 3 })
}

test "it fails on a new patient, whose nearest neighbor is someone else" {
  expect score_on([:train, :train, :train, :dropped(:in_gap), :test, :test])
    == (Score { right: 0, tried: 2 }, Score { right: 2, tried: 2 })
}

test "it needs an outcome, and a column that it may look at" {
  dataset = Dataset.read("photo,label\na.jpg,ill\nb.jpg,well")
  expect Copycat.of(dataset, Answers { outcome: each(:nothing, :column(1)) }) is none
}

test "it isn't shown a column of names that has a blank" {
  dataset = Dataset.read("photo,label\na.jpg,ill\n,well\nc.jpg,well")
  expect Copycat.of(dataset, Answers { outcome: :column(1) }) is none
}

test "it isn't shown a column that she ticks, and is shown one that she unticks" {
  var dataset = Dataset.read("n,a,b,y\n1,1.5,2.5,0.5\n2,3.5,4.5,1.5")
  answers = Answers { outcome: :column(3) }
  expect dataset.set_aside == [0] and Copycat.of(dataset, answers)?.width == 2
  dataset.set_columns_aside([])
  expect Copycat.of(dataset, answers)?.width == 3
  dataset.set_columns_aside([0, 1, 2])
  expect Copycat.of(dataset, answers) is none
}

expect scaled([1.0, 3.0, none]) == [-0.25, 0.25, missing]

type Thousandths = Int where -9_999_999_999 <= it <= 9_999_999_999

// Writes a number as a spreadsheet would, with no zeros at the end of its decimals.
fn written(amount: Int, decimal: Str, thousands: Str) -> Text {
  var decimals = "{decimal}{(amount.abs() % 1000).zero_pad(3)}"
  while decimals.ends_with("0") { decimals.truncate(decimals.size - 1) }
  whole = (amount.abs() / 1000).with_commas().replace(",", thousands)
  "{if amount < 0 { "-" } else { "" }}{whole}{if decimals == decimal { "" } else { decimals }}"
}

test "a column's numbers mean the same, whichever country's marks they're written with" (
  more: List<Thousandths>,
) {
  amounts = List.filled_by(16, at => at * 125) + more
  plain = Column("y", amounts.map(it => written(it, ".", "")))
  is_usable = amounts.map(_ => true)
  for (decimal, thousands) in [(".", ","), (",", ""), (",", ".")] {
    marked = Column("y", amounts.map(it => written(it, decimal, thousands)))
    expect stratify(marked, is_usable).of_row == stratify(plain, is_usable).of_row
    expect feature_of(marked, none) == feature_of(plain, none)
  }
}
