import ./advice { advise }
import ./answers { GapUnit, Novelty, Timing }
import ./audit { checks, random_fates }
import ./balance { FoldCount, Share }
import ./copycat { Copycat }
import ./folding { make_folds }
import ./guesses { time_columns }
import ./interview { is_answered, questions, repeating_columns }
import ./named { Named }
import ./pairs { pairs_in_question }
import ./prompts { prompt, summary }
import ./row_answers { Blanks }
import ./timeline { Timeline }
import ./times { Dating }

const odd_cells: List<Str> = [
  "", "NA", "a", "A ", "b`", "0", "1", "1.0", "-3999999999999", "3999999999999", "1e308", "-1e308",
  "2026-03-01", "9999-12-31", "0000-01-01", "1/2/26", "\"x,\ny\"", "x,y",
]

type Cell = Int where 0 <= it < 18
type Place = Int where 0 <= it < 3

data Choices {
  is_forecast: Bool,
  gap: u32,
  novelty: [Novelty; 3],
  name_the_same: Bool,
  blanks: Blanks,
  twins: Bool,
  share: Share,
  folds: FoldCount,
  named: (Place, Cell)?,
}

fn answers_for(dataset: Dataset, choices: Choices) -> Answers {
  var answers = Answers { purpose: :new_cases, set_aside: dataset.set_aside, share: choices.share }

  if choices.is_forecast and time_columns(dataset).first() is some(column) {
    dating = dataset.columns[column].dating_as_time.map(it => Dating { ..it, order: :day_first })
    unit: GapUnit = if dating is none { :steps } else { :days }
    answers.purpose = :forecast
    answers.timing = Timing { column, dating, gap: choices.gap, unit }
  }

  answers.outcome = if answers.is_time_column(2) { :nothing } else { :column(2) }
  for column in repeating_columns(dataset, answers) {
    answers.novelty[column] = choices.novelty[column]
  }

  for pair in pairs_in_question(dataset, answers) {
    answers.name_the_same[pair] = choices.name_the_same
  }

  answers.answer_blanks(choices.blanks, dataset)
  answers.answer_twins(choices.twins, dataset)
  if choices.named is some((column, cell)) {
    answers.named = Named.find(dataset, answers, column, odd_cells[cell])
  }

  answers
}

test "however odd the table, it's explained, no check finds a leak, and the download reads back" (
  more: List<[Cell; 3]>,
  choices: Choices,
) {
  rows = more.map(row => row.map(cell => odd_cells[cell]).join(","))
  dataset = Dataset.read("site,when,y\na,1,0\nc,2,1\n{rows.join("\n")}")
  given = answers_for(dataset, choices)
  for question in questions(dataset, given) {
    expect is_answered(question, dataset, given) and summary(question, dataset, given) is not none
    expect not prompt(question, dataset, given).title.is_empty()
  }

  advice = advise(dataset, given, choices.share)
  fates = advice.split.fates
  expect reasoning_markdown("odd", dataset, given, advice, :unasked).contains("## The groups")
  for check in checks(dataset, given) {
    if check.is_leak { expect check.count(fates, dataset, advice) == 0 }
  }

  read_back = csv.rows(split_csv(dataset, advice.split, []), ',')
  expect read_back.size == more.size + 3
  for row, fate in fates {
    line = read_back[row + 1]
    side = if fate is :train { "train" } else if fate is :test { "test" } else { "dropped" }
    expect line[..3] == dataset.row(row) and line[3] == side
    expect line[5].is_empty() == (fate is not :dropped(_))
  }

  if advice.verdict is :no_split(_) { return }
  folding = make_folds(advice.split, advice.goal, choices.folds)
  heading = if folding is :made(_) { "The folds" } else { "{choices.folds} folds can’t be made" }
  expect reasoning_markdown("odd", dataset, given, advice, folding).contains("## {heading}")
  if advice.split.facts.forecast is some(forecast) {
    expect Timeline.of(fates, forecast) is not none
  }

  if Copycat.of(dataset, given) is some(model) {
    expect model.score(fates, advice.goal.strata).tried > 0
    expect model.score(random_fates(advice), advice.goal.strata).tried > 0
  }
}

type Stem = split | split_group | drop_reason | split_2
type Olds = Int where 0 <= it <= 2
data Heading { stem: Stem, olds: Olds, is_capital: Bool }
type Header = List<Heading> where 2 <= it.size <= 10

fn spelled(heading: Heading) -> Text {
  name = "{"old_".repeat(heading.olds)}{heading.stem.name}"
  if heading.is_capital { name.upper_ascii() } else { name }
}

test "whatever her columns are named, the last three are the page's, and no name is used twice" (
  header: Header,
) {
  cells = header.map(_ => "x").join(",")
  dataset = Dataset.read("{header.map(spelled).join(",")}\n{cells}\n{cells}")
  found = csv.rows(split_csv(dataset, advise(dataset, Answers {}, 50).split, []), ',')[0]
  ours: List<Text> = ["split", "split_group", "drop_reason"]
  expect found[header.size..] == ours and Set.of(found).size == found.size

  hers = dataset.names()
  for at, name in hers {
    tries = List.filled_by(5, olds => "{"old_".repeat(olds + 1)}{name}")
    expect found[at] == if ours.has(name) { tries.filter(it => not hers.has(it))[0] } else { name }
  }
}

type FoldStem = fold | fold_0 | fold_1 | fold_2 | fold_01 | fold_10 | fold_11 | split
type FoldHeader = List<(FoldStem, Olds)> where 2 <= it.size <= 10

test "with folds, the only columns named for one are the page's, and no name is used twice" (
  header: FoldHeader,
  count: FoldCount,
) {
  cells = header.map(_ => "x").join(",")
  names = header.map(((stem, olds)) => "{"old_".repeat(olds)}{stem.name}")
  dataset = Dataset.read("{names.join(",")}{"\n{cells}".repeat(20)}")
  advice = advise(dataset, Answers {}, 20)
  folding = make_folds(advice.split, advice.goal, count)
  found = csv.rows(split_csv(dataset, advice.split, folding.folds()), ',')[0]
  ours = List.filled_by(10, at => "fold_{at + 1}") + ["split", "split_group", "drop_reason"]
  expect found[header.size..] == ours[..count].list() + ours[10..]
  expect Set.of(found).size == found.size

  hers = dataset.names()
  for at, name in hers {
    tries = List.filled_by(5, olds => "{"old_".repeat(olds + 1)}{name}")
    expect found[at] == if ours.has(name) { tries.filter(it => not hers.has(it))[0] } else { name }
  }
}
