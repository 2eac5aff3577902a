// The page's state: the table that she's working on, and how far the interview has got.
import ./rules/advice { Advice, advise }
import ./rules/answers { Answers }
import ./rules/balance { FoldCount }
import ./rules/dataset { Dataset }
import ./rules/edits { carry_over }
import ./rules/examples { Example }
import ./rules/folding { Folding, make_folds }
import ./rules/interview { Question }
import ./rules/named { Named }

// Only an example has a `story`, which says how its model is meant to be used.
pub data Source { name: Text, text: Text, dataset: Dataset, story: Text? }

pub var source: Source? = none

pub var answers = Answers {}

// This isn't among the answers, so the split can't depend on it.
pub var fold_count: FoldCount? = none

// The value that she had named, and its column, if the last change of table cleared it.
pub var lost_choice: Text? = none

// Whether she has gone back to the first screen, to change the table or choose another.
pub var is_editing = false

// The row that she's looking at up close.
pub var inspected_row: Size? = none

// A question that she has gone back to.
var reopened: Question? = none

live first_unanswered: Question? = if @source is some(source) {
  interview.first_unanswered(source.dataset, @answers)
} else {
  none
}

pub live open_question: Question? = if @reopened is none { @first_unanswered } else { @reopened }

// There's no advice until every question is answered, so none of it rests on a guess.
pub live advice: Advice? = if @source is some(source)
    and @first_unanswered is none
    and @answers.share is some(share) {
  advise(source.dataset, @answers, share)
} else {
  none
}

// The advice, if it has rows on both sides.
pub live usable_advice: Advice? = if @advice?.verdict is some(:no_split(_)) {
  none
} else {
  @advice
}

pub live folding: Folding = if @usable_advice is some(given) and @fold_count is some(count) {
  make_folds(given.split, given.goal, count)
} else {
  :unasked
}

// Fails, and changes nothing, if the text isn't a table.
pub fn open(name: Str, text: Str) {
  var dataset = Dataset.read(text)
  if @source is some(before) {
    kept = carry_over(@answers, before.dataset, dataset)
    @lost_choice = if kept.named is none { @answers.named?.phrase(before.dataset) } else { none }
    @answers = kept
  }

  if @answers.set_aside is some(columns) { dataset.set_columns_aside(columns) }
  show(Source { name, text, dataset, story: none })
}

// An example always starts from the first question.
pub fn open_example(example: Example) {
  text = example.text()
  dataset = Dataset.read(text) catch _ { panic("every example is a table") }
  @answers = Answers {}
  @fold_count = none
  @lost_choice = none
  show(Source { name: example.title, text, dataset, story: example.story() })
}

fn show(take opened: Source) {
  @source = opened
  @reopened = none
  @is_editing = false
}

pub fn set_editing(is_wanted: Bool) { @is_editing = is_wanted }

// Records an answer to the open question, and moves on.
pub fn answer(change: fn(edit Answers)) {
  change(edit @answers)
  @reopened = none
}

// Records which columns only name or number the rows.
pub fn set_aside(columns: [Size]) {
  if @source?.dataset.set_aside != columns and edit @source is some(source) {
    source.dataset.set_columns_aside(columns)
  }

  answer(it => it.set_aside = columns.list())
}

pub fn choose_folds(count: FoldCount?) { @fold_count = count }

pub fn name_for_test(named: Named?) {
  @answers.named = named
  @lost_choice = none
}

pub fn draw_again() { @answers.draw += 1 }

pub fn inspect(row: Size?) { @inspected_row = row }

pub fn reopen(question: Question?) { @reopened = question }
