// Goes from a table and her answers to a split, and claims the rules in terms of those two.
import ./answers { Answers, Blanks }
import ./balance { Share }
import ./blocker { cannot_be_split }
import ./coding { encode }
import ./column { Column }
import ./dataset { Dataset }
import ./facts { Facts, Flaw, Forecast }
import ./groups { Link, shares_code }
import ./interview { columns_with_blanks }
import ./obstacle { none_is_balanced }
import ./pairs { Pair, has_dates, is_in_question, is_same_value, linking_pairs }
import ./plan { Goal, propose }
import ./sides { is_balanced_split }
import ./split { Fate, Split }
import ./strata { stratify }
import ./verdict { Verdict, judge }

pub type Advice {
  pub readonly split: Split,
  pub readonly goal: Goal,
  pub readonly verdict: Verdict,
}
  claim @goal.strata.covers(@split.facts.usability())
  claim (@verdict is :balanced) == is_balanced_split(@split, @goal)
  claim if @verdict is :unbalanced(_) { none_is_balanced(@split.facts, @goal) }
  claim if @verdict is :no_split(_) {
    cannot_be_split(@split.facts)
  } else {
    @split.fates.has(:train) and @split.fates.has(:test)
  }

// Whether no training row has the same code as a test row.
spec fn keeps_together(fates: [Fate], codes: [Size?]) -> Bool {
  every a, fate in fates {
    every b, other in fates {
      if fate is :train and other is :test and codes.get(a) is some(some(code)) {
        codes.get(b) != some(some(code))
      }
    }
  }
}

// Whether two rows match in a column. Two blanks only do if she treats blank as one value.
spec fn match_in(column: Column, a: Int, b: Int, blanks: Blanks?) -> Bool {
  column.codes[a] == column.codes[b] and (column.codes[a] is not none or blanks == :alike)
}

// Whether one of two rows has in `first` what the other has in `second`.
spec fn match_across(first: Column, second: Column, a: Int, b: Int, blanks: Blanks?) -> Bool {
  has_blanks = (first.codes[a] is none and second.codes[b] is none)
    or (first.codes[b] is none and second.codes[a] is none)
  is_same_value(first, a, second, b)
    or is_same_value(first, b, second, a)
    or (has_blanks and blanks == :alike)
}

// Whether her answers link two rows directly.
spec fn are_linked(a: Int, b: Int, dataset: Dataset, answers: Answers) -> Bool {
  share_a_value = any at, column in dataset.columns {
    answers.links_by(at) and match_in(column, a, b, answers.blanks)
  }

  share_across = any pair: Pair {
    is_in_question(pair, dataset, answers)
      and answers.name_the_same.get(pair) == true
      and match_across(
        dataset.columns[pair.first],
        dataset.columns[pair.second],
        a,
        b,
        answers.blanks,
      )
  }

  are_twins = dataset.twin_codes[a] is not none and dataset.twin_codes[a] == dataset.twin_codes[b]
  share_a_value or share_across or (are_twins and answers.links_twins == true)
}

// Whether these links join all the rows that her answers do, and no others.
spec fn are_her_links(links: [Link], dataset: Dataset, answers: Answers) -> Bool {
  every a in 0..dataset.row_count() {
    every b in 0..dataset.row_count() {
      (any link in links { shares_code(link, a, b) }) == are_linked(a, b, dataset, answers)
    }
  }
}

// Whether each row has a label, and rows that her answers link have the same one.
spec fn cuts_no_link(labels: [Size], dataset: Dataset, answers: Answers) -> Bool {
  labels.size == dataset.row_count() and every a, label in labels {
    every b, other in labels {
      if are_linked(a, b, dataset, answers) { label == other }
    }
  }
}

// Whether a row really has a flaw, and one that she hasn't said to overlook.
spec fn has_flaw(row: Int, flaw: Flaw, dataset: Dataset, answers: Answers) -> Bool {
  match flaw {
    :ragged => dataset.is_ragged[row]
    :no_outcome => answers.outcome is some(:column(at)) and dataset.columns[at].codes[row] is none
    :blank(at) =>
      answers.blanks == :drop and answers.links_by(at) and dataset.columns[at].codes[row] is none
  }
}

// Whether a row has any flaw at all. The time column is never the outcome as well.
spec fn is_flawed(row: Int, dataset: Dataset, answers: Answers) -> Bool {
  lacks_a_cell = any at, column in dataset.columns {
    is_time = answers.purpose == :forecast and answers.timing?.column == at
    is_outcome = answers.outcome == :column(at) and not is_time
    is_needed = is_outcome or (answers.links_by(at) and answers.blanks == :drop)
    is_needed and column.codes[row] is none
  }

  dataset.is_ragged[row] or lacks_a_cell
}

pub fn advise(dataset: Dataset, answers: Answers, share: Share) -> Advice {
  claim result.split.fates.size == dataset.row_count()
  claim every row, fate in result.split.fates {
    match fate {
      :dropped(:flawed(flaw)) => has_flaw(row, flaw, dataset, answers)
      :dropped(_) => answers.purpose == :forecast
      else => true
    }
  }

  claim every row, fate in result.split.fates {
    (fate is :dropped(:flawed(_))) == is_flawed(row, dataset, answers)
  }

  claim every at, column in dataset.columns {
    if answers.links_by(at) { keeps_together(result.split.fates, column.codes) }
  }

  claim if answers.links_twins == true { keeps_together(result.split.fates, dataset.twin_codes) }

  // That goes for every link, so for blanks too if she treats them as one value.
  claim every a, fate in result.split.fates {
    every b, other in result.split.fates {
      if fate is :train and other is :test { not are_linked(a, b, dataset, answers) }
    }
  }

  // Two rows are only in one group if there's no way to part them without cutting a link of hers.
  claim every labels: List<Size> {
    if cuts_no_link(labels, dataset, answers) {
      every row, first in result.split.facts.groups { labels[row] == labels[first] }
    }
  }

  claim if answers.purpose == :forecast and answers.timing is some(timing) {
    cells = dataset.columns[timing.column].cells
    every a, fate in result.split.fates {
      every b, other in result.split.fates {
        if fate is :train and other is :test {
          timing.read(cells[a]) is some(trained)
            and timing.read(cells[b]) is some(tested)
            and trained < tested
            and tested - trained >= timing.gap
        }
      }
    }
  }

  claim result.goal.share == share

  // The split was made from her links and her times, so all that a Split claims is true of those.
  claim are_her_links(result.split.facts.links, dataset, answers)
  claim if answers.forecast_timing() is some(timing) {
    result.split.facts.forecast is some(forecast)
      and forecast.gap == timing.gap
      and forecast.times == dataset.columns[timing.column].cells.map(cell => timing.read(cell))
  }

  facts = facts_of(dataset, answers)
  outcome = answers.outcome_column().map(at => copy dataset.columns[at])
  goal = Goal { strata: stratify(outcome, facts.usability()), share, draw: answers.draw }
  proposal = propose(facts, goal)
  split = Split(facts, proposal)
  Advice { verdict: judge(split, goal), split, goal }
}

// The interview needn't be over, so the groups can be drawn before there's a split.
pub fn facts_of(dataset: Dataset, answers: Answers) -> Facts {
  Facts(flaws_of(dataset, answers), links_of(dataset, answers), forecast_of(dataset, answers))
}

fn links_of(dataset: Dataset, answers: Answers) -> List<Link> {
  claim every link in result { link.codes.size == dataset.row_count() }
  claim are_her_links(result, dataset, answers)

  var links = List<Link>()
  for at, column in dataset.columns {
    if answers.links_by(at) { links.push(link_for(at, column, answers.blanks)) }
  }

  for pair in linking_pairs(dataset, answers) {
    (first, second) = (dataset.columns[pair.first], dataset.columns[pair.second])
    links.push(link_across(pair, first.keys, second.keys, answers.blanks))
    if has_dates(first, second) {
      links.push(link_across(pair, first.spellings, second.spellings, answers.blanks))
    }
  }

  if answers.links_twins == true {
    links.push(Link { cause: :twins, codes: dataset.twin_codes })
  }

  links
}

fn link_for(at: Size, column: Column, blanks: Blanks?) -> Link {
  claim result.codes.size == column.codes.size
  claim every a in 0..column.codes.size {
    every b in 0..column.codes.size { shares_code(result, a, b) == match_in(column, a, b, blanks) }
  }

  code_for_blanks: Size? = if blanks == :alike { column.values.size } else { none }
  Link {
    cause: :column(at),
    codes: column.codes.map(code => if code is none { code_for_blanks } else { code }),
  }
}

// Numbers two columns' keys together, so that a value has the same code in both.
fn link_across(pair: Pair, first: [Text?], second: [Text?], blanks: Blanks?) -> Link {
  code_for_blanks: Size? = if blanks == :alike { 0 } else { none }
  codes: List<Size?> = encode(first + second)
    .map(code => if code is some(known) { known + 1 } else { code_for_blanks })
  Link { cause: :pair(pair), codes: codes[..first.size], second_codes: codes[first.size..] }
}

fn flaws_of(dataset: Dataset, answers: Answers) -> List<Flaw?> {
  claim result.size == dataset.row_count()
  claim every row, flaw in result {
    if flaw is some(found) { has_flaw(row, found, dataset, answers) }
  }

  claim every row, flaw in result { (flaw is not none) == is_flawed(row, dataset, answers) }

  needed = if answers.blanks == :drop { columns_with_blanks(dataset, answers) } else { [] }
  List.filled_by(
    dataset.row_count(),
    row => flaw_of(Size(row), dataset, answers.outcome_column(), needed),
  )
}

// `needed` has the linking columns in which a row may not be blank.
fn flaw_of(row: Size, dataset: Dataset, outcome: Size?, needed: [Size]) -> Flaw? {
  if dataset.is_ragged[row] { return :ragged }
  if outcome is some(at) and dataset.columns[at].codes[row] is none { return :no_outcome }
  :blank(try needed.first_where(at => dataset.columns[at].codes[row] is none))
}

fn forecast_of(dataset: Dataset, answers: Answers) -> Forecast? {
  timing = try answers.forecast_timing()
  times = dataset.columns[timing.column].cells.map(cell => timing.read(cell))
  Forecast { times, gap: timing.gap }
}
