// Goes from a table and her answers to a split, and claims the rules in terms of those two.
import ./answers { Answers }
import ./balance { Share }
import ./blocker { is_blocked, is_workable }
import ./column { Column }
import ./dataset { Dataset }
import ./facts { Facts, Flaw, Forecast }
import ./links { are_her_links, are_linked, links_of }
import ./obstacle { none_is_balanced }
import ./plan { Goal, propose }
import ./sides { is_balanced_split }
import ./split { Fate, Split }
import ./strata { stratify }
import ./verdict { Verdict, judge }

pub type Advice {
  pub readonly split: Split,
  pub readonly goal: Goal,
  pub readonly verdict: Verdict,
}
  claim @goal.strata.covers(@split.facts.usability())
  claim (@verdict is :balanced) == (is_balanced_split(@split, @goal) and @split.keeps_choice())
  claim if @verdict is :unbalanced(_) { none_is_balanced(@split.facts, @goal) }
  claim if @verdict is :no_split(blocker) {
    is_blocked(@split.facts, blocker)
  } else {
    is_workable(@split)
  }

// Whether no training row has the same code as a test row.
spec fn keeps_together(fates: [Fate], codes: [Size?]) -> Bool {
  every a, fate in fates {
    every b, other in fates {
      if fate is :train and other is :test and codes.get(a) is some(some(code)) {
        codes.get(b) != some(some(code))
      }
    }
  }
}

// Whether no test row has a filled cell in `tested` that a training row has in `trained`.
spec fn is_new_in(tested: Column, trained: Column, fates: [Fate]) -> Bool {
  every a, fate in fates {
    every b, other in fates {
      if fate is :train and other is :test and tested.codes[b] is not none {
        trained.cells[a] != tested.cells[b]
      }
    }
  }
}

// Whether that holds both ways round, for each two new columns that she said name the same things.
spec fn keeps_pairs_new(fates: [Fate], dataset: Dataset, answers: Answers) -> Bool {
  every pair, is_same in answers.name_the_same {
    are_new = answers.links_by(pair.first) and answers.links_by(pair.second)
    if is_same and are_new and pair.first < pair.second < dataset.columns.size {
      (first, second) = (dataset.columns[pair.first], dataset.columns[pair.second])
      is_new_in(first, second, fates) and is_new_in(second, first, fates)
    }
  }
}

// Whether each row has a label, and rows that her answers link have the same one.
spec fn cuts_no_link(labels: [Size], dataset: Dataset, answers: Answers) -> Bool {
  labels.size == dataset.row_count() and every a, label in labels {
    every b, other in labels {
      if are_linked(a, b, dataset, answers) { label == other }
    }
  }
}

// Whether a row really has a flaw, and one that she hasn't said to overlook.
spec fn has_flaw(row: Int, flaw: Flaw, dataset: Dataset, answers: Answers) -> Bool {
  match flaw {
    :ragged => dataset.is_ragged[row]
    :no_outcome => answers.outcome is some(:column(at)) and dataset.columns[at].codes[row] is none
    :blank(at) => answers.blanks_in(dataset) == :drop
      and answers.links_by(at)
      and dataset.columns.get(at) is some(column)
      and column.codes[row] is none
  }
}

// Whether a row has any flaw at all. The time column is never the outcome as well.
spec fn is_flawed(row: Int, dataset: Dataset, answers: Answers) -> Bool {
  lacks_a_cell = any at, column in dataset.columns {
    is_time = answers.purpose == :forecast and answers.timing?.column == at
    is_outcome = answers.outcome == :column(at) and not is_time
    is_needed = is_outcome or (answers.links_by(at) and answers.blanks_in(dataset) == :drop)
    is_needed and column.codes[row] is none
  }

  dataset.is_ragged[row] or lacks_a_cell
}

// The groups of links that are hers cut none of her links, and are no larger than those force.
pub proof fn groups_are_hers(facts: Facts, dataset: Dataset, answers: Answers) {
  require facts.row_count() == dataset.row_count() and are_her_links(facts.links, dataset, answers)
  claim cuts_no_link(facts.groups, dataset, answers)
  claim every labels: List<Size> {
    if cuts_no_link(labels, dataset, answers) {
      every row, first in facts.groups { labels[row] == labels[first] }
    }
  }
}

proof fn sides_keep_her_links(split: Split, dataset: Dataset, answers: Answers) {
  require cuts_no_link(split.facts.groups, dataset, answers)
  claim every at, column in dataset.columns {
    if answers.links_by(at) { keeps_together(split.fates, column.codes) }
  }

  claim keeps_pairs_new(split.fates, dataset, answers)
  claim every a, fate in split.fates {
    every b, other in split.fates {
      if fate is :train and other is :test { not are_linked(a, b, dataset, answers) }
    }
  }
}

pub fn advise(dataset: Dataset, answers: Answers, share: Share) -> Advice {
  claim result.split.fates.size == dataset.row_count()
  claim every row, fate in result.split.fates {
    match fate {
      :dropped(:flawed(flaw)) => has_flaw(row, flaw, dataset, answers)
      :dropped(_) => answers.purpose == :forecast
      else => true
    }
  }

  claim every row, fate in result.split.fates {
    (fate is :dropped(:flawed(_))) == is_flawed(row, dataset, answers)
  }

  claim every at, column in dataset.columns {
    if answers.links_by(at) { keeps_together(result.split.fates, column.codes) }
  }

  claim if answers.links_twins_in(dataset) == true {
    keeps_together(result.split.fates, dataset.twin_codes)
  }

  claim keeps_pairs_new(result.split.fates, dataset, answers)

  // That goes for every link, so across columns too, and for blanks if they're one value.
  claim every a, fate in result.split.fates {
    every b, other in result.split.fates {
      if fate is :train and other is :test { not are_linked(a, b, dataset, answers) }
    }
  }

  // Two rows are only in one group if there's no way to part them without cutting a link of hers.
  claim every labels: List<Size> {
    if cuts_no_link(labels, dataset, answers) {
      every row, first in result.split.facts.groups { labels[row] == labels[first] }
    }
  }

  claim if answers.purpose == :forecast and answers.timing is some(timing) {
    cells = dataset.columns[timing.column].cells
    every a, fate in result.split.fates {
      every b, other in result.split.fates {
        if fate is :train and other is :test {
          timing.read(cells[a]) is some(trained)
            and timing.read(cells[b]) is some(tested)
            and trained < tested
            and tested - trained >= timing.gap
        }
      }
    }
  }

  // No row with the value that she named is trained on, and outside a forecast only a flaw keeps
  // one from the test.
  claim if answers.named is some(named) {
    every row, fate in result.split.fates {
      if named.is_in(row, dataset, answers) {
        fate is not :train
          and (answers.purpose == :forecast or fate is :test | :dropped(:flawed(_)))
      }
    }
  }

  // If there's a split, it tests one of them.
  claim if answers.named is some(named) and result.verdict is not :no_split(_) {
    any row, fate in result.split.fates { named.is_in(row, dataset, answers) and fate is :test }
  }

  claim every row, _ in result.split.fates {
    result.split.facts.is_named(row)
      == (answers.named is some(named) and named.is_in(row, dataset, answers))
  }

  claim result.goal.share == share

  // The split was made from her links and her times, so all that a Split claims is true of those.
  claim are_her_links(result.split.facts.links, dataset, answers)
  claim if answers.forecast_timing() is some(timing) {
    result.split.facts.forecast is some(forecast)
      and forecast.gap == timing.gap
      and forecast.times == dataset.columns[timing.column].cells.map(cell => timing.read(cell))
  }

  facts = facts_of(dataset, answers)
  outcome = answers.outcome_column().map(at => copy dataset.columns[at])
  goal = Goal { strata: stratify(outcome, facts.usability()), share, draw: answers.draw }
  proposal = propose(facts, goal)
  split = Split(facts, proposal)
  proof groups_are_hers(split.facts, dataset, answers)
  proof sides_keep_her_links(split, dataset, answers)
  Advice { verdict: judge(split, goal), split, goal }
}

// The interview needn't be over, so the groups can be drawn before there's a split.
pub fn facts_of(dataset: Dataset, answers: Answers) -> Facts {
  named = if answers.named is some(it) { it.rows(dataset, answers) } else { [] }
  Facts(
    flaws_of(dataset, answers),
    links_of(dataset, answers),
    forecast_of(dataset, answers),
    named: named,
  )
}

fn flaws_of(dataset: Dataset, answers: Answers) -> List<Flaw?> {
  claim result.size == dataset.row_count()
  claim every row, flaw in result {
    if flaw is some(found) { has_flaw(row, found, dataset, answers) }
  }

  claim every row, flaw in result { (flaw is not none) == is_flawed(row, dataset, answers) }

  needed = if answers.blanks_in(dataset) == :drop {
    answers.columns_with_blanks(dataset)
  } else {
    []
  }

  List.filled_by(
    dataset.row_count(),
    row => flaw_of(Size(row), dataset, answers.outcome_column(), needed),
  )
}

// `needed` has the linking columns in which a row may not be blank.
fn flaw_of(row: Size, dataset: Dataset, outcome: Size?, needed: [Size]) -> Flaw? {
  if dataset.is_ragged[row] { return :ragged }
  if outcome is some(at) and dataset.columns[at].codes[row] is none { return :no_outcome }
  :blank(try needed.first_where(at => dataset.columns[at].codes[row] is none))
}

fn forecast_of(dataset: Dataset, answers: Answers) -> Forecast? {
  timing = try answers.forecast_timing()
  times = dataset.columns[timing.column].cells.map(cell => timing.read(cell))
  Forecast { times, gap: timing.gap }
}
