// Says whether a split is balanced, and if it isn't, whether any split could have been.
import ./balance {
  Sides, Window, add_up, can_fill, is_balanced, is_near_share, outcome_tolerance, size_tolerance,
  window,
}
import ./facts { Facts }
import ./plan { Goal }
import ./search { most_tried_in_full }
import ./split { Fate, Split }
import ./strata { Strata }

// Why there's no way to put even one row on each side.
pub type Blocker = no_usable_rows | one_group | too_brief

// Why no split can be balanced.
pub type Obstacle =
  | sizes(Window)
  | outcome(label: Text, rows: Size, groups: Size)
  // The size and each outcome can be balanced alone, but no choice of groups does them all.
  | combination

pub type Verdict =
  | balanced
  // The search found no balanced split, though there may be one.
  | not_found
  // A forecast has a test of the right size, but with another mix of outcomes than training has.
  | shifted
  | unbalanced(Obstacle)
  | no_split(Blocker)

// How many rows have both this fate and this outcome.
pub spec fn rows_with(fate: Fate, outcome: Int, split: Split, strata: Strata) -> Int {
  range_list(0, split.fates.size)
    .count(row => split.fates[row] == fate and strata.of_row.get(row) == some(some(outcome)))
}

// What "balanced" means, in terms of the rows: the test is within 5 points of her share, and within
// 10 for each outcome.
pub spec fn is_balanced_split(split: Split, goal: Goal) -> Bool {
  tested = split.fates.count(fate => fate is :test)
  trained = split.fates.count(fate => fate is :train)
  is_near_share(tested, trained + tested, goal.share, 5)
    and every outcome in 0..goal.strata.labels.size {
      held_out = rows_with(:test, outcome, split, goal.strata)
      is_near_share(
        held_out,
        rows_with(:train, outcome, split, goal.strata) + held_out,
        goal.share,
        10,
      )
    }
}

// How many rows of each outcome are on each side.
pub fn outcome_sides(split: Split, strata: Strata) -> List<Sides> {
  proved require strata.covers(split.facts.usability())
  claim result.size == strata.labels.size
  claim every outcome, sides in result {
    sides.train == rows_with(:train, outcome, split, strata)
      and sides.test == rows_with(:test, outcome, split, strata)
  }

  claim result.sum(sides => sides.train) == split.fates.count(fate => fate is :train)
  claim result.sum(sides => sides.test) == split.fates.count(fate => fate is :test)

  var outcomes = List.filled(strata.labels.size, Sides {})
  for row, fate in split.fates {
    outcome = strata.of_row[row] else continue
    if fate is :train { outcomes[outcome].train += 1 }
    if fate is :test { outcomes[outcome].test += 1 }
  }

  outcomes
}

pub fn judge(split: Split, goal: Goal) -> Verdict {
  proved require goal.strata.covers(split.facts.usability())
  claim (result is :balanced) == is_balanced_split(split, goal)

  outcomes = outcome_sides(split, goal.strata)
  if is_balanced(outcomes, goal.share) { return :balanced }
  sizes = group_sizes(split.facts, row => goal.strata.of_row[row] is not none)
  if sizes.is_empty() { return :no_split(:no_usable_rows) }
  if sizes.size == 1 { return :no_split(:one_group) }
  all = add_up(outcomes)
  if all.train == 0 or all.test == 0 { return :no_split(:too_brief) }

  // A forecast drops more or fewer rows with each cutoff, and not every cutoff is tried.
  if split.facts.forecast is not none {
    return if all.is_within(goal.share, size_tolerance) { :shifted } else { :not_found }
  }

  if find_obstacle(split.facts, goal, sizes) is some(obstacle) {
    :unbalanced(obstacle)
  } else {
    :not_found
  }
}

fn find_obstacle(facts: Facts, goal: Goal, sizes: [Size]) -> Obstacle? {
  wanted = window(sizes.sum(), goal.share, size_tolerance)
  if not can_fill(sizes, wanted.low, wanted.high) { return :sizes(wanted) }
  for outcome, label in goal.strata.labels {
    holders = group_sizes(facts, row => goal.strata.of_row[row] == outcome)
    rows = Size(holders.sum())
    fair = window(rows, goal.share, outcome_tolerance)
    if not can_fill(holders, fair.low, fair.high) { return :outcome(label, rows, holders.size) }
  }

  if sizes.size <= most_tried_in_full { :combination } else { none }
}

// How many counted rows each group has, from the largest, leaving out groups that have none.
pub fn group_sizes(facts: Facts, counts: fn(Size) -> Bool) -> List<Size> {
  var sizes = List.filled(facts.row_count(), Size(0))
  for row, group in facts.groups {
    if counts(row) { sizes[group] += 1 }
  }

  sizes.filter(size => size > 0).sorted().reversed()
}
