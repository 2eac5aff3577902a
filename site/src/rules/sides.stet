// Counts the rows on each side of a split, and says when those counts are balanced.
import ./balance { Sides, is_near_share }
import ./plan { Goal }
import ./split { Fate, Split }
import ./strata { Strata }

// How many rows have both this fate and this outcome.
pub spec fn rows_with(fate: Fate, outcome: Int, split: Split, strata: Strata) -> Int {
  range_list(0, split.fates.size)
    .count(row => split.fates[row] == fate and strata.of_row.get(row) == some(some(outcome)))
}

// What "balanced" means, in terms of the rows: the test is within 5 points of her share, and within
// 10 for each outcome, of which it also has at least half of her share.
pub spec fn is_balanced_split(split: Split, goal: Goal) -> Bool {
  tested = split.fates.count(fate => fate is :test)
  trained = split.fates.count(fate => fate is :train)
  is_near_share(tested, trained + tested, goal.share, 5)
    and every outcome in 0..goal.strata.labels.size {
      held_out = rows_with(:test, outcome, split, goal.strata)
      is_near_share(
        held_out,
        rows_with(:train, outcome, split, goal.strata) + held_out,
        goal.share,
        10,
      )
    }
}

// How many rows of each outcome are on each side.
pub fn outcome_sides(split: Split, strata: Strata) -> List<Sides> {
  proved require strata.covers(split.facts.usability())
  claim result.size == strata.labels.size
  claim every outcome, sides in result {
    sides.train == rows_with(:train, outcome, split, strata)
      and sides.test == rows_with(:test, outcome, split, strata)
  }

  claim result.sum(sides => sides.train) == split.fates.count(fate => fate is :train)
  claim result.sum(sides => sides.test) == split.fates.count(fate => fate is :test)

  var outcomes = List.filled(strata.labels.size, Sides {})
  for row, fate in split.fates {
    outcome = strata.of_row[row] else continue
    if fate is :train { outcomes[outcome].train += 1 }
    if fate is :test { outcomes[outcome].test += 1 }
  }

  outcomes
}
