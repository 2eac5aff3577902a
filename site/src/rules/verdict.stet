// Says whether a split is balanced, and if it isn't, whether any split could have been.
import ./balance { add_up, is_balanced, size_tolerance }
import ./blocker { Blocker, find_blocker, is_blocked, is_workable }
import ./obstacle { Obstacle, find_obstacle, none_is_balanced }
import ./plan { Goal }
import ./sides { is_balanced_split, outcome_sides }
import ./split { Split }

pub type Verdict =
  | balanced
  // The search found no balanced split, though there may be one.
  | not_found
  // A forecast has a test of the right size, but with another mix of outcomes than training has.
  | shifted
  | unbalanced(Obstacle)
  | no_split(Blocker)

pub fn judge(split: Split, goal: Goal) -> Verdict {
  proved require goal.strata.covers(split.facts.usability())
  claim (result is :balanced) == (is_balanced_split(split, goal) and split.keeps_choice())
  claim if result is :unbalanced(_) { none_is_balanced(split.facts, goal) }
  claim if result is :no_split(blocker) {
    is_blocked(split.facts, blocker)
  } else {
    is_workable(split)
  }

  outcomes = outcome_sides(split, goal.strata)
  all = add_up(outcomes)
  if all.train == 0 or all.test == 0 or not split.keeps_choice() {
    return :no_split(find_blocker(split.facts) else panic("the search fills both sides if it can"))
  }

  if is_balanced(outcomes, goal.share) { return :balanced }

  // A forecast drops more or fewer rows with each cutoff, and not every cutoff is tried.
  if split.facts.forecast is not none {
    return if all.is_within(goal.share, size_tolerance) { :shifted } else { :not_found }
  }

  :unbalanced(find_obstacle(split.facts, goal) else return :not_found)
}
