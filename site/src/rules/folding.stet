// Goes from a split to the folds that she asked for, or to why there are none.
import random { Rng }
import ./balance { FoldCount }
import ./dealing { deal }
import ./fold { Fold }
import ./plan { Goal }
import ./rolling { EmptySide, roll }
import ./split { Split }
import ./strata { Strata }

pub type Hitch = too_few_groups(Size) | empty_side(EmptySide)

// `offer` is the largest smaller number of folds that can be made.
pub data Refusal { count: FoldCount, hitch: Hitch, offer: FoldCount? }

pub type Folding = unasked | made(List<Fold>) | refused(Refusal)

// This is empty unless they were made.
pub fn Folding.folds(self) -> [Fold] {
  if self is :made(folds) { folds } else { [] }
}

// The split has to have training rows.
pub fn make_folds(split: Split, goal: Goal, count: FoldCount) -> Folding {
  :made(try_folds(split, goal, count) catch hitch {
    return :refused(Refusal { count, hitch, offer: largest_below(count, split, goal) })
  })
}

fn largest_below(count: FoldCount, split: Split, goal: Goal) -> FoldCount? {
  for smaller in reverse 2..count {
    _ = try_folds(split, goal, smaller) catch _ { continue }
    return smaller
  }

  none
}

fn try_folds(split: Split, goal: Goal, count: FoldCount) -> List<Fold> fails Hitch {
  var rng = random.new(goal.draw)
  if split.facts.forecast is none { return deal_folds(split, goal.strata, count, edit rng) }
  roll(split, count, edit rng) catch side { fail Hitch.empty_side(side) }
}

fn deal_folds(split: Split, strata: Strata, count: FoldCount, edit rng: Rng) -> List<Fold>
    fails Hitch {
  groups = training_groups(split, strata)
  if groups.size < count { fail Hitch.too_few_groups(groups.size) }
  var hands = List.filled(count, Set<Size>())
  names = groups.keys()
  for at, fold in deal(groups.values(), count, edit rng) { hands[fold].add(names[at]) }
  hands.map(hand => Fold.of(split, hand) else panic("the deal gives every fold a group"))
}

// Each training group's rows of each outcome.
fn training_groups(split: Split, strata: Strata) -> Map<Size, List<Int>> {
  no_rows = List.filled(strata.labels.size, 0)
  var groups = Map<Size, List<Int>>()
  for row, fate in split.fates {
    if fate is not :train { continue }
    outcome = strata.of_row[row] else panic("a training row has an outcome")
    groups.get_or_insert(split.facts.groups[row], no_rows)[outcome] += 1
  }

  groups
}
