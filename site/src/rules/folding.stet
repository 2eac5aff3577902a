// Goes from a split to the folds that she asked for, or to why there are none.
import random { Rng }
import ./advice { advise, groups_are_hers }
import ./answers { Answers, Timing }
import ./balance { FoldCount, Share }
import ./dataset { Dataset }
import ./dealing { deal }
import ./fold { Fold, Role }
import ./links { are_linked }
import ./plan { Goal }
import ./rolling { EmptySide, roll }
import ./split { Split }
import ./strata { Strata }

pub type Hitch = too_few_groups(Size) | empty_side(EmptySide)

// `offer` is the largest smaller number of folds that can be made.
pub data Refusal { count: FoldCount, hitch: Hitch, offer: FoldCount? }

pub type Folding = unasked | made(List<Fold>) | refused(Refusal)

// This is empty unless they were made.
pub fn Folding.folds(self) -> [Fold] {
  if self is :made(folds) { folds } else { [] }
}

// Whether each training row is validated in exactly one of the folds, and fitted in the rest.
spec fn validates_each_once(folds: [Fold], split: Split) -> Bool {
  every row, fate in split.fates {
    if fate is :train {
      any turn in 0..folds.size { has_turn(row, turn, folds) }
    }
  }
}

spec fn has_turn(row: Int, turn: Int, folds: [Fold]) -> Bool {
  every at, fold in folds {
    fold.roles.get(row) == some(some(if at == turn { Role.validate } else { Role.fit }))
  }
}

// The split has to have training rows.
pub fn make_folds(split: Split, goal: Goal, count: FoldCount) -> Folding {
  claim result is not :unasked

  // They're folds of this very split, so all that a Fold claims is true of it.
  claim if result is :made(folds) {
    folds.size == count and every fold in folds { identical(fold.split, split) }
  }

  claim if result is :made(folds) and split.facts.forecast is none {
    validates_each_once(folds, split)
  }

  :made(try_folds(split, goal, count) catch hitch {
    return :refused(Refusal { count, hitch, offer: largest_below(count, split, goal) })
  })
}

fn largest_below(count: FoldCount, split: Split, goal: Goal) -> FoldCount? {
  for smaller in reverse 2..count {
    _ = try_folds(split, goal, smaller) catch _ { continue }
    return smaller
  }

  none
}

fn try_folds(split: Split, goal: Goal, count: FoldCount) -> List<Fold> fails Hitch {
  var rng = random.new(goal.draw)
  forecast = split.facts.forecast else return deal_folds(split, goal.strata, count, edit rng)
  roll(split, forecast, count, edit rng) catch side { fail Hitch.empty_side(side) }
}

fn deal_folds(split: Split, strata: Strata, count: FoldCount, edit rng: Rng) -> List<Fold>
    fails Hitch {
  claim if succeeds and split.facts.forecast is none { validates_each_once(result, split) }
  claim if succeeds {
    result.size == count and every fold in result { identical(fold.split, split) }
  }

  groups = training_groups(split, strata)
  if groups.size < count { fail Hitch.too_few_groups(groups.size) }
  (names, fold_of) = (groups.keys(), deal(groups.values(), count, edit rng))
  hands = hands_of(names, fold_of, count)
  folds = hands.map(hand => Fold.of(split, hand) else panic("the deal gives every fold a group"))

  // A training row's turn is its group's.
  prove every row, fate in split.fates {
    if fate is :train and split.facts.forecast is none {
      names.find(split.facts.groups[row]) is some(at)
        and fold_of[at] < count
        and has_turn(row, fold_of[at], folds)
    }
  }

  folds
}

// The groups that each fold validates, given the fold of each group.
fn hands_of(groups: [Size], fold_of: [Size], count: FoldCount) -> List<Set<Size>> {
  proved require groups.all_distinct(group => group) and fold_of.size == groups.size
  claim result.size == count
  claim every at, group in groups {
    fold_of[at] < count and every fold, hand in result { hand.has(group) == (fold == fold_of[at]) }
  }

  var hands = List.filled(count, Set<Size>())
  for at, group in groups {
    invariant every other, known in groups {
      every fold, hand in hands { hand.has(known) == (other < at and fold == fold_of[other]) }
    }

    hands[fold_of[at]].add(group)
  }

  hands
}

// Each training group's rows of each outcome.
fn training_groups(split: Split, strata: Strata) -> Map<Size, List<Int>> {
  claim every row, fate in split.fates {
    if fate is :train { result.has(split.facts.groups[row]) }
  }

  no_rows = List.filled(strata.labels.size, 0)
  var groups = Map<Size, List<Int>>()
  for row, fate in split.fates {
    if fate is not :train { continue }
    outcome = strata.of_row[row] else panic("a training row has an outcome")
    groups.get_or_insert(split.facts.groups[row], no_rows)[outcome] += 1
  }

  groups
}

// Whether no link of hers joins a fitted row to a validated one.
spec fn keeps_her_links(fold: Fold, dataset: Dataset, answers: Answers) -> Bool {
  every a, role in fold.roles {
    every b, other in fold.roles {
      if role is some(:fit) and other is some(:validate) { not are_linked(a, b, dataset, answers) }
    }
  }
}

// Whether, going by her own cells, every fitted row precedes every validated row by her gap.
spec fn keeps_her_gap(fold: Fold, cells: [Text], timing: Timing) -> Bool {
  every a, role in fold.roles {
    every b, other in fold.roles {
      if role is some(:fit) and other is some(:validate) {
        timing.read(cells[a]) is some(fitted)
          and timing.read(cells[b]) is some(validated)
          and fitted < validated
          and validated - fitted >= timing.gap
      }
    }
  }
}

// The rules for folds, in terms of her table and her answers.
pub proof fn folds_do_not_leak(dataset: Dataset, answers: Answers, share: Share, count: FoldCount) {
  advice = advise(dataset, answers, share)
  folding = make_folds(advice.split, advice.goal, count)
  claim if folding is :made(folds) {
    every fold in folds { keeps_her_links(fold, dataset, answers) }
  }

  claim if folding is :made(folds) and answers.forecast_timing() is some(timing) {
    every fold in folds {
      keeps_her_gap(fold, dataset.columns[timing.column].cells, timing)
    }
  }

  groups_are_hers(advice.split.facts, dataset, answers)
}
