// Counts what's on each side of a fold, and says whether that's balanced.
import ./balance { FoldCount, Window, fold_window, outcome_tolerance, size_tolerance }
import ./facts { Time }
import ./fold { Fold, Role }
import ./split { Split }
import ./strata { Strata }

// One side of a fold. Only a forecast has `times`, which are the first and the last.
pub data Part { rows: Int, groups: Size, outcomes: List<Int>, times: (Time, Time)? }

// `number` counts from 1.
pub data Tally { key number: Int, fitted: Part, validated: Part, unused: Size }

pub fn tally_folds(folds: [Fold], split: Split, strata: Strata) -> List<Tally> {
  List.filled_by(folds.size, at => Tally {
    number: at + 1,
    fitted: part_of(:fit, folds[at], split, strata),
    validated: part_of(:validate, folds[at], split, strata),
    unused: folds[at].roles.count(role => role is some(:unused)),
  })
}

fn part_of(wanted: Role, fold: Fold, split: Split, strata: Strata) -> Part {
  var outcomes = List.filled(strata.labels.size, 0), groups = Set<Size>(), times = List<Time>()
  for row, role in fold.roles {
    if role != wanted { continue }
    outcomes[strata.of_row[row] else panic("a training row has an outcome")] += 1
    groups.add(split.facts.groups[row])
    if split.facts.time_of(row) is some(time) { times.push(time) }
  }

  Part { rows: outcomes.sum(), groups: groups.size, outcomes, times: ends_of(times) }
}

fn ends_of(times: [Time]) -> (Time, Time)? { (try times.min(), try times.max()) }

// Some training rows of which a fold doesn't validate its share: those with an outcome, or all.
pub data Miss { outcome: Size?, validated: Int, total: Int, window: Window }

// The first thing that keeps a fold for new cases from being balanced, as one of `count`.
pub fn Tally.miss(self, count: FoldCount) -> Miss? {
  all = miss_of(none, @fitted.rows, @validated.rows, count)
  if all is not none { return all }
  for outcome, validated in @validated.outcomes {
    found = miss_of(outcome, @fitted.outcomes[outcome], validated, count)
    if found is not none and found?.total != 0 { return found }
  }

  none
}

fn miss_of(outcome: Size?, fitted: Int, validated: Int, count: FoldCount) -> Miss? {
  total = fitted + validated
  window =
    fold_window(total, count, if outcome is none { size_tolerance } else { outcome_tolerance })
  if window.has(validated) { none } else { Miss { outcome, validated, total, window } }
}
