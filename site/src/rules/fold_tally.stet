// Counts what's on each side of a fold, and says whether that's balanced.
import ./balance {
  FoldCount, Window, fold_window, is_near_one_in, outcome_tolerance, size_tolerance,
}
import ./facts { Time }
import ./fold { Fold, Role }
import ./split { Split }
import ./strata { Strata }

// One side of a fold. Only a forecast has `times`, which are the first and the last.
pub data Part { rows: Int, groups: Size, outcomes: List<Int>, times: (Time, Time)? }

// `number` counts from 1.
pub data Tally { key number: Int, fitted: Part, validated: Part, unused: Size }

// Whether a side's figures are those of the rows that have its role.
spec fn counts_rows(part: Part, wanted: Role, fold: Fold, strata: Strata) -> Bool {
  part.rows == fold.roles.count(role => role == some(wanted))
    and part.outcomes.size == strata.labels.size
    and every outcome, found in part.outcomes {
      found == range_list(0, fold.roles.size).count(
        row => fold.roles[row] == some(wanted) and strata.of_row.get(row) == some(some(outcome))
      )
    }
}

pub fn tally_folds(folds: [Fold], split: Split, strata: Strata) -> List<Tally> {
  claim result.size == folds.size
  claim every at, tally in result {
    counts_rows(tally.fitted, :fit, folds[at], strata)
      and counts_rows(tally.validated, :validate, folds[at], strata)
  }

  List.filled_by(folds.size, at => Tally {
    number: at + 1,
    fitted: part_of(:fit, folds[at], split, strata),
    validated: part_of(:validate, folds[at], split, strata),
    unused: folds[at].roles.count(role => role is some(:unused)),
  })
}

fn part_of(wanted: Role, fold: Fold, split: Split, strata: Strata) -> Part {
  claim counts_rows(result, wanted, fold, strata)

  var outcomes = List.filled(strata.labels.size, 0), groups = Set<Size>(), times = List<Time>()
  for row, role in fold.roles {
    if role != wanted { continue }
    outcomes[strata.of_row[row] else panic("a training row has an outcome")] += 1
    groups.add(split.facts.groups[row])
    if split.facts.time_of(row) is some(time) { times.push(time) }
  }

  Part { rows: outcomes.sum(), groups: groups.size, outcomes, times: ends_of(times) }
}

fn ends_of(times: [Time]) -> (Time, Time)? { (try times.min(), try times.max()) }

// Some training rows of which a fold doesn't validate its share: those with an outcome, or all.
pub data Miss { outcome: Size?, validated: Int, total: Int, window: Window }

// The first thing that keeps a fold for new cases from being balanced, as one of `count`.
pub fn Tally.miss(self, count: FoldCount) -> Miss? {
  require @fitted.outcomes.size == @validated.outcomes.size
  claim (result is none)
    == (is_near_one_in(@validated.rows, @fitted.rows + @validated.rows, count, 5)
      and every outcome, validated in @validated.outcomes {
        total = @fitted.outcomes[outcome] + validated
        total == 0 or is_near_one_in(validated, total, count, 10)
      })

  all = miss_of(none, @fitted.rows, @validated.rows, count)
  if all is not none { return all }
  for outcome, validated in @validated.outcomes {
    found = miss_of(outcome, @fitted.outcomes[outcome], validated, count)
    if found is not none and found?.total != 0 { return found }
  }

  none
}

fn miss_of(outcome: Size?, fitted: Int, validated: Int, count: FoldCount) -> Miss? {
  total = fitted + validated
  window =
    fold_window(total, count, if outcome is none { size_tolerance } else { outcome_tolerance })
  if window.has(validated) { none } else { Miss { outcome, validated, total, window } }
}
