// A forecast's folds, which roll forward through the training rows.
import random { Rng }
import ./balance { FoldCount }
import ./facts { Forecast, Time }
import ./fold { Fold, Period, Role, role_by_time }
import ./split { Split, times_of }

// Why a fold would have an empty side.
pub type Lack =
  // No row comes a whole gap before its period.
  | nothing_to_fit
  // The next period starts at the same time.
  | nothing_to_validate
  // The rows that it could fit and those that it could validate are all in one group.
  | one_group

// `number` counts from 1, and `start` is when that fold's period would start.
pub data EmptySide { number: Int, start: Time, lack: Lack }

// Fails at the first fold that would have an empty side.
pub fn roll(split: Split, forecast: Forecast, count: FoldCount, edit rng: Rng) -> List<Fold>
    fails EmptySide {
  claim if succeeds {
    result.size == count and every fold in result { identical(fold.split, split) }
  }

  var folds = List<Fold>(), times_validated = List.filled(split.fates.size, 0)
  for at, period in periods(times_of(:train, split.fates, forecast).sorted(), count) {
    (early, late) = (groups_for(:fit, split, period), groups_for(:validate, split, period))
    validated = choose_groups(early, late, count, times_validated, edit rng)
    for group in validated { times_validated[group] += 1 }
    fold = Fold.of(split, validated, period)
      else fail EmptySide { number: at + 1, start: period.start, lack: lack_of(early, late) }
    folds.push(fold)
  }

  folds
}

// `times` has each training row's, in order.
fn periods(times: [Time], count: FoldCount) -> List<Period> {
  starts = List.filled_by(count, at => times[(at + 1) * times.size / (count + 1)])
  List.filled_by(count, at => Period { start: starts[at], end: starts.get(at + 1) })
}

// The groups with a training row whose time suits this role.
fn groups_for(role: Role, split: Split, period: Period) -> Set<Size> {
  var groups = Set<Size>()
  for row, fate in split.fates {
    if fate is :train and role_by_time(row, split, period) == role {
      groups.add(split.facts.groups[row])
    }
  }

  groups
}

// The groups to validate, given those with rows to fit and those with rows in the period.
fn choose_groups(
  early: Set<Size>,
  late: Set<Size>,
  count: FoldCount,
  times_validated: [Int],
  edit rng: Rng,
) -> Set<Size> {
  var chosen = Set<Size>(), torn = List<Size>()
  for group in late {
    if early.has(group) { torn.push(group) } else { chosen.add(group) }
  }

  wanted = torn.size.ceil_div(count)
  if wanted == early.size { return chosen }  // That would leave nothing to fit.
  rng.shuffle(edit torn)
  torn.sort_by(group => times_validated[group])
  for group in torn[..wanted] { chosen.add(group) }
  chosen
}

fn lack_of(early: Set<Size>, late: Set<Size>) -> Lack {
  if early.size == 0 { return :nothing_to_fit }
  if late.size == 0 { :nothing_to_validate } else { :one_group }
}
