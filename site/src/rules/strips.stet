// Lays each fold out as a strip, to be drawn one above another.
import ./facts { Forecast }
import ./fold { Fold, Role }
import ./split { Split, times_of }

// A strip has no more slots than this along time, so that one is still visible on a phone.
const most_slots = 60

// A part of a strip, in fractions of its width and height.
pub data Patch { role: Role, left: F64, width: F64, top: F64 = 0.0, height: F64 = 1.0 }

pub fn strips_of(folds: [Fold], split: Split) -> List<List<Patch>> {
  forecast = split.facts.forecast else return dealt_strips(folds, split.count(:train))
  axis = Axis.of(times_of(:train, split.fates, forecast))
  folds.map(fold => rolling_strip(fold, forecast, axis))
}

// The training rows are in the order of the folds that validate them.
fn dealt_strips(folds: [Fold], row_count: Size) -> List<List<Patch>> {
  var strips = List<List<Patch>>(), left = 0.0
  for fold in folds {
    width = F64(fold.roles.count(role => role is some(:validate))) / F64(row_count)
    strips.push([
      Patch { role: :fit, left: 0.0, width: 1.0 },
      Patch { role: :validate, left, width },
    ])
    left += width
  }

  strips
}

// Equal steps of time, from the first training row to the last.
data Axis { first: Int, span: Int, slots: Int }

// Each time has a slot of its own, if there's room. A forecast with folds has several times.
fn Axis.of(times: [Int]) -> Axis {
  sorted = times.sorted()
  span = sorted[sorted.size - 1] - sorted[0]
  var least_step = span
  for at in 1..sorted.size {
    if sorted[at] > sorted[at - 1] { least_step = min(least_step, sorted[at] - sorted[at - 1]) }
  }

  Axis { first: sorted[0], span, slots: min(most_slots, span.ceil_div(least_step) + 1) }
}

fn Axis.slot_of(self, time: Int) -> Int {
  (F64(time - @first) / F64(@span) * F64(@slots - 1) + 0.5).to_int_clamped(0, @slots - 1)
}

// A slot's height is shared among the roles of its rows.
fn rolling_strip(fold: Fold, forecast: Forecast, axis: Axis) -> List<Patch> {
  var slots = List.filled(axis.slots, [0; 3])
  for row, maybe_role in fold.roles {
    (some(role), some(time)) = (maybe_role, forecast.times[row]) else continue
    slots[axis.slot_of(time)][Int(role)] += 1
  }

  var patches = List<Patch>()
  width = 1.0 / F64(axis.slots)
  for slot, counts in slots {
    var bottom = 1.0
    for role in Role.all {
      if counts[Int(role)] == 0 { continue }
      height = F64(counts[Int(role)]) / F64(counts.sum())
      bottom -= height
      patches.push(Patch { role, left: F64(slot) * width, width, top: bottom, height })
    }
  }

  patches
}
