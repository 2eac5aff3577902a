// What it means for a split to be balanced, and whether whole groups can ever add up to one.

// The share of the rows that she wants to test on.
pub type Share = Int where 10 <= it <= 50

pub const most_folds = 10

// How many folds she wants to tune with.
pub type FoldCount = Int where 2 <= it <= most_folds

// How many percentage points the test share may be off by, for all rows and for each outcome.
pub const size_tolerance = 5
pub const outcome_tolerance = 10

// In choosing a test or folds, the share of all rows weighs this many times as much as the
// outcomes' shares do on average.
pub const size_weight = 3.0

// Whether a test is within some points of the share and has at least half of it, once those are
// rounded outward to whole rows, and leaves rows on both sides.
pub spec fn is_near_share(tested: Int, total: Int, share: Int, points: Int) -> Bool {
  0 < tested < total
    and 100 * (tested + 1) > total * (share - points)
    and 100 * (tested - 1) < total * (share + points)
    and 200 * (tested + 1) > total * share
}

// The same, for a share of exactly one in `count`.
pub spec fn is_near_one_in(validated: Int, total: Int, count: Int, points: Int) -> Bool {
  0 < validated < total
    and 100 * count * (validated + 1) > total * (100 - points * count)
    and 100 * count * (validated - 1) < total * (100 + points * count)
    and 2 * count * (validated + 1) > total
}

// The fewest and the most test rows that count as balanced.
pub data Window { low: Int, high: Int }

// Rounds outward to whole rows, so that small tables aren't held to fractions of a row. Neither
// side may be empty, and a small test may not fall below half of its share.
pub fn window(total: Int, share: Share, tolerance: Int) -> Window {
  claim every tested: Int {
    result.has(tested) == is_near_share(tested, total, share, tolerance)
  }

  window_around(total, share, 1, tolerance)
}

// The same rule for one of `count` folds, whose share needn't be a whole percentage.
pub fn fold_window(total: Int, count: FoldCount, tolerance: Int) -> Window {
  claim every validated: Int {
    result.has(validated) == is_near_one_in(validated, total, count, tolerance)
  }

  window_around(total, 100, count, tolerance)
}

// The share is `percent` divided by `divisor`.
fn window_around(total: Int, percent: Int, divisor: Int, tolerance: Int) -> Window {
  (slack, whole) = (tolerance * divisor, 100 * divisor)
  Window {
    low: max(1, max(total * (percent - slack) / whole, total * percent / (2 * whole))),
    high: min(total - 1, (total * (percent + slack)).ceil_div(whole)),
  }
}

pub fn Window.has(self, count: Int) -> Bool { @low <= count <= @high }

// How many rows of one kind are on each side.
pub data Sides { train: Int = 0, test: Int = 0 }

pub fn Sides.total(self) -> Int { @train + @test }

pub fn Sides.add(edit self, other: Sides) {
  @train += other.train
  @test += other.test
}

pub fn Sides.is_within(self, share: Share, tolerance: Int) -> Bool {
  window(@total(), share, tolerance).has(@test)
}

pub fn add_up(outcomes: [Sides]) -> Sides {
  Sides { train: outcomes.sum(sides => sides.train), test: outcomes.sum(sides => sides.test) }
}

pub fn is_balanced(outcomes: [Sides], share: Share) -> Bool {
  claim result
    == (is_near_share(
      outcomes.sum(sides => sides.test),
      outcomes.sum(sides => sides.train) + outcomes.sum(sides => sides.test),
      share,
      5,
    )
      and every sides in outcomes {
        is_near_share(sides.test, sides.train + sides.test, share, 10)
      })

  // However small the test, no outcome is all but missing from it.
  claim if result {
    every sides in outcomes { sides.test >= (sides.train + sides.test) * share / 200 }
  }

  add_up(outcomes).is_within(share, size_tolerance)
    and outcomes.all(sides => sides.is_within(share, outcome_tolerance))
}

// Whether some of these sizes add up to between low and high, by trying every choice of them.
pub spec fn some_add_up(sizes: [Size], low: Int, high: Int) -> Bool {
  claim if result { low <= high and low <= sizes.sum() and high >= 0 }
  claim if low <= 0 <= high { result }

  if sizes.is_empty() { return low <= 0 <= high }
  some_add_up(sizes[1..], low, high) or some_add_up(sizes[1..], low - sizes[0], high - sizes[0])
}

// Sizes that are no wider than the window can't step over it.
proof fn small_steps_land(sizes: [Size], low: Int, high: Int) {
  require low <= high and high >= 0 and low <= sizes.sum()
  require every size in sizes { size <= high - low + 1 }
  claim some_add_up(sizes, low, high)

  if low > 0 {
    small_steps_land(sizes[1..], low - sizes[0], high - sizes[0])
  }
}

// Whether groups of these sizes can fill a window. With the largest first, only the few that are
// wider than the window have to be tried both ways.
pub fn can_fill(sizes: [Size], low: Int, high: Int) -> Bool {
  claim result == some_add_up(sizes, low, high)

  if low > high or high < 0 or low > sizes.sum() { return false }
  if low <= 0 { return true }
  if sizes.all(size => size <= high - low + 1) {
    proof small_steps_land(sizes, low, high)
    return true
  }

  can_fill(sizes[1..], low, high) or can_fill(sizes[1..], low - sizes[0], high - sizes[0])
}
