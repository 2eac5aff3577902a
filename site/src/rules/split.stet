// Gives each row its fate. A search may propose whatever it likes, since no proposal can make a
// Split that breaks the page's rules.
import ./facts { Facts, Flaw, Forecast, Time, no_cutoff }
import ./groups { Link, shares_code }

pub type Reason =
  | flawed(Flaw)
  | no_time
  | in_gap
  // The row is from the training period, but its group is tested.
  | early_in_test_group
  // The row is from the test period, but its group is trained on.
  | late_in_training_group
  // The row is from the training period, but has the value that she named for the test.
  | early_and_named

pub type Fate = train | test | dropped(Reason)

// What the page and the download call the side that a row is on.
pub fn Fate.side(self) -> Str {
  match self {
    :train => "train"
    :test => "test"
    :dropped(_) => "dropped"
  }
}

// The rows that have this fate, in order.
pub fn rows_fated(wanted: Fate, fates: [Fate]) -> List<Size> {
  var rows = List<Size>()
  for row, fate in fates {
    if fate == wanted { rows.push(row) }
  }

  rows
}

// The times of those rows.
pub fn times_of(wanted: Fate, fates: [Fate], forecast: Forecast) -> List<Time> {
  rows_fated(wanted, fates).filter_map(row => forecast.times[row])
}

// The groups to test on. In a forecast, only their rows from `cutoff` on are tested.
pub data Proposal { test_groups: Set<Size>, cutoff: Time = no_cutoff }

pub type Split {
  pub readonly facts: Facts,
  pub readonly cutoff: Time,
  pub readonly fates: List<Fate>,
}
  // Every row has exactly one fate.
  claim @fates.size == @facts.row_count()
  // No group has rows on both sides.
  claim every a, fate in @fates {
    every b, other in @fates {
      if fate is :train and other is :test { @facts.groups[a] != @facts.groups[b] }
    }
  }
  // Nor is a row dropped for its period unless its group is on the other side.
  claim every a, fate in @fates {
    every b, other in @fates {
      if fate is :train | :dropped(:late_in_training_group)
          and other is :test | :dropped(:early_in_test_group) {
        @facts.groups[a] != @facts.groups[b]
      }
    }
  }
  // One that's too early to test really is linked to a tested row.
  claim every a, fate in @fates {
    if fate is :dropped(:early_in_test_group) {
      any b, other in @fates { other is :test and @facts.groups[a] == @facts.groups[b] }
    }
  }
  // In a forecast, every training row precedes every test row, by at least the gap.
  claim if @facts.forecast is some(forecast) {
    every a, fate in @fates {
      every b, other in @fates {
        if fate is :train and other is :test {
          forecast.times[a] is some(trained)
            and forecast.times[b] is some(tested)
            and trained < tested
            and tested - trained >= forecast.gap
        }
      }
    }
  }
  // No named row is trained on, and each is tested unless it's unusable or before the test period.
  claim every row, fate in @fates {
    if @facts.is_named(row) { fate is not :train }
  }
  claim every row, fate in @fates {
    if @facts.is_due(row, @cutoff) { fate is :test }
  }
  // In a forecast, no row before the cutoff is tested.
  claim if @facts.forecast is some(forecast) {
    every row, fate in @fates {
      if fate is :test { forecast.times[row] is some(time) and time >= @cutoff }
    }
  }
  // The cutoff, which each reason for a drop is counted from, is the time of the first tested row.
  claim if @facts.forecast is some(forecast) and @fates.has(:test) {
    any row, fate in @fates { fate is :test and forecast.times[row] == @cutoff }
  }
  // A flawed row is dropped, and no row is dropped for a reason that isn't true of it.
  claim every row, flaw in @facts.flaws {
    if flaw is some(found) { @fates[row] == :dropped(:flawed(found)) }
  }
  claim every row, fate in @fates {
    if fate is :dropped(reason) { is_true_of(reason, row, @facts, @cutoff) }
  }
  // In a forecast, a row with no time is dropped for that, or else for a flaw.
  claim if @facts.forecast is some(forecast) {
    every row, time in forecast.times {
      if time is none { @fates[row] is :dropped(:flawed(_) | :no_time) }
    }
  }

spec fn is_true_of(reason: Reason, row: Size, facts: Facts, cutoff: Int) -> Bool {
  if reason is :flawed(flaw) { return facts.flaws[row] == some(flaw) }
  forecast = facts.forecast else return false
  time = forecast.times[row] else return reason is :no_time
  match reason {
    :in_gap => cutoff - forecast.gap < time < cutoff
    :early_in_test_group => time < cutoff and time <= cutoff - forecast.gap
    :late_in_training_group => time >= cutoff
    :early_and_named => facts.is_named(row) and time < cutoff and time <= cutoff - forecast.gap
    else => false
  }
}

// Whether a proposal, or else her choice, puts a row in the test.
spec fn Proposal.tests(self, row: Size, facts: Facts) -> Bool {
  group = facts.groups[row]
  facts.is_usable(row)
    and (facts.time_of(row) else @cutoff) >= @cutoff
    and (@test_groups.has(group) or facts.holds(group, @cutoff))
}

// The proposal that tests the same rows at the least cost to training. It starts at the first of
// them, and has just their groups.
pub fn Proposal.tightened(self, facts: Facts) -> Proposal {
  claim every group: Size {
    result.test_groups.has(group)
      == any row, its in facts.groups { its == group and @tests(row, facts) }
  }

  claim result.cutoff >= @cutoff
  claim every row, _ in facts.groups {
    if @tests(row, facts) and facts.time_of(row) is some(time) { time >= result.cutoff }
  }

  claim if facts.forecast is not none and result.test_groups.size > 0 {
    any row, _ in facts.groups { @tests(row, facts) and facts.time_of(row) == result.cutoff }
  }

  held = facts.held_groups(@cutoff)
  var test_groups = Set<Size>(), start: Time? = none
  for row, group in facts.groups {
    invariant every done in 0..row {
      if @tests(Size(done), facts) {
        start is some(first) and first <= (facts.time_of(Size(done)) else @cutoff)
      }
    }

    invariant if start is some(first) {
      any done in 0..row {
        @tests(Size(done), facts) and first == (facts.time_of(Size(done)) else @cutoff)
      }
    }

    time = facts.time_of(row) else @cutoff
    if facts.is_usable(row) and time >= @cutoff and (@test_groups.has(group) or held.has(group)) {
      test_groups.add(group)
      start = min(time, start else time)
    }
  }

  Proposal { test_groups, cutoff: start else @cutoff }
}

pub fn Split.new(take facts: Facts, proposal: Proposal) -> Split {
  claim result.facts == facts
  claim every row, fate in result.fates { (fate is :test) == proposal.tests(row, facts) }

  tight = proposal.tightened(facts)
  fates = List.filled_by(facts.row_count(), row => fate_of(Size(row), facts, tight))
  Split { facts, cutoff: tight.cutoff, fates }
}

fn fate_of(row: Size, facts: Facts, proposal: Proposal) -> Fate {
  if facts.flaws[row] is some(flaw) { return :dropped(:flawed(flaw)) }
  is_tested = proposal.test_groups.has(facts.groups[row])
  forecast = facts.forecast else return if is_tested { :test } else { :train }
  time = forecast.times[row] else return :dropped(:no_time)
  if time >= proposal.cutoff {
    if is_tested { :test } else { :dropped(:late_in_training_group) }
  } else if forecast.is_gap_before(time, proposal.cutoff) {
    if facts.is_named(row) { return :dropped(:early_and_named) }
    if is_tested { :dropped(:early_in_test_group) } else { :train }
  } else {
    :dropped(:in_gap)
  }
}

pub fn Split.count(self, wanted: Fate) -> Size { @fates.count(fate => fate == wanted) }

pub fn Split.dropped_count(self) -> Size { @fates.count(fate => fate is :dropped(_)) }

// How many rows with the value that she named are tested.
pub fn Split.named_tested(self) -> Size {
  claim result
    == range_list(0, @fates.size).count(row => @facts.is_named(row) and @fates[row] is :test)

  var count: Size = 0
  for row, fate in @fates {
    if @facts.is_named(row) and fate is :test { count += 1 }
  }

  count
}

// Whether the test has a row with the value that she named, if she named one.
pub fn Split.keeps_choice(self) -> Bool {
  claim result
    == (not @facts.named.has(true)
      or any row, fate in @fates { @facts.is_named(row) and fate is :test })

  not @facts.named.has(true) or @named_tested() > 0
}

// How many groups have a row with this fate.
pub fn Split.group_count(self, wanted: Fate) -> Size {
  Set.of(rows_fated(wanted, @fates).map(row => @facts.groups[row])).size
}

// Whether each of these rows is linked directly to the next.
pub spec fn is_chain(rows: [Size], facts: Facts) -> Bool {
  (every row in rows { row < facts.row_count() })
    and (every at in 1..rows.size {
      any link in facts.links { shares_code(link, rows[at - 1], rows[at]) }
    })
}

pub proof fn chain_stays_in_group(rows: [Size], facts: Facts) {
  require is_chain(rows, facts)
  claim every at in 0..rows.size { facts.groups[rows[at]] == facts.groups[rows[0]] }
}

// Whether a row comes before each tested row by the gap, and isn't linked to it.
spec fn is_clear_of_test(row: Size, split: Split, forecast: Forecast) -> Bool {
  every other, fate in split.fates {
    if fate is :test {
      forecast.times[row] is some(time)
        and forecast.times[other] is some(tested)
        and time < tested
        and tested - time >= forecast.gap
        and split.facts.groups[row] != split.facts.groups[other]
    }
  }
}

// A forecast throws away no row that it could train on, unless it has the value that she named.
pub proof fn no_row_is_wasted(split: Split, row: Size) {
  require row < split.fates.size and split.fates.has(:test)
  require split.facts.is_usable(row) and not split.facts.is_named(row)
  claim if split.facts.forecast is some(forecast) and is_clear_of_test(row, split, forecast) {
    split.fates[row] is :train
  }
}

// No chain of links leads from a training row to a test row, even by way of rows that were dropped.
pub proof fn no_chain_crosses(split: Split, rows: [Size]) {
  require is_chain(rows, split.facts)
  claim every a in rows {
    every b in rows { not (split.fates[a] is :train and split.fates[b] is :test) }
  }

  chain_stays_in_group(rows, split.facts)
}
