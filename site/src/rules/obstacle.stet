// Finds what rules out every balanced split, if anything can be shown to. It doesn't take the
// search's word for it.
import ./balance { Window, is_near_share, outcome_tolerance, size_tolerance, window }
import ./facts { Facts, no_cutoff }
import ./plan { Goal }
import ./quota { Quota, can_meet_all }
import ./search { most_tried_in_full }
import ./sides { is_balanced_split, rows_with }
import ./split { Fate, Split }
import ./strata { Strata }

// Why no split can be balanced.
pub type Obstacle =
  | sizes(Window)
  | outcome(label: Text, rows: Size, groups: Size)
  // The size and each outcome can be balanced alone, but no choice of groups does them all.
  | combination

// Whether every split that keeps the page's rules, and tests the rows that she named, is
// unbalanced.
pub spec fn none_is_balanced(facts: Facts, goal: Goal) -> Bool {
  every split: Split {
    if split.facts == facts { not is_balanced_split(split, goal) }
  }
}

// Whether a row is usable and has this outcome, where none stands for any.
fn is_among(outcome: Size?, stratum: Size?) -> Bool {
  stratum is not none and (outcome is none or outcome == stratum)
}

// The group of each such row before `end`.
spec fn members(outcome: Size?, facts: Facts, strata: Strata, end: Int) -> [Size] {
  require end <= facts.row_count() and end <= strata.of_row.size
  claim every group in result { 0 <= group < facts.row_count() }

  range_list(0, end)
    .filter(row => is_among(outcome, strata.of_row[row]))
    .map(row => facts.groups[row])
}

proof fn members_are_among_all(outcome: Size, facts: Facts, strata: Strata) {
  require strata.of_row.size == facts.row_count()
  claim every group in members(outcome, facts, strata, facts.row_count()) {
    members(none, facts, strata, facts.row_count()).has(group)
  }
}

fn members_of(outcome: Size?, facts: Facts, strata: Strata) -> List<Size> {
  proved require strata.covers(facts.usability())
  claim result == members(outcome, facts, strata, facts.row_count())

  var found = List<Size>()
  for row, group in facts.groups {
    invariant found == members(outcome, facts, strata, row)

    if is_among(outcome, strata.of_row[row]) { found.push(group) }
  }

  found
}

spec fn test_groups(split: Split) -> [Size] {
  range_list(0, split.fates.size)
    .filter(row => split.fates[row] is :test)
    .map(row => split.facts.groups[row])
}

// Outside a forecast, a usable row is tested if its group is, and is otherwise trained on.
spec fn groups_decide(tested: [Size], split: Split, strata: Strata) -> Bool {
  strata.of_row.size == split.fates.size and every row, fate in split.fates {
    if strata.of_row[row] is none {
      fate is :dropped(_)
    } else {
      fate == if tested.has(split.facts.groups[row]) { Fate.test } else { Fate.train }
    }
  }
}

spec fn rows_among(outcome: Size?, fate: Fate, split: Split, strata: Strata, end: Int) -> Int {
  range_list(0, end)
    .count(row => split.fates[row] == fate and is_among(outcome, strata.of_row[row]))
}

// Counting the members whose group is tested comes to the same as counting the rows that are.
proof fn members_match_rows(
  outcome: Size?,
  tested: [Size],
  split: Split,
  strata: Strata,
  end: Int,
) {
  require groups_decide(tested, split, strata) and 0 <= end <= split.fates.size

  spec found = members(outcome, split.facts, strata, end)
  spec held_out = rows_among(outcome, :test, split, strata, end)
  claim found.count(group => tested.has(group)) == held_out
  claim found.size == rows_among(outcome, :train, split, strata, end) + held_out

  if end > 0 { members_match_rows(outcome, tested, split, strata, end - 1) }
}

// In a balanced split, the tested groups hold their share of all the rows, and of each outcome.
proof fn balance_gives_each_its_share(outcome: Size?, split: Split, goal: Goal) {
  require split.facts.forecast is none and goal.strata.covers(split.facts.usability())
  require is_balanced_split(split, goal) and (outcome else -1) < goal.strata.labels.size

  spec found = members(outcome, split.facts, goal.strata, split.fates.size)
  spec points = if outcome is none { 5 } else { 10 }
  claim is_near_share(
    found.count(group => test_groups(split).has(group)),
    found.size,
    goal.share,
    points,
  )

  // With no forecast, whatever split this is comes down to a choice of groups.
  prove groups_decide(test_groups(split), split, goal.strata)
  members_match_rows(outcome, test_groups(split), split, goal.strata, split.fates.size)
  if outcome is some(at) {
    prove rows_among(outcome, :test, split, goal.strata, split.fates.size)
      == rows_with(:test, at, split, goal.strata)
    prove rows_among(outcome, :train, split, goal.strata, split.fates.size)
      == rows_with(:train, at, split, goal.strata)
  } else {
    prove rows_among(outcome, :test, split, goal.strata, split.fates.size)
      == split.fates.count(fate => fate is :test)
    prove rows_among(outcome, :train, split, goal.strata, split.fates.size)
      == split.fates.count(fate => fate is :train)
  }
}

// Whatever the split, it tests the groups that her choice holds.
proof fn held_groups_are_tested(split: Split) {
  require split.facts.forecast is none
  claim every group: Size {
    if split.facts.holds(group, no_cutoff) { test_groups(split).has(group) }
  }
}

// So the members that are free make up the rest of those that are tested.
proof fn held_members_count(found: [Size], held: Set<Size>, tested: [Size]) {
  require every group in held { tested.has(group) }

  spec free = found.filter(group => not held.has(group))
  claim found.count(group => tested.has(group))
    == found.size - free.size + free.count(group => tested.has(group))

  if found.size > 0 { held_members_count(found[1..], held, tested) }
}

// Whether every balanced split meets this quota.
spec fn is_needed(quota: Quota, facts: Facts, goal: Goal) -> Bool {
  every split: Split {
    if split.facts == facts and is_balanced_split(split, goal) {
      quota.is_met_by(test_groups(split))
    }
  }
}

// It's a quota of the groups that are free to go on either side.
fn quota_for(outcome: Size?, held: Set<Size>, facts: Facts, goal: Goal) -> Quota {
  proved require every group in held { facts.holds(group, no_cutoff) }
  proved require facts.forecast is none and goal.strata.covers(facts.usability())
  proved require if outcome is some(at) { at < goal.strata.labels.size }
  claim result.members
    == members(outcome, facts, goal.strata, facts.row_count()).filter(group => not held.has(group))
  claim is_needed(result, facts, goal)

  tolerance = if outcome is none { size_tolerance } else { outcome_tolerance }
  found = members_of(outcome, facts, goal.strata)
  free = found.filter(group => not held.has(group))
  quota = Quota(free, goal.share, tolerance, held: found.size - free.size)
  prove every split: Split {
    if split.facts == facts and is_balanced_split(split, goal) {
      quota.is_met_by(test_groups(split))
    }
  } by {
    balance_gives_each_its_share(outcome, split, goal)
    held_groups_are_tested(split)
    held_members_count(found, held, test_groups(split))
    spec added = free.count(group => test_groups(split).has(group))
    prove found.count(group => test_groups(split).has(group)) == found.size - free.size + added
    prove is_near_share(found.size - free.size + added, found.size, goal.share, tolerance)
    prove quota.window.has(added)
  }

  quota
}

pub fn find_obstacle(facts: Facts, goal: Goal) -> Obstacle? {
  proved require facts.forecast is none and goal.strata.covers(facts.usability())
  claim if result is not none { none_is_balanced(facts, goal) }

  held = facts.held_groups(no_cutoff)
  all = quota_for(none, held, facts, goal)
  if not all.can_be_met() {
    return :sizes(window(goal.strata.usable_count(), goal.share, size_tolerance))
  }

  groups = all.holders.map(holder => holder.group)
  spec free = all.members
  prove every group in free { groups.has(group) }
  var quotas: List<Quota> = [all]
  for outcome, label in goal.strata.labels {
    invariant every quota in quotas { is_needed(quota, facts, goal) }
    invariant every quota in quotas {
      every group in quota.members { groups.has(group) }
    }

    quota = quota_for(outcome, held, facts, goal)
    proof members_are_among_all(outcome, facts, goal.strata)
    prove every group in quota.members { free.has(group) }
    if not quota.can_be_met() {
      found = members_of(outcome, facts, goal.strata)
      return :outcome(label, found.size, Set.of(found).size)
    }

    quotas.push(quota)
  }

  if groups.size > most_tried_in_full or can_meet_all(quotas, groups) { none } else { :combination }
}
