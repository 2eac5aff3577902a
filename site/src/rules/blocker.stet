// Finds what stops even one row from going on each side, if anything does.
import ./facts { Facts, Time, no_cutoff }
import ./split { Split }

// Why no split can test the value that she named.
pub type Clash = all_dropped | nothing_to_train | too_early

// Why there's no way to put even one row on each side. Only the last is down to her choice.
pub type Blocker = no_usable_rows | one_group | too_brief | choice(Clash)

// Whether every split that keeps the page's rules leaves a side empty, whatever is named.
pub spec fn cannot_be_split(facts: Facts) -> Bool {
  every split: Split {
    is_same_table = split.facts.flaws == facts.flaws
      and split.facts.groups == facts.groups
      and split.facts.forecast == facts.forecast
    if is_same_table { not (split.fates.has(:train) and split.fates.has(:test)) }
  }
}

// Whether a split has a row on each side, and keeps to her choice.
pub spec fn is_workable(split: Split) -> Bool {
  split.fates.has(:train) and split.fates.has(:test) and split.keeps_choice()
}

pub spec fn none_is_workable(facts: Facts) -> Bool {
  every split: Split {
    if split.facts == facts { not is_workable(split) }
  }
}

// Whether there's really no split, and it's put down to her choice only if she made one, and to the
// table only if no other choice would help.
pub spec fn is_blocked(facts: Facts, blocker: Blocker) -> Bool {
  none_is_workable(facts)
    and if blocker is :choice(_) { facts.named.has(true) } else { cannot_be_split(facts) }
}

data Dated { time: Int, group: Size }

// Her choice is only blamed if the table could be split without it.
pub fn find_blocker(facts: Facts) -> Blocker? {
  claim if result is some(blocker) { is_blocked(facts, blocker) }

  if find_table_blocker(facts) is some(blocker) { return blocker }
  :choice(try find_clash(facts))
}

fn find_table_blocker(facts: Facts) -> Blocker? {
  claim if result is some(blocker) { blocker is not :choice(_) and cannot_be_split(facts) }

  rows = facts.usable_rows()
  first = rows.first() else return :no_usable_rows
  if rows.all(row => facts.groups[row] == facts.groups[first]) { return :one_group }
  forecast = try facts.forecast
  dated = rows.map(row => Dated {
    time: forecast.times[row] else panic("a usable row has a time"),
    group: facts.groups[row],
  })

  if spans(dated, forecast.least_lead()) { none } else { :too_brief }
}

fn find_clash(facts: Facts) -> Clash? {
  claim if result is not none { facts.named.has(true) and none_is_workable(facts) }

  if not facts.named.has(true) { return none }
  rows = facts.usable_rows()
  named = rows.filter(row => facts.is_named(row))
  if named.is_empty() { return :all_dropped }
  others = rows.filter(row => not facts.is_named(row))
  if others.is_empty() { return :nothing_to_train }

  // A forecast has the most to train on if its test starts with the last of the named rows.
  cutoff = named.map(row => facts.time_of(row) else no_cutoff).max() else panic("some row is named")
  held = facts.held_groups(cutoff)
  if others.any(row => not held.has(facts.groups[row]) and is_early(row, cutoff, facts)) {
    return none
  }

  prove every row, _ in facts.groups {
    if facts.is_usable(row) {
      if facts.is_named(row) { named.has(row) } else { others.has(row) }
    }
  }

  prove none_is_named_after(cutoff, facts)
  prove every split: Split {
    if split.facts == facts { not is_workable(split) }
  } by {
    if is_workable(split) { trains_only_on_free_rows(split, cutoff) }
  }

  if facts.forecast is none { :nothing_to_train } else { :too_early }
}

// Whether a row comes a whole gap before the cutoff, if this is a forecast.
fn is_early(row: Size, cutoff: Time, facts: Facts) -> Bool {
  forecast = facts.forecast else return true
  forecast.times[row] is some(time) and forecast.is_gap_before(time, cutoff)
}

spec fn none_is_named_after(last: Time, facts: Facts) -> Bool {
  every row, _ in facts.groups {
    if facts.is_named(row) and facts.is_usable(row) { (facts.time_of(row) else last) <= last }
  }
}

// A split that tests a named row can't start its test after the last of them.
proof fn trains_only_on_free_rows(split: Split, last: Time) {
  spec facts = split.facts

  require facts.named.has(true) and is_workable(split)
  require none_is_named_after(last, facts)

  claim every row, fate in split.fates {
    if fate is :train {
      facts.is_usable(row)
        and not facts.is_named(row)
        and is_early(row, last, facts)
        and not facts.holds(facts.groups[row], last)
    }
  }
}

fn can_precede(trained: Dated, tested: Dated, lead: Int) -> Bool {
  trained.group != tested.group and tested.time - trained.time >= lead
}

// Whether some row comes long enough after one of another group. If any two do, then two do of
// which one is the earliest or the latest of all.
fn spans(rows: [Dated], lead: Int) -> Bool {
  claim result == any trained in rows {
    any tested in rows {
      trained.group != tested.group and tested.time - trained.time >= lead
    }
  }

  earliest = rows.min_by(row => row.time) else return false
  latest = rows.max_by(row => row.time) else return false
  rows.any(row => can_precede(earliest, row, lead) or can_precede(row, latest, lead))
}
