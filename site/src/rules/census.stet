// Counts the groups, and notices when one of them swallows nearly everything.
import ./facts { Facts }
import ./groups { Cause, Link, find_groups }

// The share of the usable rows, in percent, at which the largest group gets a warning.
pub const giant_percent = 80

pub data Census { row_count: Size, group_count: Size, largest_group: Size, largest: Size }

pub fn take_census(groups: [Size]) -> Census {
  claim result.row_count == groups.size
  claim result.largest == groups.count(it => it == result.largest_group)
  claim groups.is_empty() or groups.has(result.largest_group)
  claim every group in groups { groups.count(it => it == group) <= result.largest }

  var sizes = Map<Size, Size>()
  for row, group in groups {
    invariant every known: Size {
      (sizes.get(known) else 0) == groups[..row].count(it => it == known)
    }

    sizes.get_or_insert(group, 0) += 1
  }

  (largest_group, largest) =
    sizes.map((group, size) => (group, size)).max_by(it => it.1) else (0, 0)
  Census { row_count: groups.size, group_count: sizes.size, largest_group, largest }
}

// Counts only the usable rows, and the groups that have one.
fn count_usable(groups: [Size], is_usable: [Bool]) -> Census {
  var usable = List<Size>()
  for row, group in groups {
    invariant usable == range_list(0, row).filter(it => is_usable[it]).map(it => groups[it])

    if is_usable[row] { usable.push(group) }
  }

  take_census(usable)
}

fn Census.has_giant(self) -> Bool {
  @row_count >= 2 and Int(@largest) * 100 >= Int(@row_count) * giant_percent
}

// The census of the usable rows, if one group has nearly all of them.
pub fn find_giant(facts: Facts) -> Census? {
  counted = count_usable(facts.groups, facts.usability())
  if counted.has_giant() { counted } else { none }
}

// What the groups of those same rows would be if she took back one answer.
pub data Alternative { cause: Cause, census: Census }

// The links whose removal would break up a giant group, with the most helpful first.
pub fn ways_out(facts: Facts) -> List<Alternative> {
  is_usable = facts.usability()
  enough = enough_for_giant(facts, is_usable)
  var alternatives = List<Alternative>()
  for cause in Set.of(facts.links.map(link => link.cause)) {
    if not facts.links[..enough].any(link => link.cause.rests_on(cause)) { continue }
    others = facts.links.filter(link => not link.cause.rests_on(cause))
    groups = find_groups(facts.row_count(), others)
    alternatives.push(Alternative { cause, census: count_usable(groups, is_usable) })
  }

  alternatives.filter(it => not it.census.has_giant()).sorted_by(it => it.census.largest)
}

// A number of the first links that make a giant by themselves, so that it would outlast any of the
// rest. Ten columns have 45 pairs, which would be slow to try without one by one.
fn enough_for_giant(facts: Facts, is_usable: [Bool]) -> Size {
  var count: Size = 3
  while count < facts.links.size {
    groups = find_groups(facts.row_count(), facts.links[..count])
    if count_usable(groups, is_usable).has_giant() { return count }
    count *= 2
  }

  facts.links.size
}

expect take_census([0, 1, 1, 3, 1])
  == Census { row_count: 5, group_count: 3, largest_group: 1, largest: 3 }

expect take_census([0, 0, 0, 0, 4]).has_giant() and not take_census([0, 0, 0, 3]).has_giant()

test "only a link that holds the giant together is a way out" {
  sites = Link { cause: :column(0), codes: [1, 1, 1, 2, 2, 2] }
  devices = Link { cause: :column(1), codes: [1, 2, 3, 3, 4, 5] }
  twins = Link { cause: :twins, codes: [1, 1, 2, 3, 4, 5] }
  found = ways_out(Facts(List.filled(6, none), [devices, sites, twins], none))
  expect found.map(it => (it.cause, it.census.largest)) == [(:column(0), 2), (:column(1), 3)]
}
