// Some rows of which the test needs its share, and the groups that they come in.
import ./balance { Share, Window, can_fill, is_near_share, some_add_up, window }

// A group, and how many of the rows it has.
pub data Holder { group: Size, rows: Size }

spec fn has_group(holders: [Holder], group: Size) -> Bool {
  any holder in holders { holder.group == group }
}

// `members` has the group of each row. Only the proofs keep it.
pub type Quota {
  pub readonly members: ProofOnly<List<Size>>,
  // From the largest.
  pub readonly holders: List<Holder>,
  pub readonly window: Window,
}
  claim @holders.all_distinct(holder => holder.group)
  claim every holder in @holders { holder.rows == @members.count(it => it == holder.group) }
  claim every holder in @holders { @members.has(holder.group) }
  claim every group in @members { has_group(@holders, group) }

// `held` more rows are in the test already, so the window is for what the members have to add.
pub fn Quota.new(members: [Size], share: Share, tolerance: Int, held: Size = 0) -> Quota {
  claim result.members == members
  claim every tested: Int {
    result.window.has(tested) == is_near_share(held + tested, held + members.size, share, tolerance)
  }

  var sizes = Map<Size, Size>()
  for row, group in members {
    invariant every known: Size {
      (sizes.get(known) else 0) == members[..row].count(it => it == known)
    }

    invariant every known: Size { sizes.has(known) == members[..row].has(known) }

    sizes.get_or_insert(group, 0) += 1
  }

  whole = window(Int(held) + members.size, share, tolerance)
  Quota {
    members: proof_only(members.list()),
    holders: sizes.map((group, rows) => Holder { group, rows }).sorted_by(it => -Int(it.rows)),
    window: Window { low: whole.low - held, high: whole.high - held },
  }
}

// Whether testing on these groups gives the test its share of the rows.
pub spec fn Quota.is_met_by(self, tested: [Size]) -> Bool {
  @window.low <= @members.count(group => tested.has(group)) <= @window.high
}

spec fn rows_in(holders: [Holder], tested: [Size]) -> Int {
  holders.sum(holder => if tested.has(holder.group) { holder.rows } else { 0 })
}

// Counting the tested rows group by group comes to the same as counting them one by one.
proof fn counts_agree(holders: [Holder], members: [Size], tested: [Size]) {
  require holders.all_distinct(holder => holder.group)
  require every holder in holders { holder.rows == members.count(it => it == holder.group) }
  claim rows_in(holders, tested)
    == members.count(group => tested.has(group) and has_group(holders, group))

  if holders.size > 0 { counts_agree(holders[1..], members, tested) }
}

// A choice of groups is one of the ways to add up their sizes.
proof fn whole_groups_add_up(holders: [Holder], tested: [Size], low: Int, high: Int) {
  require low <= rows_in(holders, tested) <= high
  claim some_add_up(holders.map(holder => holder.rows), low, high)

  if holders.size > 0 {
    taken = if tested.has(holders[0].group) { holders[0].rows } else { 0 }
    whole_groups_add_up(holders[1..], tested, low - taken, high - taken)
  }
}

pub fn Quota.can_be_met(self) -> Bool {
  claim every tested: List<Size> {
    if @is_met_by(tested) { result }
  }

  prove every tested: List<Size> {
    if @is_met_by(tested) {
      some_add_up(@holders.map(holder => holder.rows), @window.low, @window.high)
    }
  } by {
    counts_agree(@holders, @members, tested)
    whole_groups_add_up(@holders, tested, @window.low, @window.high)
  }

  can_fill(@holders.map(holder => holder.rows), @window.low, @window.high)
}

fn Quota.accepts(self, tested: [Size]) -> Bool {
  claim result == @is_met_by(tested)

  proof counts_agree(@holders, @members, tested)
  @window.has(@holders.sum(holder => if tested.has(holder.group) { Int(holder.rows) } else { 0 }))
}

// Every set of these groups.
fn choices(groups: [Size]) -> List<List<Size>> {
  claim every tested: List<Size> {
    any choice in result {
      every group: Size {
        choice.has(group) == (groups.has(group) and tested.has(group))
      }
    }
  }

  first = groups.first() else return [[]]
  without = choices(groups[1..])
  without + without.map(choice => choice + [first])
}

// Whether one choice of groups meets all of the quotas. Each group doubles the work.
pub fn can_meet_all(quotas: [Quota], groups: [Size]) -> Bool {
  proved require every quota in quotas {
    every group in quota.members { groups.has(group) }
  }

  claim every tested: List<Size> {
    if every quota in quotas { quota.is_met_by(tested) } { result }
  }

  choices(groups).any(choice => quotas.all(quota => quota.accepts(choice)))
}
