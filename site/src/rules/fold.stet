// Gives each training row its role in one fold. As with a Split, any groups and any period may be
// proposed, since none can make a Fold that leaks.
import ./facts { Time, no_cutoff }
import ./split { Split, is_chain, chain_stays_in_group }

pub type Role = fit | validate | unused

// The times that a forecast's fold validates. It stops just before `end`, if it has one.
pub data Period { start: Time = no_cutoff, end: Time? = none }

pub fn Period.has(self, time: Time) -> Bool {
  @start <= time and (@end is none or (@end is some(end) and time < end))
}

// `split` is the one that it was made from. Only the proofs keep it.
pub type Fold { pub readonly split: ProofOnly<Split>, pub readonly roles: List<Role?> }
  // Every training row has a role, and no other row has.
  claim @roles.size == @split.fates.size
  claim every row, role in @roles { (role is not none) == (@split.fates[row] is :train) }
  // Neither side is empty.
  claim @roles.has(some(:fit)) and @roles.has(some(:validate))
  // No group has rows on both sides.
  claim every a, role in @roles {
    every b, other in @roles {
      if role is some(:fit) and other is some(:validate) {
        @split.facts.groups[a] != @split.facts.groups[b]
      }
    }
  }
  // In a forecast, every fitted row precedes every validated row, by at least the gap.
  claim if @split.facts.forecast is some(forecast) {
    every a, role in @roles {
      every b, other in @roles {
        if role is some(:fit) and other is some(:validate) {
          forecast.times[a] is some(fitted)
            and forecast.times[b] is some(validated)
            and fitted < validated
            and validated - fitted >= forecast.gap
        }
      }
    }
  }

// Returns none if a side would be empty. The period only counts in a forecast.
pub fn Fold.of(split: Split, validated_groups: Set<Size>, period: Period = Period {}) -> Fold? {
  claim if result is some(fold) { identical(fold.split, split) }
  claim if result is some(fold) and split.facts.forecast is none {
    every row, role in fold.roles {
      if role is some(side) {
        side == if validated_groups.has(split.facts.groups[row]) { Role.validate } else { Role.fit }
      }
    }
  }

  roles = List.filled_by(split.fates.size, row => {
    side: Role = if validated_groups.has(split.facts.groups[row]) { :validate } else { :fit }
    role_of(Size(row), side, split, period)
  })

  if not (roles.has(some(:fit)) and roles.has(some(:validate))) { return none }
  Fold { split: proof_only(split), roles }
}

// `side` is the one that the row's group goes to.
fn role_of(row: Size, side: Role, split: Split, period: Period) -> Role? {
  if split.fates[row] is not :train { return none }
  if split.facts.forecast is none or role_by_time(row, split, period) == side {
    side
  } else {
    :unused
  }
}

// The role that a forecast's training row would have if it were linked to no other.
pub fn role_by_time(row: Size, split: Split, period: Period) -> Role {
  forecast = split.facts.forecast else panic("only a forecast has periods")
  time = forecast.times[row] else panic("a training row has a time")
  if period.has(time) { return :validate }
  if forecast.is_gap_before(time, period.start) { :fit } else { :unused }
}

// No chain of links leads from a fitted row to a validated one, even by way of rows that take no
// part.
pub proof fn no_chain_crosses(fold: Fold, rows: [Size]) {
  require is_chain(rows, fold.split.facts)
  claim every a in rows {
    every b in rows {
      not (fold.roles[a] is some(:fit) and fold.roles[b] is some(:validate))
    }
  }

  chain_stays_in_group(rows, fold.split.facts)
}
