// Deals the training groups out among the folds, for new cases. Nothing here is trusted: the most
// that a mistake can do is make the folds less even than they could have been.
import random { Rng }
import ./balance { FoldCount, Window, fold_window, outcome_tolerance, size_tolerance, size_weight }

// With no more groups than this, every deal is tried.
const most_dealt_in_full = 10

const trades_per_start = 6000

// With few groups the search begins again more often, until it has dealt about this many in all.
const groups_in_all_restarts = 500
const most_restarts = 8

// Rows of which each fold should validate its share: all of them, or those with one outcome.
data Measure { fair: F64, weight: F64, window: Window }

// How many rows a group, or a fold, has of each measure.
type Load = List<Int>

data Deck { groups: List<Load>, measures: List<Measure>, count: FoldCount }

// The groups that one fold validates, and their rows.
data Hand { groups: List<Size> = [], load: Load }

data Deal { hands: List<Hand>, is_balanced: Bool, unevenness: F64 }

// Each group is given as its rows of each outcome. Returns the fold that validates each, from 0,
// and leaves no fold without one.
pub fn deal(groups: [List<Int>], count: FoldCount, edit rng: Rng) -> List<Size> {
  require groups.size >= count
  claim result.size == groups.size

  deck = Deck.of(groups, count)
  var order = List.filled_by(groups.size, at => Size(at))
  rng.shuffle(edit order)
  var best = deck.judge(deck.deal_in_order(order.sorted_by(group => -deck.groups[group].sum())))
  if groups.size <= most_dealt_in_full {
    var hands = deck.empty_hands()
    deck.try_every_deal(order, edit hands, edit best)
  } else {
    deck.climb(best.hands, edit best, edit rng)
    for _ in 0..min(most_restarts, groups_in_all_restarts / groups.size) {
      rng.shuffle(edit order)
      deck.climb(deck.deal_in_order(order), edit best, edit rng)
    }
  }

  var fold_of = List<Size>.filled(groups.size, 0)
  for fold, hand in best.hands {
    for group in hand.groups { fold_of[group] = fold }
  }

  fold_of
}

// An outcome that no group has isn't measured.
fn Deck.of(groups: [List<Int>], count: FoldCount) -> Deck {
  totals = List.filled_by(groups[0].size, outcome => groups.sum(rows => rows[outcome]))
  outcomes = List.filled_by(totals.size, at => at).filter(outcome => totals[outcome] > 0)
  measures = [Measure.of(totals.sum(), count, size_tolerance, size_weight)]
    + outcomes.map(at => Measure.of(totals[at], count, outcome_tolerance, 1.0 / F64(outcomes.size)))
  Deck { groups: groups.map(rows => [rows.sum()] + outcomes.map(at => rows[at])), measures, count }
}

fn Measure.of(total: Int, count: FoldCount, tolerance: Int, weight: F64) -> Measure {
  Measure {
    fair: F64(total) / F64(count),
    weight: weight / (F64(total) * F64(total)),
    window: fold_window(total, count, tolerance),
  }
}

fn Deck.empty_hands(self) -> List<Hand> {
  List.filled(@count, Hand { load: List.filled(@measures.size, 0) })
}

fn Deck.give(self, edit hand: Hand, group: Size) {
  hand.groups.push(group)
  for at, rows in @groups[group] { hand.load[at] += rows }
}

// Takes out the group at this place in the hand.
fn Deck.take_back(self, edit hand: Hand, place: Size) -> Size {
  group = hand.groups.swap_remove(place)
  for at, rows in @groups[group] { hand.load[at] -= rows }
  group
}

// The squared distance of a fold's shares from one in N.
fn Deck.unevenness(self, hand: Hand) -> F64 {
  var sum = 0.0
  for at, measure in @measures {
    distance = F64(hand.load[at]) - measure.fair
    sum += measure.weight * distance * distance
  }

  sum
}

// By how many rows a fold misses being balanced.
fn Deck.miss(self, hand: Hand) -> Int {
  var sum = 0
  for at, measure in @measures {
    sum += max(0, max(measure.window.low - hand.load[at], hand.load[at] - measure.window.high))
  }

  sum
}

fn Deck.judge(self, hands: [Hand]) -> Deal {
  Deal {
    hands: hands.list(),
    is_balanced: hands.all(hand => @miss(hand) == 0),
    unevenness: hands.sum(hand => @unevenness(hand)),
  }
}

// Only the balance of all the folds counts, or one might be made lopsided to balance the others.
fn Deck.keep_if_better(self, hands: [Hand], edit best: Deal) {
  found = @judge(hands)
  is_better = if found.is_balanced == best.is_balanced {
    found.unevenness < best.unevenness
  } else {
    found.is_balanced
  }

  if is_better { best = found }
}

// The folds are all alike, so a group only tries the first of those that are still empty.
fn Deck.try_every_deal(self, left: [Size], edit hands: [Hand], edit best: Deal) {
  empty_count = hands.count(hand => hand.groups.is_empty())
  if empty_count > left.size { return }
  group = left.first() else return @keep_if_better(hands, edit best)
  for fold in 0..min(hands.size, hands.size - empty_count + 1) {
    @give(edit hands[fold], group)
    @try_every_deal(left[1..], edit hands, edit best)
    _ = @take_back(edit hands[fold], hands[fold].groups.size - 1)
  }
}

// Gives each group to the fold that has the least of what it brings, which is an empty one if any
// is.
fn Deck.deal_in_order(self, order: [Size]) -> List<Hand> {
  var hands = @empty_hands()
  for group in order {
    var neediest = 0, least = @overlap(hands[0], group)
    for fold in 1..hands.size {
      overlap = @overlap(hands[fold], group)
      if overlap < least { (neediest, least) = (fold, overlap) }
    }

    @give(edit hands[neediest], group)
  }

  hands
}

fn Deck.overlap(self, hand: Hand, group: Size) -> F64 {
  var sum = 0.0
  for at, rows in @groups[group] { sum += @measures[at].weight * F64(hand.load[at]) * F64(rows) }

  sum
}

// Evens the folds out, and then gives up some of that for balance if they lack it.
fn Deck.climb(self, take hands: List<Hand>, edit best: Deal, edit rng: Rng) {
  for cost_of_miss in [0.0, 1.0] {
    for _ in 0..trades_per_start { @try_trade(edit hands, cost_of_miss, edit rng) }
    @keep_if_better(hands, edit best)
    if hands.all(hand => @miss(hand) == 0) { return }
  }
}

// One fold gives another a group or two, for up to two in return, and they keep the trade unless it
// does harm.
fn Deck.try_trade(self, edit hands: [Hand], cost_of_miss: F64, edit rng: Rng) {
  a = rng.below(hands.size)
  b = (a + rng.between(1, hands.size - 1)) % hands.size
  given = min(rng.between(1, 2), hands[a].groups.size)
  returned = min(rng.between(0, 2), hands[b].groups.size)
  if returned == 0 and given == hands[a].groups.size { return }

  before = @cost(hands[a], cost_of_miss) + @cost(hands[b], cost_of_miss)
  @pick(edit hands[a], given, edit rng)
  @pick(edit hands[b], returned, edit rng)
  @trade(edit hands, a, given, b, returned)
  if @cost(hands[a], cost_of_miss) + @cost(hands[b], cost_of_miss) > before {
    @trade(edit hands, a, returned, b, given)
  }
}

fn Deck.cost(self, hand: Hand, cost_of_miss: F64) -> F64 {
  @unevenness(hand) + cost_of_miss * F64(@miss(hand))
}

// Moves some groups, chosen at random, to the end of a hand.
fn Deck.pick(self, edit hand: Hand, how_many: Int, edit rng: Rng) {
  for end in reverse hand.groups.size - how_many..hand.groups.size {
    hand.groups.swap(rng.below(end + 1), end)
  }
}

// Trades the last groups of two hands.
fn Deck.trade(self, edit hands: [Hand], a: Int, from_a: Int, b: Int, from_b: Int) {
  var to_a = List<Size>(), to_b = List<Size>()
  for _ in 0..from_a {
    to_b.push(@take_back(edit hands[a], hands[a].groups.size - 1))
  }

  for _ in 0..from_b {
    to_a.push(@take_back(edit hands[b], hands[b].groups.size - 1))
  }

  for group in to_a { @give(edit hands[a], group) }
  for group in to_b { @give(edit hands[b], group) }
}
