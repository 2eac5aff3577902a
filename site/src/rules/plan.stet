// Turns the facts into puzzles for the search, and proposes the best answer to them.
import random { Rng }
import ./balance { Share, Sides }
import ./facts { Facts, Forecast, Time, no_cutoff }
import ./search { Piece, Puzzle, Weights, forecast_weights, solve, usual_weights }
import ./split { Proposal }
import ./strata { Strata }

// With few groups the search begins again more often, until it has placed about this many in all.
const pieces_in_all_starts = 4000
const most_starts = 24

// A forecast searches afresh at each cutoff, so it can afford few starts.
const starts_per_cutoff = 2

// Each cutoff takes a pass over the rows, so a long forecast tries fewer, to read about this many.
const rows_in_all_passes = 200_000
const fewest_cutoffs = 15
const most_cutoffs = 60

// How many more are tried on each side of the best cutoff, evenly spaced between it and the next.
const near_cutoffs = 4

// `draw` seeds the choice among equally good splits, so the same goal always gives the same one.
pub data Goal { strata: Strata, share: Share, draw: Int }

data Scored { proposal: Proposal, cost: F64 }

pub fn propose(facts: Facts, goal: Goal) -> Proposal {
  var rng = random.new(goal.draw)
  if facts.forecast is some(forecast) { return propose_forecast(facts, forecast, goal, edit rng) }
  held = facts.held_groups(no_cutoff)
  var puzzle = puzzle_for(facts, goal, usual_weights, row => Sides {
    train: if held.has(facts.groups[row]) { 0 } else { 1 },
    test: 1,
  })

  settled = settle(edit puzzle)
  starts = (pieces_in_all_starts / max(1, puzzle.pieces.size)).clamp(1, most_starts)
  Proposal { test_groups: Set.of(settled + solve(puzzle, starts, edit rng).test_groups) }
}

// Tries cutoffs all through the rows, fewer for a large table, and then looks closely near the
// best.
fn propose_forecast(facts: Facts, forecast: Forecast, goal: Goal, edit rng: Rng) -> Proposal {
  rows = dated_rows(facts)
  if rows.is_empty() { return Proposal { test_groups: Set() } }
  steps = (rows_in_all_passes / rows.size).clamp(fewest_cutoffs, most_cutoffs)
  coarse = List.filled_by(steps, at => rows[rows.size * at / steps].time) + last_resorts(rows)
  rough = best_of(fit_to_named(coarse, rows, forecast), facts, forecast, goal, edit rng)
  near = rows.partition_point(row => row.time < rough.proposal.cutoff)
  fine = List.filled_by(2 * near_cutoffs + 1, at => {
    offset = rows.size * (at - near_cutoffs) / ((near_cutoffs + 1) * steps)
    rows[(near + offset).clamp(0, rows.size - 1)].time
  })

  refined = best_of(fit_to_named(fine, rows, forecast), facts, forecast, goal, edit rng)
  if refined.cost < rough.cost { refined.proposal } else { rough.proposal }
}

pub data DatedRow { time: Time, group: Size, is_named: Bool }

// The usable rows of a forecast, from the earliest.
pub fn dated_rows(facts: Facts) -> List<DatedRow> {
  var rows = List<DatedRow>()
  for row, group in facts.groups {
    if facts.is_usable(row) and facts.time_of(row) is some(time) {
      rows.push(DatedRow { time, group, is_named: facts.is_named(row) })
    }
  }

  rows.sorted_by(row => row.time)
}

// If any cutoff leaves rows on both sides, one of these does. They're the latest time of all, and
// the latest outside the group that starts first.
fn last_resorts(rows: [DatedRow]) -> List<Time> {
  [rows.last(), rows.last_where(row => row.group != rows[0].group)].filter_map(row => row?.time)
}

// Moves each cutoff back until the test has a named row, and then to take in any more of them that
// cost training nothing. So the latest time of all becomes the latest that a named row has, which
// leaves rows to train on if any cutoff does.
fn fit_to_named(cutoffs: [Time], rows: [DatedRow], forecast: Forecast) -> List<Time> {
  named = rows.filter(row => row.is_named)
  latest = named.last() else return cutoffs
  var held_until = Map<Size, Time>()
  for row in named { held_until[row.group] = row.time }

  // For each other row, the earliest cutoff that would let it be trained on.
  needs = rows.filter(row => not row.is_named).map(row => {
    max(row.time + forecast.least_lead(), (held_until.get(row.group) else row.time) + 1)
  })

  cutoffs.map(wanted => {
    cutoff = min(wanted, latest.time)
    needed = needs.filter(need => need <= cutoff).max() else cutoff
    min(cutoff, named[named.partition_point(row => row.time < needed)].time)
  })
}

fn best_of(cutoffs: [Time], facts: Facts, forecast: Forecast, goal: Goal, edit rng: Rng) -> Scored {
  var tried = List<Scored>()
  for cutoff in Set.of(cutoffs) { tried.push(cut_at(cutoff, facts, forecast, goal, edit rng)) }
  tried.sort_with((a, b) => a.cost < b.cost)
  tried.remove(0)
}

fn cut_at(cutoff: Time, facts: Facts, forecast: Forecast, goal: Goal, edit rng: Rng) -> Scored {
  held = facts.held_groups(cutoff)
  var puzzle = puzzle_for(facts, goal, forecast_weights, row => {
    sides = sides_by_time(row, cutoff, facts, forecast)
    if held.has(facts.groups[row]) { Sides { test: sides.test } } else { sides }
  })

  var test_groups = settle(edit puzzle)
  solution = solve(puzzle, starts_per_cutoff, edit rng)
  test_groups.extend(solution.test_groups)
  proposal = Proposal { test_groups: Set.of(test_groups), cutoff }.tightened(facts)
  if proposal.cutoff == cutoff { return Scored { proposal, cost: solution.cost } }

  // The test starts later than was tried, so training has more rows than the search counted.
  Scored { proposal, cost: puzzle.cost(sides_under(proposal, facts, forecast, goal)) }
}

// How many rows of each outcome a tightened proposal puts on each side.
fn sides_under(proposal: Proposal, facts: Facts, forecast: Forecast, goal: Goal) -> List<Sides> {
  var outcomes = List.filled(goal.strata.labels.size, Sides {})
  for row, group in facts.groups {
    outcome = goal.strata.of_row[row] else continue
    sides = sides_by_time(row, proposal.cutoff, facts, forecast)
    if proposal.test_groups.has(group) {
      outcomes[outcome].test += sides.test
    } else {
      outcomes[outcome].train += sides.train
    }
  }

  outcomes
}

// The side that a usable row would count on, if its group went there.
fn sides_by_time(row: Size, cutoff: Time, facts: Facts, forecast: Forecast) -> Sides {
  time = forecast.times[row] else panic("a usable row has a time")
  Sides {
    train: if not facts.is_named(row) and forecast.is_gap_before(time, cutoff) { 1 } else { 0 },
    test: if time >= cutoff { 1 } else { 0 },
  }
}

// `sides_of` says which sides a usable row could count on.
fn puzzle_for(facts: Facts, goal: Goal, weights: Weights, sides_of: fn(Size) -> Sides) -> Puzzle {
  no_rows = List.filled(goal.strata.labels.size, Sides {})
  var pieces = List<Piece>(), piece_of = List<Size?>.filled(facts.row_count(), none)
  for row, group in facts.groups {
    outcome = goal.strata.of_row[row] else continue
    at = piece_of[group] else pieces.size
    if at == pieces.size {
      piece_of[group] = at
      pieces.push(Piece { group, rows: no_rows })
    }

    pieces[at].rows[outcome].add(sides_of(row))
  }

  usable_rows = goal.strata.usable_count()
  Puzzle { pieces, settled: no_rows, share: goal.share, usable_rows, weights }
}

// A group that lies in just one period, or that her choice holds, has only one side worth going to.
// This takes those out of the puzzle, and returns the ones that go to the test.
fn settle(edit puzzle: Puzzle) -> List<Size> {
  var test_groups = List<Size>()
  for piece in take replace(edit puzzle.pieces, []) {
    could_test = piece.rows.any(sides => sides.test > 0)
    if could_test and piece.rows.any(sides => sides.train > 0) {
      puzzle.pieces.push(piece)
    } else {
      for outcome, sides in piece.rows { puzzle.settled[outcome].add(sides) }
      if could_test { test_groups.push(piece.group) }
    }
  }

  test_groups
}
