// Looks for the groups to test on. Nothing here is trusted: the most that a mistake can do is make
// a split less balanced than it could have been.
import random { Rng }
import ./balance { Share, Sides, add_up, is_balanced, size_tolerance, size_weight }

// With no more groups than this to choose among, every choice is tried.
pub const most_tried_in_full = 12

const swaps_per_start = 1500
const most_moved_in_swap = 3

// This is more than any choice with rows on both sides can cost.
const empty_side_cost = 1000.0

// What the square of a distance from her share costs, on top of the distance itself.
const far_miss_weight = 4.0

// The noise that's added to a cost. It's enough either to let a draw pick among balanced choices
// that are nearly as good, or just to break a tie.
const balanced_leeway = 0.04
const tie_leeway = 0.000_001

// A forecast for groups that last the whole record has to lose about half of its rows. Well beyond
// that, lost rows soon cost more than the smallest of tests does.
const ruinous_loss = 2.0 / 3.0
const ruin_weight = 20.0

// A group that could go on either side. For each outcome, it has the rows that it would bring to
// training and those that it would bring to the test. The two differ only in a forecast.
pub data Piece { group: Size, rows: List<Sides> }

pub data Puzzle {
  pieces: List<Piece>,
  // For each outcome, the rows whose side is already decided.
  settled: List<Sides>,
  share: Share,
  usable_rows: Int,
  weights: Weights,
}

// What a choice's faults cost, where dropping every row costs 1. `imbalance` is paid once for being
// unbalanced, and again for being the wrong size.
pub data Weights { imbalance: F64, outcome_miss: F64 }

// Balance comes before all else when no rows are lost in seeking it.
pub const usual_weights = Weights { imbalance: 100.0, outcome_miss: 1.0 }

// In a forecast, balance is only worth a sixth of the rows. Outcomes often change over time, so
// they mustn't drag the cutoff far from the share that she wants.
pub const forecast_weights = Weights { imbalance: 1.0 / 6.0, outcome_miss: 0.1 }

pub data Solution { test_groups: List<Size>, cost: F64 }

// A choice of sides, with its running totals.
data Trial { is_tested: List<Bool>, outcomes: List<Sides> }

// `starts` is how many times to begin again from a random choice.
pub fn solve(puzzle: Puzzle, starts: Int, edit rng: Rng) -> Solution {
  if puzzle.pieces.size <= most_tried_in_full { return try_every_choice(puzzle, edit rng) }
  var best = climb(puzzle, edit rng)
  for _ in 1..starts {
    found = climb(puzzle, edit rng)
    if found.cost < best.cost { best = found }
  }

  best
}

fn try_every_choice(puzzle: Puzzle, edit rng: Rng) -> Solution {
  var trial = puzzle.all_in_training()
  var best = puzzle.solution(trial, puzzle.cost(trial.outcomes))

  // Flipping the piece at each number's lowest set bit visits every choice once.
  for step in 1..1 << puzzle.pieces.size {
    puzzle.flip(edit trial, Size(step.trailing_zeros()))
    cost = puzzle.cost(trial.outcomes) + puzzle.leeway(trial) * rng.float()
    if cost < best.cost { best = puzzle.solution(trial, cost) }
  }

  best
}

// How much noise to add to a cost, so that another draw can pick another balanced choice. Where
// rows are at stake, it only breaks ties.
fn Puzzle.leeway(self, trial: Trial) -> F64 {
  keeps_every_row = add_up(trial.outcomes).total() == @usable_rows
  if keeps_every_row and is_balanced(trial.outcomes, @share) { balanced_leeway } else { tie_leeway }
}

// Starts at random, so that the test groups are a fair sample, and keeps each change that helps.
fn climb(puzzle: Puzzle, edit rng: Rng) -> Solution {
  var trial = puzzle.all_in_training()
  var order = List.filled_by(puzzle.pieces.size, at => Size(at))
  rng.shuffle(edit order)
  for piece in order {
    if rng.below(100) < puzzle.share { puzzle.flip(edit trial, piece) }
  }

  var cost = puzzle.cost(trial.outcomes)
  for piece in order { puzzle.keep_if_better(edit trial, edit cost, [piece]) }
  for _ in 0..swaps_per_start {
    moved = List.filled_by(rng.below(most_moved_in_swap) + 1, _ => order[rng.below(order.size)])
    puzzle.keep_if_better(edit trial, edit cost, moved)
  }

  puzzle.solution(trial, cost)
}

fn Puzzle.keep_if_better(self, edit trial: Trial, edit cost: F64, moved: [Size]) {
  for piece in moved { @flip(edit trial, piece) }
  new_cost = @cost(trial.outcomes)
  if new_cost < cost {
    cost = new_cost
  } else {
    for piece in moved { @flip(edit trial, piece) }
  }
}

fn Puzzle.all_in_training(self) -> Trial {
  var outcomes = copy @settled
  for piece in @pieces {
    for outcome, rows in piece.rows { outcomes[outcome].train += rows.train }
  }

  Trial { is_tested: List.filled(@pieces.size, false), outcomes }
}

fn Puzzle.flip(self, edit trial: Trial, piece: Size) {
  trial.is_tested[piece] = not trial.is_tested[piece]
  toward_test = if trial.is_tested[piece] { 1 } else { -1 }
  for outcome, rows in @pieces[piece].rows {
    trial.outcomes[outcome].test += toward_test * rows.test
    trial.outcomes[outcome].train -= toward_test * rows.train
  }
}

// What it costs to have these rows of each outcome on each side. An empty side is worst of all.
// After that come imbalance, distance from the share, and lost rows.
pub fn Puzzle.cost(self, outcomes: [Sides]) -> F64 {
  all = add_up(outcomes)
  if all.train == 0 or all.test == 0 { return empty_side_cost }
  imbalance = if is_balanced(outcomes, @share) { 0.0 } else { @weights.imbalance }
  wrong_size = if all.is_within(@share, size_tolerance) { 0.0 } else { @weights.imbalance }
  outcome_miss = outcomes.sum(sides => @miss(sides)) / F64(outcomes.size)
  lost = F64(@usable_rows - all.total()) / F64(@usable_rows)
  ruin = ruin_weight * max(0.0, lost - ruinous_loss)
  imbalance
    + wrong_size
    + size_weight * @miss(all)
    + @weights.outcome_miss * outcome_miss
    + lost
    + ruin
}

// How far these rows' test share is from the one that she wants. It grows faster as it gets
// larger, so that one outcome isn't sacrificed for the others.
fn Puzzle.miss(self, sides: Sides) -> F64 {
  if sides.total() == 0 { return 1.0 }
  distance = (F64(sides.test) / F64(sides.total()) - F64(@share) / 100.0).abs()
  distance + far_miss_weight * distance * distance
}

fn Puzzle.solution(self, trial: Trial, cost: F64) -> Solution {
  var test_groups = List<Size>()
  for at, piece in @pieces {
    if trial.is_tested[at] { test_groups.push(piece.group) }
  }

  Solution { test_groups, cost }
}
