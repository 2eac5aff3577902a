// Each group is given as its rows of two outcomes.
fn tested(groups: [(Int, Int)], seed: Int = 1) -> List<Size> {
  pieces = List.filled_by(groups.size, at => {
    (first, second) = groups[at]
    rows = [Sides { train: first, test: first }, Sides { train: second, test: second }]
    Piece { group: Size(at), rows: rows.list() }
  })

  usable_rows = groups.sum(((first, second)) => first + second)
  settled = List.filled(2, Sides {})
  var rng = random.new(seed)
  solve(
    Puzzle { pieces, settled, share: 20, usable_rows, weights: usual_weights },
    8,
    edit rng,
  ).test_groups
}

test "of two groups of the right size, the one with the right mix is tested" {
  expect tested([(20, 0), (10, 10), (20, 40)], seed: each(1..5)) == [1]
}

test "a giant group is trained on, and what's left is tested" {
  expect tested([(1, 1), (48, 48), (1, 1)]) == [0, 2]
}

test "single rows are split exactly, within each outcome" {
  found = tested(List.filled_by(200, at => if at < 150 { (1, 0) } else { (0, 1) }))
  expect found.count(at => at < 150) == 30 and found.count(at => at >= 150) == 10
}

test "the same seed draws the same groups, and another draws others" {
  groups = List.filled(each(10, 60), (2, 1))
  expect tested(groups, seed: 1) == tested(groups, seed: 1)
  expect tested(groups, seed: 1) != tested(groups, seed: 2)
}
