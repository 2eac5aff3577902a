type Few = Int where 0 <= it <= 7

// Each group is given as its well and ill rows. Returns those that each fold validates.
fn dealt(groups: [(Int, Int)], count: FoldCount, seed: Int = 1) -> List<(Int, Int)> {
  var rng = random.new(seed)
  loads(groups, deal(groups.map(((well, ill)) => [well, ill].list()), count, edit rng), count)
}

fn loads(groups: [(Int, Int)], fold_of: [Size], count: Int) -> List<(Int, Int)> {
  var folds = List.filled(count, (0, 0))
  for at, (well, ill) in groups {
    folds[fold_of[at]].0 += well
    folds[fold_of[at]].1 += ill
  }

  folds
}

fn sizes(folds: [(Int, Int)]) -> List<Int> { folds.map(((well, ill)) => well + ill).sorted() }

// The test's rule for a share of one in `count`. It shares no arithmetic with the code.
fn is_fair(count: Int, validated: Int, total: Int, points: Int) -> Bool {
  0 < validated < total
    and (validated + 1) * 100 * count > total * (100 - points * count)
    and (validated - 1) * 100 * count < total * (100 + points * count)
    and validated >= total / count / 2
}

fn are_balanced(folds: [(Int, Int)]) -> Bool {
  (all_well, all_ill) = (folds.sum(fold => fold.0), folds.sum(fold => fold.1))
  folds.all(((well, ill)) => {
    is_fair(folds.size, well + ill, all_well + all_ill, 5)
      and (all_well == 0 or is_fair(folds.size, well, all_well, 10))
      and (all_ill == 0 or is_fair(folds.size, ill, all_ill, 10))
  })
}

fn scatter(counts: [Int]) -> F64 {
  if counts.sum() == 0 { return 0.0 }
  distances = counts.map(count => F64(count) / F64(counts.sum()) - 1.0 / F64(counts.size))
  distances.sum(distance => distance * distance)
}

fn unevenness_of(folds: [(Int, Int)]) -> F64 {
  outcomes = [folds.map(fold => fold.0), folds.map(fold => fold.1)].filter(rows => rows.sum() > 0)
  3.0 * scatter(sizes(folds)) + outcomes.sum(rows => scatter(rows)) / F64(outcomes.size)
}

// Every way to deal the groups that leaves no fold empty, with the first group in the first fold.
fn every_deal(groups: [(Int, Int)], count: Int) -> List<List<(Int, Int)>> {
  List
    .filled_by(count.pow(groups.size - 1), choice => {
      fold_of = List.filled_by(groups.size, at => Size(choice * count / count.pow(at) % count))
      loads(groups, fold_of, count)
    })
    .filter(folds => sizes(folds)[0] > 0)
}

fn expect_the_best(groups: [(Int, Int)], count: FoldCount) {
  all = every_deal(groups, count)
  balanced = all.filter(folds => are_balanced(folds))
  found = dealt(groups, count)
  expect sizes(found)[0] > 0 and are_balanced(found) == not balanced.is_empty()
  rivals = if balanced.is_empty() { all } else { balanced }
  unevenness = unevenness_of(found)
  expect rivals.all(folds => unevenness <= unevenness_of(folds) + 1e-12)
}

test "with few groups, the folds are balanced whenever they can be, and then as even as can be" (
  groups: [(Few, Few); 6],
) {
  counts = groups.map(((well, ill)) => (well * well, if well == 0 { ill + 1 } else { Int(ill) }))
  expect_the_best(counts, each(2, 3, 4))
}

test "that goes for ten groups too" {
  set_time_limit(120s)
  var rng = random.new(each(0..8))
  expect_the_best(List.filled_by(10, _ => (rng.between(1, 40), rng.below(9))), each(2, 3))
}

test "balance comes before evenness" {
  // (55, 14) and (45, 8) would be more even, but 69 rows of 122 are one too many.
  expect dealt([(40, 2), (25, 2), (20, 6), (15, 12)], 2).sorted() == [(40, 14), (60, 8)]
}

test "no fold is made lopsided to balance the others" {
  expect sizes(dealt(List.filled(13, (50, 50)), 10)) == List.filled(7, 100) + List.filled(3, 200)
}

test "an outcome that training lacks has no say" {
  expect sizes(dealt([(30, 0), (30, 0), (20, 0), (20, 0), (20, 0)], 2)) == [60, 60]
}

test "with more groups than are tried in full, the search still finds balance where there is one" {
  set_time_limit(120s)
  var rng = random.new(each(0..12))
  groups =
    List.filled_by(11, _ => (1 << rng.below(7), if rng.chance(0.5) { rng.below(12) } else { 0 }))
  count: FoldCount = each(2, 3)
  expect are_balanced(dealt(groups, count))
    == every_deal(groups, count).any(folds => are_balanced(folds))
}

test "a giant group has a fold to itself, and no fold goes without" {
  (small, count) = (each(9, 18, 900), each(2, 4, 10))
  found = sizes(dealt([(5000, 5000)] + List.filled(small, (1, 1)), count))
  expect found == List.filled(count - 1, 2 * small / (count - 1)) + [10_000]
}

test "single rows are dealt to within a row, in all and for each outcome" {
  (well, ill) = each((9, 2), (37, 26), (1503, 14), (2001, 1998))
  found = dealt(List.filled(well, (1, 0)) + List.filled(ill, (0, 1)), each(3, 7, 10))
  for counts in [sizes(found), found.map(fold => fold.0), found.map(fold => fold.1)] {
    expect counts.all(a => counts.all(b => a - b <= 1))
  }
}

test "the same seed deals the same folds, and another deals others" {
  groups = List.filled(each(9, 60), [2, 1].list())
  deals = [1, 1, 2].map(seed => {
    var rng = random.new(seed)
    deal(groups, 3, edit rng)
  })

  expect deals[0] == deals[1] and deals[0] != deals[2]
}
