import ./facts { Gap }
import ./fold { letters, trained_on }
import ./strata { stratify }

type Few = Int where 0 <= it <= 7
type Day = Int where 0 <= it <= 15

// Each row is given as a site and a time.
fn folded(rows: [(Int, Int)], count: FoldCount, gap: Gap? = none, draw: Int = 1) -> Folding {
  split = trained_on(rows, gap: gap)
  goal = Goal { strata: stratify(none, split.facts.usability()), share: 20, draw }
  make_folds(split, goal, count)
}

fn roles(folding: Folding) -> List<Text> { folding.folds().map(letters) }

fn unlinked(times: [Int]) -> List<(Int, Int)> { List.filled_by(times.size, at => (at, times[at])) }

test "for new cases, each group is validated once and fitted in the rest, if there are enough" (
  more: List<Day>,
  count: FoldCount,
) {
  sites: List<Int> = [0] + more.map(site => Int(site))
  groups = Set.of(sites).size
  found = folded(sites.map(site => (site, 0)), count)
  if groups < count {
    hitch = Hitch.too_few_groups(groups)
    expect found is :refused(refusal)
      and refusal == Refusal { count, hitch, offer: FoldCount.of(groups) }
    return
  }

  folds = roles(found)
  expect folds.size == count and folds.all(fold => fold.ends_with("-") and fold.has('v'))
  for row, site in sites {
    expect folds.count(fold => fold[row] == 'v') == 1
    expect folds.count(fold => fold[row] == 'f') == count - 1
    expect folds.all(fold => fold[row] == fold[sites.find(site) else 0])
  }
}

// Each row's role in fold k by its time alone, as README.md puts it.
fn kinds(rows: [(Int, Int)], k: Int, count: Int, gap: Int) -> List<Str> {
  times = rows.map(row => row.1).sorted()
  start = times[k * rows.size / (count + 1)]
  rows.map(((_, time)) => {
    if time >= start and (k == count or time < times[(k + 1) * rows.size / (count + 1)]) {
      "v"
    } else if time < start and start - time >= gap {
      "f"
    } else {
      "u"
    }
  })
}

fn sites_with(letter: Str, marks: [Str], rows: [(Int, Int)]) -> List<Int> {
  List
    .filled_by(8, site => site)
    .filter(site => List.filled_by(rows.size, at => (rows[at].0, marks[at])).has((site, letter)))
}

// The first fold that can't fit one site and validate another.
fn first_empty(rows: [(Int, Int)], count: Int, gap: Int) -> Int? {
  List.filled_by(count, at => at + 1).first_where(k => {
    marks = kinds(rows, k, count, gap)
    not sites_with("f", marks, rows).any(a => sites_with("v", marks, rows).any(b => a != b))
  })
}

fn expect_as_in_model(rows: [(Int, Int)], count: FoldCount, gap: Gap) {
  found = folded(rows, count, gap: gap)
  if first_empty(rows, count, gap) is some(number) {
    works = List.filled_by(count - 2, at => at + 2).filter(it => first_empty(rows, it, gap) is none)
    expect found is :refused(refusal)
      and refusal.offer == works.max()
      and refusal.hitch is :empty_side(side)
      and side.number == number
    return
  }

  expect roles(found).size == count
  var turns = List.filled(8, 0)
  for at, fold in roles(found) {
    marks = kinds(rows, at + 1, count, gap)
    (early, late) = (sites_with("f", marks, rows), sites_with("v", marks, rows))
    given: List<Str> = List.filled_by(rows.size, row => fold[row..row + 1])
    validated = sites_with("v", given, rows)
    for row, (site, _) in rows {
      is_torn = early.has(site) and late.has(site)
      loses = is_torn and marks[row] == if validated.has(site) { "f" } else { "v" }
      expect given[row] == if loses { "u" } else { marks[row] }
    }

    torn = late.filter(site => early.has(site))
    share = (torn.size + count - 1) / count
    (chosen, passed) =
      (torn.filter(it => validated.has(it)), torn.filter(it => not validated.has(it)))
    expect chosen.size == if share == early.size { 0 } else { share }
    expect chosen.all(a => passed.all(b => turns[a] <= turns[b]))
    for site in validated { turns[site] += 1 }
  }
}

test "a forecast's folds, or its refusal and offer, are those of a plain model" (
  more: List<(Few, Day)>,
  count: FoldCount,
  gap: Few,
) {
  expect_as_in_model([(0, 0)] + more.map(((site, day)) => (Int(site), Int(day))), count, gap / 2)
}

test "so are those of longer records, in which sites come and go" {
  var rng = random.new(each(0..25))
  (sites, drift) = (rng.between(1, 5), rng.below(4))
  rows = List.filled_by(rng.between(20, 70), _ => {
    day = rng.below(40)
    (rng.below(sites) + day * drift / 40, day - 20)
  })

  expect_as_in_model(rows, each(2, 3, 5, 10), Gap(rng.below(3)))
}

test "a lone group with rows of both kinds is validated, unless nothing else could be fitted" {
  rows = [(1, 1), (1, 1), (1, 2), (2, 2), (2, 3), (3, 3)]
  expect roles(folded(rows, 2, gap: 0)) == ["ffuvuu-", "fffuvv-"]
}

test "each way for a fold to have an empty side is named" {
  (rows, gap, side) = each(
    (unlinked([1, 2, 3]), 2, EmptySide { number: 1, start: 2, lack: :nothing_to_fit }),
    (unlinked([1, 2, 2]), 0, EmptySide { number: 1, start: 2, lack: :nothing_to_validate }),
    ([(1, 1), (1, 2), (2, 3)].list(), 0, EmptySide { number: 1, start: 2, lack: :one_group }),
  )
  expect folded(rows, 2, gap: Gap(gap)) is :refused(refusal)
    and refusal == Refusal { count: 2, hitch: :empty_side(side), offer: none }
}

test "the offer passes over a smaller number that doesn't work either" {
  expect folded(unlinked([1, 2, 3, 4, 5, 6, 7, 8, 9, 10, 11, 12]), 10, gap: 3) is :refused(refusal)
    and refusal.offer == 3
}

test "the same draw gives the same folds, and another gives others" {
  rows = List.filled_by(120, at => (at % 12, at / 12))
  gap: Gap? = each(none, 1)
  expect roles(folded(rows, 3, gap: gap)) == roles(folded(rows, 3, gap: gap))
  expect roles(folded(rows, 3, gap: gap)) != roles(folded(rows, 3, gap: gap, draw: 2))
}
