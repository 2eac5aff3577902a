import random
import ./balance { Share, Window }
import ./column { Column }
import ./facts { Facts, Forecast, Gap }
import ./groups { Link }
import ./plan { propose }
import ./split { Fate, Proposal }
import ./strata { stratify }

type Few = Int where 0 <= it <= 7
data Row { site: Size, is_ill: Bool = false, time: Int = 0, is_named: Bool = false }

fn advise(rows: [Row], share: Share = 20, gap: Gap? = none) -> (Split, Goal) {
  link = Link { cause: :column(0), codes: rows.map(row => row.site) }
  forecast = gap.map(it => Forecast { times: rows.map(row => row.time), gap: it })
  facts = Facts(rows.map(_ => none), [link], forecast, named: rows.map(row => row.is_named))
  outcome = Column("y", rows.map(row => if row.is_ill { "ill" } else { "well" }))
  goal = Goal { strata: stratify(outcome, rows.map(_ => true)), share, draw: 1 }
  (Split(facts, propose(facts, goal)), goal)
}

fn verdict_on(rows: [Row], gap: Gap? = none) -> Verdict {
  (split, goal) = advise(rows, gap: gap)
  judge(split, goal)
}

// Each site is given as its numbers of well and ill rows.
fn sites(counts: [(Int, Int)]) -> List<Row> {
  var rows = List<Row>()
  for site, (well, ill) in counts {
    for at in 0..well + ill { rows.push(Row { site, is_ill: at >= well }) }
  }

  rows
}

test "each thing that stands in the way of balance is named" {
  expect verdict_on(sites([(40, 40), (10, 10)])) is :balanced
  expect verdict_on(sites([(9, 9)])) == :no_split(:one_group)
  expect verdict_on(sites([(25, 25), (25, 25)]))
    == :unbalanced(:sizes(Window { low: 15, high: 25 }))
  expect verdict_on(sites([(70, 10), (20, 0)])) == :unbalanced(:outcome("ill", 10, 1))
  expect verdict_on(sites([(24, 0), (60, 2), (50, 8)])) == :unbalanced(:combination)
}

// Tries every choice of sites, and shares no arithmetic with the code that it checks.
fn could_balance(counts: [(Int, Int)], share: Int, named: Int? = none) -> Bool {
  for choice in 0..1 << counts.size {
    if named is some(site) and (choice >> site) & 1 == 0 { continue }
    var well = 0, ill = 0
    for site, count in counts {
      if (choice >> site) & 1 == 1 { (well, ill) = (well + count.0, ill + count.1) }
    }

    (all_well, all_ill) = (counts.sum(count => count.0), counts.sum(count => count.1))
    if is_near(well + ill, all_well + all_ill, share, 5)
        and (all_well == 0 or is_fair(well, all_well, share))
        and (all_ill == 0 or is_fair(ill, all_ill, share)) {
      return true
    }
  }

  false
}

fn is_fair(tested: Int, total: Int, share: Int) -> Bool {
  is_near(tested, total, share, 10) and tested >= total * share / 100 / 2
}

fn is_near(tested: Int, total: Int, share: Int, points: Int) -> Bool {
  0 < tested < total
    and (tested + 1) * 100 > total * (share - points)
    and (tested - 1) * 100 < total * (share + points)
}

test "with few groups, a split is balanced exactly when one can be" (
  groups: [(Few, Few); 7],
  share: Share,
) {
  counts = groups.map(((well, ill)) => (well * well, Int(ill)))
  (split, goal) = advise(sites(counts), share: share)
  expect (judge(split, goal) is :balanced) == could_balance(counts, share)
  expect judge(split, goal) is not :not_found
}

test "however badly the search did, balance is only ruled out when no choice has it" (
  groups: [(Few, Few); 5],
  share: Share,
) {
  counts = [(1, 0), (0, 1)] + groups.map(((well, ill)) => (well * well, Int(ill)))
  (searched, goal) = advise(sites(counts), share: share)
  first_site_alone = Split(searched.facts, Proposal { test_groups: Set.of([0]) })
  expect (judge(first_site_alone, goal) is :unbalanced(_)) == not could_balance(counts, share)
}

test "with more groups than are tried in full, the search still finds balance where there is one" {
  var rng = random.new(each(0..12))
  counts =
    List.filled_by(13, _ => (1 << rng.below(7), if rng.chance(0.3) { rng.below(12) } else { 0 }))
  share: Share = each(10, 20)
  (split, goal) = advise(sites(counts), share: share)
  expect (judge(split, goal) is :balanced) == could_balance(counts, share)
}

test "a forecast has rows on both sides whenever it could" (found: List<(Few, Few)>, gap: Few) {
  rows = found.map(((site, time)) => Row { site: site % 3, time })
  is_possible = rows.any(a => rows.any(b => a.site != b.site and b.time - a.time >= max(gap, 1)))
  expect (verdict_on(rows, gap: gap) is not :no_split(_)) == is_possible
}

test "so does a forecast with one such pair of rows, among more than the search tries as cutoffs" {
  // One site has the first row, the last row and nearly all the others.
  other_time = each(0, 7, 1001, 1999, 2000)
  rows = List.filled_by(2001, time => Row { site: 0, time }) + [Row { site: 1, time: other_time }]
  longest = max(other_time, 2000 - other_time)
  expect verdict_on(rows, gap: longest) is not :no_split(_)
  expect verdict_on(rows, gap: longest + 1) == :no_split(:too_brief)
}

test "a table with more groups than are tried in full has rows on both sides too" (
  more: List<(Few, Few, Bool)>,
  gap: Few?,
  share: Share,
) {
  // Thirteen sites have a row in the first period and in the last, so each could go either way.
  spanning = List.filled_by(26, at => Row { site: Size(at / 2), time: at % 2 * 7 })
  rows = spanning + more.map(((site, time, is_ill)) => Row { site, is_ill, time })
  (split, _) = advise(rows, share: share, gap: gap.map(it => Gap(it)))
  expect split.fates.has(:train) and split.fates.has(:test)
}

test "a forecast of unrelated rows tests on the last of them, and loses only the gap" {
  (split, _) = advise(List.filled_by(105, at => Row { site: Size(at), time: at }), gap: 6)
  expect split.fates
    == List.filled(80, Fate.train)
      + List.filled(5, Fate.dropped(:in_gap))
      + List.filled(20, Fate.test)
}

test "a forecast for new sites keeps as many rows as it can" {
  // Testing a third of the sites in the last third of the time is the best that can be done.
  rows = List.filled_by(9 * 30, at => Row { site: Size(at % 9), time: at / 9 })
  (split, goal) = advise(rows, gap: 0)
  expect judge(split, goal) is :balanced and split.count(:train) + split.count(:test) >= 150
}

test "a forecast tells an outcome that changes over time from a test of the wrong size" {
  rising = List.filled_by(100, at => Row { site: Size(at), is_ill: at >= 70, time: at })
  expect verdict_on(rising, gap: 0) is :shifted
  two_days = List.filled_by(100, at => Row { site: Size(at), time: at / 50 })
  expect verdict_on(two_days, gap: 0) is :not_found
}

fn naming(rows: [Row], is_wanted: fn(Row) -> Bool) -> List<Row> {
  rows.map(row => Row { ..row, is_named: is_wanted(row) })
}

test "the rest of the test is filled around the named rows, to her share" {
  count = each(10, 200)
  rows = sites(List.filled(count, (1, 1)))
  (split, goal) = advise(naming(rows, row => row.site % 10 == 3))
  expect judge(split, goal) is :balanced and split.count(:test) == 2 * count / 5
}

// The fates of twenty unrelated days, of which these are named. A dot is a dropped row.
fn days_naming(days: [Int], gap: Gap = 1) -> Text {
  rows = List.filled_by(20, at => Row { site: Size(at), time: at + 1 })
  (split, _) = advise(naming(rows, row => days.has(row.time)), gap: gap)
  split.fates
    .map(fate => match fate {
      :train => "-"
      :test => "T"
      :dropped(_) => "."
    })
    .join("")
}

test "a forecast's test period starts early enough to have a named row" {
  expect days_naming([19, 20]) == "----------------TTTT"
  expect days_naming([3, 20]) == "--.-------------TTTT"
  expect days_naming([3, 12]) == "--.--------TTTTTTTTT"
  expect days_naming([4], gap: 3) == "-..TTTTTTTTTTTTTTTTT"
}

test "no named row is dropped just to make a forecast's test smaller" {
  expect days_naming([5, 6, 7, 8]) == "----TTTTTTTTTTTTTTTT"
  expect days_naming([13, 14, 15, 16, 17, 18, 19, 20]) == "------------TTTTTTTT"
  expect days_naming([13, 14, 15, 16, 17, 18, 19, 20], gap: 3) == "------------..TTTTTT"
}

test "with a site named, a split is balanced exactly when one that tests it can be" (
  groups: [(Few, Few); 6],
  share: Share,
) {
  counts = [(1, 0), (0, 1)] + groups.map(((well, ill)) => (well * well, Int(ill)))
  named = each(1..4)
  if counts[named] == (0, 0) { return }
  (split, goal) = advise(naming(sites(counts), row => row.site == named), share: share)
  is_possible = could_balance(counts, share, named: named)
  expect (judge(split, goal) is :balanced) == is_possible and judge(split, goal) is not :not_found

  // Nor does the verdict depend on the search.
  alone = Split(split.facts, Proposal { test_groups: Set() })
  expect (judge(alone, goal) is :unbalanced(_)) == not is_possible
}

test "an obstacle's figures count the named rows too" {
  expect verdict_on(naming(sites([(40, 40), (10, 10)]), row => row.site == 0))
    == :unbalanced(:sizes(Window { low: 15, high: 25 }))
  expect verdict_on(naming(sites([(10, 10), (10, 2), (68, 0)]), row => row.site == 0))
    == :unbalanced(:outcome("ill", 12, 2))
}

test "only the groups that are free count toward the twelve that are tried in full" {
  rows = sites([(14, 0), (60, 2), (50, 8)] + List.filled(10, (1, 0)))
  expect verdict_on(rows) == :not_found
  expect verdict_on(naming(rows, row => row.site >= 3)) == :unbalanced(:combination)
}

test "a long forecast tests its one named row, though the search tries few cutoffs" {
  rows = List.filled_by(2001, time => Row { site: Size(time), time })
  (day, gap) = each((7, 7), (1001, 1001), (1999, 0))
  (split, goal) = advise(naming(rows, row => row.time == day), gap: gap)
  expect split.fates[day] is :test and judge(split, goal) is not :no_split(_)
  expect verdict_on(naming(rows, row => row.time == day), gap: day + 1)
    == :no_split(:choice(:too_early))
}

type EarlyDays = Int where 0 <= it <= 150
type LateDays = Int where 1 <= it <= 30

test "a forecast doesn't give up its one large site just to fill a test that a late site starts" (
  early: EarlyDays,
  late: LateDays,
  gap: Few,
) {
  set_time_limit(120s)
  rows = List.filled_by(1000, time => Row { site: 0, time })
    + List.filled_by(late, at => Row { site: 1, time: 999 - at })
    + List.filled_by(early, time => Row { site: 2, time })
  (split, _) = advise(rows, gap: gap)
  expect split.count(:test) == late and split.dropped_count() == late + max(gap, 1) - 1
}
