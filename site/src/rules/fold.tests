import ./facts { Facts, Forecast, Gap }
import ./groups { Link }
import ./split { Proposal }

// Splits rows that are each given as a site and a time. All are trained on but one more, at the
// end.
pub fn trained_on(rows: [(Int, Int)], gap: Gap? = none) -> Split {
  cutoff = 1_000_000
  all = rows.list() + [(cutoff, cutoff)]
  link = Link { cause: :column(0), codes: all.map(row => Size(row.0)) }
  forecast = gap.map(it => Forecast { times: all.map(row => row.1), gap: it })
  facts = Facts(all.map(_ => none), [link], forecast)
  Split(facts, Proposal { test_groups: Set.of([rows.size]), cutoff })
}

// The first letter of each row's role, or a dash if it has none.
pub fn letters(fold: Fold) -> Text {
  fold.roles.map(role => role?.name.first_bytes(1) else "-").join("")
}

test "a group goes to one side of a fold, whole, and a test row to neither" {
  split = trained_on([(1, 0), (2, 0), (1, 0), (3, 0)])
  expect Fold.of(split, Set.of([0, 4])).map(letters) == "vfvf-"
}

test "there's no fold with an empty side" {
  split = trained_on([(1, 0), (2, 0)])
  expect Fold.of(split, Set.of([2])) is none and Fold.of(split, Set.of([0, 1])) is none
}

test "a forecast fits a row that's exactly the gap before the period, and stops short of its end" {
  split = trained_on([(1, 7), (2, 8), (3, 10), (4, 11), (5, 12)], gap: 3)
  expect Fold.of(split, Set.of([2, 3, 4]), Period { start: 10, end: 12 }).map(letters) == "fuvvu-"
}

test "a group with rows of both kinds only uses those of its own side" {
  split = trained_on([(1, 1), (1, 2), (2, 1), (2, 2)], gap: 0)
  expect Fold.of(split, Set.of([0]), Period { start: 2 }).map(letters) == "uvfu-"
}
