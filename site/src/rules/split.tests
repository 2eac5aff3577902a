import ./facts { Forecast }

fn facts_of(codes: List<Size?>, forecast: Forecast? = none) -> Facts {
  Facts(codes.map(_ => none), [Link { cause: :column(0), codes }], forecast)
}

test "a group goes to one side, whole" {
  split = Split(facts_of([1, 2, 1, 3]), Proposal { test_groups: Set.of([0]) })
  expect split.fates == [:test, :train, :test, :train]
}

test "a dropped row still links the rows on either side of it" {
  patients = Link { cause: :column(0), codes: [1, 1, 2, 3] }
  devices = Link { cause: :column(1), codes: [7, 8, 8, 9] }
  facts = Facts([none, :no_outcome, none, none], [patients, devices], none)
  split = Split(facts, Proposal { test_groups: Set.of([0]) })
  expect split.fates == [:test, :dropped(:flawed(:no_outcome)), :test, :train]
}

test "a forecast keeps a row that's exactly the gap before the cutoff, and drops a later one" {
  facts = facts_of([1, 2, 3, 4], Forecast { times: [10, 8, 7, none], gap: 3 })
  split = Split(facts, Proposal { test_groups: Set.of([0]), cutoff: 10 })
  expect split.fates == [:test, :dropped(:in_gap), :train, :dropped(:no_time)]
}

test "a group that spans the cutoff loses the rows from the other period" {
  facts = facts_of([1, 1, 2, 2], Forecast { times: [1, 9, 1, 9], gap: 0 })
  split = Split(facts, Proposal { test_groups: Set.of([0]), cutoff: 9 })
  expect split.fates
    == [:dropped(:early_in_test_group), :test, :train, :dropped(:late_in_training_group)]
}

fn naming(rows: [Int], facts: Facts) -> Facts {
  named = List.filled_by(facts.row_count(), row => rows.has(row))
  Facts(facts.flaws, facts.links, facts.forecast, named: named)
}

test "a named row is tested with its group, though it wasn't proposed" {
  split = Split(naming([2], facts_of([1, 2, 1, 3])), Proposal { test_groups: Set.of([3]) })
  expect split.fates == [:test, :train, :test, :test]
}

test "a named row that's dropped leaves its group free to be trained on" {
  facts = Facts([:no_outcome, none, none], [Link { cause: :column(0), codes: [1, 1, 2] }], none)
  split = Split(naming([0, 2], facts), Proposal { test_groups: Set() })
  expect split.fates == [:dropped(:flawed(:no_outcome)), :train, :test]
}

test "a forecast tests the named rows of its test period, and drops the earlier ones" {
  facts = facts_of([1, 1, 2, 3, 3], Forecast { times: [1, 2, 8, 9, 2], gap: 2 })
  split = Split(naming([0, 2, 3], facts), Proposal { test_groups: Set(), cutoff: 9 })
  expect split.fates == [
    :dropped(:early_and_named), :train, :dropped(:in_gap), :test, :dropped(:early_in_test_group),
  ]
}

test "a forecast's test starts at its first row, and a group with no tested row is trained on" {
  facts = facts_of([1, 2, 2, 2, 3], Forecast { times: [1, 5, 8, 9, 9], gap: 2 })
  split = Split(facts, Proposal { test_groups: Set.of([0, 4]), cutoff: 3 })
  expect split.fates
    == [:train, :train, :dropped(:in_gap), :dropped(:late_in_training_group), :test]
}
