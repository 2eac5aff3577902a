test "the groups that hold the rows are listed from the largest" {
  expect Quota([4, 0, 0, 7, 0, 7], 20, 5).holders
    == [Holder { group: 0, rows: 3 }, Holder { group: 7, rows: 2 }, Holder { group: 4, rows: 1 }]
}

test "a giant among thousands of single rows is decided at once, wherever it comes" {
  singles = List.filled_by(5_000, group => Size(group + 1))
  expect not Quota(singles + List.filled(45_000, Size(0)), 20, 5).can_be_met()
}
