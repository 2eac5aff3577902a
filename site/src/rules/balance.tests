test "a window is the share, give or take the tolerance" {
  expect window(200, 20, 5) == Window { low: 30, high: 50 }
  expect window(10, 20, 5) == Window { low: 1, high: 3 }
}

test "a window starts at no less than half of the share" {
  expect window(200, 10, 10) == Window { low: 10, high: 40 }
  expect window(100, 15, 10) == Window { low: 7, high: 25 }
}

test "a window never leaves a side empty" {
  expect window(15, 10, 10) == Window { low: 1, high: 3 }
  expect window(2, 50, 10) == Window { low: 1, high: 1 }
  expect not window(1, 20, 10).has(each(0, 1))
}

test "a split of the right size is unbalanced if one outcome is lopsided" {
  expect is_balanced([Sides { train: 70, test: 20 }, Sides { train: 8, test: 2 }], 20)
  expect not is_balanced([Sides { train: 74, test: 16 }, Sides { train: 6, test: 4 }], 20)
}

test "a split is unbalanced if it's too large, though each outcome is within its wider limit" {
  expect not is_balanced([Sides { train: 72, test: 28 }, Sides { train: 72, test: 28 }], 20)
}

test "whole groups can step over a window" {
  expect not can_fill([40, 30, 30], 15, 25)
  expect not can_fill([90, 5, 5], 15, 25)
  expect can_fill([78, 12, 5, 5], 15, 25)
}

test "a giant among thousands of single rows is decided at once" {
  expect not can_fill([45_000] + List.filled(5_000, Size(1)), 7_500, 12_500)
}

test "a fold's limits are those of a test with the same share" {
  (count, share) = each((2, 50), (4, 25), (5, 20), (10, 10))
  for total in 0..300 {
    expect [5, 10].all(points => fold_window(total, count, points) == window(total, share, points))
  }
}

test "a fold's share isn't rounded to a whole percentage" {
  expect fold_window(3000, 3, 5) == Window { low: 850, high: 1150 }
  expect fold_window(8000, 8, 10) == Window { low: 500, high: 1800 }
}
