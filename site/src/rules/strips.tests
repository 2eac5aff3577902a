import ./fold { Period, trained_on }

test "for new cases, each fold's validated rows start where the last one's ended" {
  split = trained_on([(1, 0), (2, 0), (2, 0), (2, 0)])
  folds = [1, 0].filter_map(group => Fold.of(split, Set.of([Size(group)])))
  expect strips_of(folds, split).map(strip => strip[1]) == [
    Patch { role: :validate, left: 0.0, width: 0.75 },
    Patch { role: :validate, left: 0.75, width: 0.25 },
  ]
}

test "a forecast's strip is to scale, and stacks the roles of rows with the same time" {
  split = trained_on([(1, 10), (2, 11), (1, 13), (2, 13)], gap: 0)
  fold = Fold.of(split, Set.of([1]), Period { start: 13 }) else panic("it has both sides")
  expect strips_of([fold], split)[0] == [
    Patch { role: :fit, left: 0.0, width: 0.25 },
    Patch { role: :unused, left: 0.25, width: 0.25 },
    Patch { role: :validate, left: 0.75, width: 0.25, top: 0.5, height: 0.5 },
    Patch { role: :unused, left: 0.75, width: 0.25, top: 0.0, height: 0.5 },
  ]
}

test "many times share their slots, even from one end of time to the other" {
  first = each(0, -3_999_999_999_999_999_999)
  split = trained_on(List.filled_by(1000, at => (at, if at == 0 { first } else { at })), gap: 0)
  late = Set.of(List.filled_by(500, at => Size(500 + at)))
  fold = Fold.of(split, late, Period { start: 500 }) else panic("it has both sides")
  strip = strips_of([fold], split)[0]
  expect strip.size <= most_slots + 1
  expect strip[0].role is :fit and strip.last()?.role == :validate
}
