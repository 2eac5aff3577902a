fn distance(x: F64, y: F64) -> F64 { (x * x + y * y).sqrt() }

fn expect_tidy(groups: [Size], trays: [Tray]) {
  layout = lay_out(groups, trays)
  expect layout.dots.size == min(groups.size, most_dots)
  for dot in layout.dots {
    box = layout.trays.first_where(it => it.tray == trays[dot.row]) else panic("no tray")
    expect box.left < dot.x < box.left + box.width and 0.0 < dot.y < height

    // A dot is inside its own group's circle, and no other.
    around = layout.clusters.filter(it => distance(it.x - dot.x, it.y - dot.y) < it.radius)
    expect around.map(it => it.group) == [groups[dot.row]]
  }
}

test "each dot is in its own tray and cluster" (rows: List<(u8, Tray)>) {
  expect_tidy(rows.map(((group, _)) => Size(group % 6)), rows.map(((_, tray)) => tray))
}

test "a large table fits, whether it's one group or thousands" {
  group_size = each(1, 70, 5000)
  groups = List.filled_by(5000, row => Size(row / group_size))
  expect_tidy(groups, List.filled_by(5000, row => if row < 4900 { Tray.train } else { Tray.test }))
}
