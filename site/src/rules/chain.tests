import ./groups { find_groups }

test "a chain takes the shortest way" {
  patients = Link { cause: :column(0), codes: [1, 1, 2, 2, 3, 4] }
  devices = Link { cause: :column(1), codes: [7, 8, 8, 9, 9, none] }
  trails = Trails(0, [patients, devices])
  expect trails.size() == 4 and trails.farthest() == 4 and trails.to(5) is none
  expect trails.to(2)
    == [Hop { row: 1, before: 0, cause: :column(0) }, Hop { row: 2, before: 1, cause: :column(1) }]
  twins = Link { cause: :twins, codes: [1, 2, 3, 4, 1, 5] }
  expect Trails(0, [patients, devices, twins]).to(4) == [Hop { row: 4, before: 0, cause: :twins }]
}

test "there's a chain to just the rows of the same group, and each hop is a link" (
  rows: List<(u8?, u8?)>,
) {
  if rows.is_empty() { return }
  links = [
    Link { cause: :column(0), codes: rows.map(row => Size(try row.0) % 8) },
    Link { cause: :column(1), codes: rows.map(row => Size(try row.1) % 8) },
  ]

  found = find_groups(rows.size, links)
  trails = Trails(0, links)
  for row, group in found {
    expect (trails.to(row) is not none) == (group == found[0])
    for hop in trails.to(row) else [] {
      codes = links.filter(link => link.cause == hop.cause)[0].codes
      expect codes[hop.row] is not none and codes[hop.row] == codes[hop.before]
    }
  }
}
