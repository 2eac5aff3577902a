// Counts the groups, and notices when one of them swallows nearly everything.
import ./groups { Link, find_groups }

// The share of the rows, in percent, at which the largest group gets a warning.
pub const giant_percent = 80

pub data Census { row_count: Size, group_count: Size, largest_group: Size, largest: Size }

pub fn take_census(groups: [Size]) -> Census {
  var sizes = Map<Size, Size>()
  for group in groups { sizes.get_or_insert(group, 0) += 1 }
  (largest_group, largest) =
    sizes.map((group, size) => (group, size)).max_by(it => it.1) else (0, 0)
  Census { row_count: groups.size, group_count: sizes.size, largest_group, largest }
}

pub fn Census.has_giant(self) -> Bool { Int(@largest) * 100 >= Int(@row_count) * giant_percent }

// What the groups would be without one of the links.
pub data Alternative { column: Size?, census: Census }

// The links whose removal would break up a giant group, with the most helpful first.
pub fn ways_out(row_count: Size, links: [Link]) -> List<Alternative> {
  require links.all(link => link.codes.size == row_count)

  alternatives = links.map(left_out => {
    others = links.filter(link => link.column != left_out.column)
    Alternative { column: left_out.column, census: take_census(find_groups(row_count, others)) }
  })

  alternatives.filter(it => not it.census.has_giant()).sorted_by(it => it.census.largest)
}

expect take_census([0, 1, 1, 3, 1])
  == Census { row_count: 5, group_count: 3, largest_group: 1, largest: 3 }

expect take_census([0, 0, 0, 0, 4]).has_giant() and not take_census([0, 0, 0, 3]).has_giant()

test "only a link that holds the giant together is a way out" {
  sites = Link { column: 0, codes: [1, 1, 1, 2, 2, 2] }
  devices = Link { column: 1, codes: [1, 2, 3, 3, 4, 5] }
  twins = Link { column: none, codes: [1, 1, 2, 3, 4, 5] }
  found = ways_out(6, [devices, sites, twins])
  expect found.map(it => (it.column, it.census.largest)) == [(0, 2), (1, 3)]
}
