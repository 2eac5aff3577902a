fn link(codes: List<Size?>) -> Link { Link { cause: :column(0), codes } }

test "with no links, each row is a group of its own" { expect find_groups(3, []) == [0, 1, 2] }

test "rows with no code aren't linked to each other" {
  expect find_groups(4, [link([none, 5, none, 5])]) == [0, 1, 2, 1]
}

test "a chain through two columns makes one group" {
  patients = link([1, 1, 2, 2, 3])
  devices = link([7, 8, 8, 9, 1])
  expect find_groups(5, [patients, devices]) == [0, 0, 0, 0, 4]
}
