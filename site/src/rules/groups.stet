// Links rows that share a value, and follows those links into groups.
import ./forest { Forest }
import ./pairs { Pair }

// The answer that a link comes from.
pub type Cause = column(Size) | pair(Pair) | twins

// Whether a link would go if she took back that answer. A pair needs both its columns to be new.
pub fn Cause.rests_on(self, other: Cause) -> Bool {
  if self is :pair(pair) and other is :column(at) { return at == pair.first or at == pair.second }
  self == other
}

// One way in which rows can be related, such as by their patient. Each row has a code, and rows
// with the same code are linked. A row whose code is none is linked to nothing in this way.
pub data Link {
  cause: Cause,
  codes: List<Size?>,
  // A pair of columns gives each row a second code, which links it just as the first does.
  second_codes: List<Size?> = [],
}

spec fn has_code(link: Link, row: Int, code: Size) -> Bool {
  link.codes.get(row) == some(some(code)) or link.second_codes.get(row) == some(some(code))
}

pub spec fn shares_code(link: Link, a: Int, b: Int) -> Bool {
  (link.codes.get(a) is some(some(code)) and has_code(link, b, code))
    or (link.second_codes.get(a) is some(some(second)) and has_code(link, b, second))
}

// Whether rows that a link joins always have the same label.
pub spec fn respects(labels: [Size], link: Link) -> Bool {
  every a in 0..labels.size {
    every b in 0..labels.size {
      if shares_code(link, a, b) { labels[a] == labels[b] }
    }
  }
}

pub spec fn respects_all(labels: [Size], links: [Link]) -> Bool {
  every link in links { respects(labels, link) }
}

// Whether the links force each row together with its group's first row. If they do, there's no way
// to label the two differently without cutting a link.
pub spec fn is_forced(firsts: [Size], links: [Link]) -> Bool {
  every labels: List<Size> {
    if labels.size == firsts.size and respects_all(labels, links) {
      every row, first in firsts { first < labels.size and labels[first] == labels[row] }
    }
  }
}

// Returns each row's group, which is known by its first row.
pub fn find_groups(row_count: Size, links: [Link]) -> List<Size> {
  proved require every link in links { link.codes.size == row_count }
  claim result.size == row_count
  claim every row, first in result { first <= row }
  claim respects_all(result, links)
  claim is_forced(result, links)

  var forest = Forest(row_count)
  for at, link in links {
    var first_with = Map<Size, Size>()
    for row, maybe_code in link.codes {
      // The links that are done are all respected, and nothing has been joined without need.
      invariant respects_all(forest.firsts, links[..at])
      invariant is_forced(forest.firsts, links)

      // Each row so far has been joined to the first row that has each of its codes.
      invariant every code, first in first_with { first < row and has_code(link, first, code) }
      invariant every done in 0..row {
        if link.codes[done] is some(code) {
          first_with.get(code) is some(first) and forest.firsts[first] == forest.firsts[done]
        }
      }

      invariant every done in 0..row {
        if link.second_codes.get(done) is some(some(code)) {
          first_with.get(code) is some(first) and forest.firsts[first] == forest.firsts[done]
        }
      }

      if maybe_code is some(code) { forest.join(first_with.get_or_insert(code, row), row) }
      if link.second_codes.get(row) is some(some(code)) {
        forest.join(first_with.get_or_insert(code, row), row)
      }
    }
  }

  var groups = List<Size>()
  for row in 0..row_count { groups.push(forest.first_of(row)) }
  groups
}
