// Links rows that share a value, and follows those links into groups.
import ./forest { Forest }

// The answer that a link comes from.
pub type Cause = column(Size) | twins

// One way in which rows can be related, such as by their patient. Each row has a code, and rows
// with the same code are linked. A row whose code is none is linked to nothing in this way.
pub data Link { cause: Cause, codes: List<Size?> }

pub spec fn shares_code(link: Link, a: Int, b: Int) -> Bool {
  link.codes.get(a) is some(some(code)) and link.codes.get(b) == some(some(code))
}

// Whether rows that a link joins always have the same label.
pub spec fn respects(labels: [Size], link: Link) -> Bool {
  every a in 0..labels.size {
    every b in 0..labels.size {
      if shares_code(link, a, b) { labels[a] == labels[b] }
    }
  }
}

pub spec fn respects_all(labels: [Size], links: [Link]) -> Bool {
  every link in links { respects(labels, link) }
}

// Whether the links force each row together with its group's first row. If they do, there's no way
// to label the two differently without cutting a link.
pub spec fn is_forced(firsts: [Size], links: [Link]) -> Bool {
  every labels: List<Size> {
    if labels.size == firsts.size and respects_all(labels, links) {
      every row, first in firsts { first < labels.size and labels[first] == labels[row] }
    }
  }
}

// Returns each row's group, which is known by its first row.
pub fn find_groups(row_count: Size, links: [Link]) -> List<Size> {
  proved require every link in links { link.codes.size == row_count }
  claim result.size == row_count
  claim every row, first in result { first <= row }
  claim respects_all(result, links)
  claim is_forced(result, links)

  var forest = Forest(row_count)
  for at, link in links {
    var first_with = Map<Size, Size>()
    for row, maybe_code in link.codes {
      // The links that are done are all respected, and nothing has been joined without need.
      invariant respects_all(forest.firsts, links[..at])
      invariant is_forced(forest.firsts, links)

      // Each row so far has been joined to the first row that has its code.
      invariant every code, first in first_with { first < row and link.codes[first] == code }
      invariant every done in 0..row {
        if link.codes[done] is some(code) {
          first_with.get(code) is some(first) and forest.firsts[first] == forest.firsts[done]
        }
      }

      code = maybe_code else continue
      forest.join(first_with.get_or_insert(code, row), row)
    }
  }

  var groups = List<Size>()
  for row in 0..row_count { groups.push(forest.first_of(row)) }
  groups
}
