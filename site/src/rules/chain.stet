// Finds the shortest chain of links from one row to another, to show why they're in one group.
import ./groups { Cause, Link }

// A step to `row` from the row `before`, with which it shares a value or is a twin.
pub data Hop { key row: Size, before: Size, cause: Cause }

// How each row of a group is reached from one of them. The nearest rows come first.
pub type Trails { start: Size, hops: Map<Size, Hop> }

pub fn Trails.new(start: Size, links: [Link]) -> Trails {
  var unvisited = links.map(rows_by_code)
  var hops = Map<Size, Hop>(), queue: List<Size> = [start], done = 0
  while queue.get(done) is some(before) {
    for at, link in links {
      for code in codes_of(before, link) {
        for row in unvisited[at].swap_remove(code) else [] {
          if row == start or hops.has(row) { continue }
          hops[row] = Hop { row, before, cause: link.cause }
          queue.push(row)
        }
      }
    }

    done += 1
  }

  Trails { start, hops }
}

fn rows_by_code(link: Link) -> Map<Size, List<Size>> {
  var rows = Map<Size, List<Size>>()
  for row in 0..link.codes.size {
    for code in codes_of(row, link) { rows.get_or_insert(code, []).push(row) }
  }

  rows
}

fn codes_of(row: Size, link: Link) -> List<Size> {
  [link.codes[row], link.second_codes.get(row) else none].filter_map(code => code)
}

// How many other rows are in the group.
pub fn Trails.size(self) -> Size { @hops.size }

pub fn Trails.farthest(self) -> Size? { @hops.keys().last() }

// Returns none if no chain leads there.
pub fn Trails.to(self, end: Size) -> List<Hop>? {
  var chain = List<Hop>(), row = end
  while row != @start {
    hop = try @hops.get(row)
    chain.push(hop)
    row = hop.before
  }

  chain.reversed()
}
