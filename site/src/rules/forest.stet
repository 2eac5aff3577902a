// A union-find over rows. Each row points to an earlier row of its group, or to itself if it's the
// group's first.

// `firsts` is where each row's pointers lead in the end. Only the proofs keep it.
pub type Forest { parents: List<Size>, pub readonly firsts: ProofOnly<List<Size>> }
  claim @firsts.size == @parents.size
  claim every row, parent in @parents { parent <= row and @firsts[parent] == @firsts[row] }
  claim every row, parent in @parents {
    if parent == row { @firsts[row] == row }
  }
  claim every row, first in @firsts { first <= row and @parents[first] == first }

pub fn Forest.new(row_count: Size) -> Forest {
  claim result.firsts.size == row_count
  claim every row, first in result.firsts { first == row }

  parents = List.filled_by(row_count, row => Size(row))
  Forest { firsts: proof_only(parents), parents }
}

// Returns the first row of a row's group, and shortens the path to it on the way.
pub fn Forest.first_of(edit self, row: Size) -> Size {
  proved require row < @firsts.size
  claim result == @firsts[row]
  claim @firsts == old @firsts

  var at = row
  while @parents[at] != at {
    @parents[at] = @parents[@parents[at]]
    at = @parents[at]
  }

  at
}

pub fn Forest.join(edit self, a: Size, b: Size) {
  proved require a < @firsts.size and b < @firsts.size
  spec kept = min(old @firsts[a], old @firsts[b])
  spec merged = max(old @firsts[a], old @firsts[b])
  claim @firsts.size == old @firsts.size
  claim every row, first in old @firsts {
    @firsts[row] == if first == merged { kept } else { first }
  }

  (first_a, first_b) = (@first_of(a), @first_of(b))
  (earlier, later) = (min(first_a, first_b), max(first_a, first_b))
  @parents[later] = earlier
  @firsts = proof_only(@firsts.map(first => if first == later { earlier } else { first }))
}
