// Picks some of a long list's positions, for work that would be too slow on all of them.
import random

// The same positions come back every time, in order. They aren't evenly spaced, since a table that
// cycles through six sites might then show only one of them.
pub fn sample_positions(size: Size, most: Size) -> List<Size> {
  all = List.filled_by(size, at => Size(at))
  if size <= most { return all }
  var rng = random.new(1)
  rng.sample(all, most).sorted()
}

expect sample_positions(3, 5) == [0, 1, 2]
expect Set.of(sample_positions(3600, 600)).size == 600
expect Set.of(sample_positions(3600, 600).map(at => at % 6)).size == 6
