import ./advice { advise }
import ./answers { Novelty }
import ./census { find_giant, ways_out }
import ./chain { Trails }
import ./facts { Facts }
import ./groups { Cause }
import ./interview { questions }
import ./row_answers { Blanks }

type Drug = Int where 0 <= it <= 5
type Doses = List<[Drug?; 3]> where 2 <= it.size <= 7

// `yeses` is her answer about each pair, which is known by the column that it leaves out.
data Said { novelty: [Novelty; 3], yeses: [Bool; 3], blanks: Blanks }

// Each column has a spelling of its own, and the last one keeps the rows from being twins.
fn table_of(doses: [[Drug?; 3]]) -> Dataset {
  var text = "a,b,c,n"
  for row, dose in doses {
    cells = List.filled_by(3, at => dose[at].map(it => ["{it}", "00{it}", " {it}.0"][at]) else "NA")
    text.add("\n{cells.join(",")},{row}.5")
  }

  Dataset.read(text)
}

fn answers_of(said: Said, dataset: Dataset) -> Answers {
  var answers = Answers { purpose: :new_cases }
  for second, novelty in said.novelty {
    answers.novelty[second] = novelty
    for first in 0..second {
      answers.name_the_same[Pair { first, second }] = said.yeses[3 - first - second]
    }
  }

  answers.answer_blanks(said.blanks, dataset)
  answers
}

fn facts_for(dataset: Dataset, said: Said) -> Facts {
  advise(dataset, answers_of(said, dataset), 30).split.facts
}

// The README's rule, in the plainest way. It says whether rows can be linked from `x` to `y`.
fn is_bridged(x: Int, y: Int, doses: [[Drug?; 3]], said: Said) -> Bool {
  if said.novelty[x] is :familiar or said.novelty[y] is :familiar { return false }
  if x == y { return true }
  is_shared = doses.any(a => doses.any(b => a[x] is not none and a[x] == b[y]))
  is_shared and said.yeses[3 - x - y]
}

fn plain_groups(doses: [[Drug?; 3]], said: Said) -> List<Size> {
  var labels = List.filled_by(doses.size, row => Size(row))
  for _ in doses {
    for x in 0..3 {
      for y in 0..3 {
        if not is_bridged(x, y, doses, said) { continue }
        for a, dose in doses {
          for b, other in doses {
            if dose[x] == other[y] and (dose[x] is not none or said.blanks is :alike) {
              labels[a] = min(labels[a], labels[b])
            }
          }
        }
      }
    }
  }

  labels
}

test "the groups are just those that her answers make, within columns and across them" (
  doses: Doses,
  said: Said,
) {
  expect facts_for(table_of(doses), said).groups == plain_groups(doses, said)
}

test "she's asked about just the pairs of new columns that share a value" (
  doses: Doses,
  said: Said,
) {
  dataset = table_of(doses)
  raised = questions(dataset, answers_of(said, dataset))
  for (first, second) in [(0, 1), (0, 2), (1, 2)] {
    expect raised.has(:pair(Pair { first: Size(first), second: Size(second) }))
      == is_bridged(first, second, doses, Said { ..said, yeses: [true; 3] })
  }
}

test "a chain leads to just the rows of the group, and a hop across columns is one" (
  doses: Doses,
  said: Said,
) {
  facts = facts_for(table_of(doses), said)
  trails = Trails(0, facts.links)
  for row, group in facts.groups {
    expect (trails.to(row) is not none) == (group == 0)
    for hop in trails.to(row) else [] {
      :pair(pair) = hop.cause else continue
      (a, b) = (doses[hop.before], doses[hop.row])
      expect a[pair.first] == b[pair.second] or a[pair.second] == b[pair.first]
    }
  }
}

test "a giant's ways out are just the answers that, taken back, would break it up" (
  doses: Doses,
  yeses: [Bool; 3],
) {
  said = Said { novelty: [:new; 3], yeses, blanks: :alike }
  facts = facts_for(table_of(doses), said)
  if find_giant(facts) is none { return }
  var changes = List<(Cause, Said)>()
  for second in 0..3 {
    var familiar = copy said
    familiar.novelty[second] = :familiar
    changes.push((:column(Size(second)), familiar))
    for first in 0..second {
      var different = copy said
      different.yeses[3 - first - second] = false
      changes.push((:pair(Pair { first: Size(first), second: Size(second) }), different))
    }
  }

  found = Map.of(ways_out(facts), way => (way.cause, way.census.largest))
  for (cause, changed) in changes {
    groups = plain_groups(doses, changed)
    largest = groups.map(group => groups.count(it => it == group)).max() else 0
    expect found.get(cause) == if 5 * largest < 4 * doses.size { some(largest) } else { none }
  }
}

fn groups_if_same(first: [Str], second: [Str]) -> List<Size> {
  rows = List.filled_by(first.size, row => "{first[row]},{second[row]}")
  dataset = Dataset.read("a,b\n{rows.join("\n")}") catch _ { panic("that's a table") }
  said = Said { novelty: [:new, :new, :familiar], yeses: [true; 3], blanks: :drop }
  facts_for(dataset, said).groups
}

test "identical cells match, even if their columns are read in different ways" {
  // The first column has its months first, and the second is taken to have its days first.
  expect groups_if_same(["03/04/2026", "03/25/2026"], ["01/02/2026", "03/04/2026"]) == [0, 0]
  expect groups_if_same(["20010203", "20010204"], ["12", "020010203"]) == [0, 0]
}

test "so does one day, in columns that put its month in different places" {
  expect groups_if_same(["03/04/2026", "03/25/2026"], ["26/03/2026", "04/03/2026"]) == [0, 0]
}
