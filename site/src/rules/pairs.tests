import ./advice { advise }
import ./answers { Blanks, Novelty }

type Drug = Int where 0 <= it <= 5
type Doses = List<[Drug?; 3]> where 2 <= it.size <= 7

// `yeses` is her answer about each pair, which is known by the column that it leaves out.
data Said { novelty: [Novelty; 3], yeses: [Bool; 3], blanks: Blanks }

// Each column has a spelling of its own, and the last one keeps the rows from being twins.
fn table_of(doses: [[Drug?; 3]]) -> Text {
  var text = "a,b,c,n"
  for row, dose in doses {
    cells = List.filled_by(3, at => dose[at].map(it => ["{it}", "00{it}", " {it}.0"][at]) else "NA")
    text.add("\n{cells.join(",")},{row}.5")
  }

  text
}

fn answers_of(said: Said) -> Answers {
  var answers = Answers { purpose: :new_cases, blanks: said.blanks }
  for second, novelty in said.novelty {
    answers.novelty[second] = novelty
    for first in 0..second {
      answers.name_the_same[Pair { first, second }] = said.yeses[3 - first - second]
    }
  }

  answers
}

// The ticket's rule, in the plainest way. It says whether rows can be linked from `x` to `y`.
fn is_bridged(x: Int, y: Int, doses: [[Drug?; 3]], said: Said) -> Bool {
  if said.novelty[x] is :familiar or said.novelty[y] is :familiar { return false }
  if x == y { return true }
  is_shared = doses.any(a => doses.any(b => a[x] is not none and a[x] == b[y]))
  is_shared and said.yeses[3 - x - y]
}

fn plain_groups(doses: [[Drug?; 3]], said: Said) -> List<Size> {
  var labels = List.filled_by(doses.size, row => Size(row))
  for _ in doses {
    for x in 0..3 {
      for y in 0..3 {
        if not is_bridged(x, y, doses, said) { continue }
        for a, dose in doses {
          for b, other in doses {
            if dose[x] == other[y] and (dose[x] is not none or said.blanks is :alike) {
              labels[a] = min(labels[a], labels[b])
            }
          }
        }
      }
    }
  }

  labels
}

test "the groups are just those that her answers make, within columns and across them" (
  doses: Doses,
  said: Said,
) {
  split = advise(Dataset.read(table_of(doses)), answers_of(said), 30).split
  expect split.facts.groups == plain_groups(doses, said)
}
