// Puts each hop of a chain into words.
import ./chain { Hop }
import ./dataset { Dataset }
import ./pairs { Pair, is_same_value }
import ./wording { name, quoted }

// Says what a row in a chain has in common with the one before it.
pub fn describe_hop(hop: Hop, dataset: Dataset) -> Text {
  match hop.cause {
    :column(at) => describe_hop_within(at, hop, dataset)
    :pair(pair) => describe_hop_across(pair, hop, dataset)
    :twins => "is its twin"
  }
}

fn describe_hop_within(at: Size, hop: Hop, dataset: Dataset) -> Text {
  column = dataset.columns[at]
  code = column.codes[hop.row] else return "also has no {name(dataset, at)}"
  if column.kind is :dates { return "has its {name(dataset, at)} on the same day" }
  "has the same {name(dataset, at)}, {quoted(column.label(column.values[code]))}"
}

// Each column's own link is followed first, so this hop goes from one column to the other.
fn describe_hop_across(pair: Pair, hop: Hop, dataset: Dataset) -> Text {
  ways = [(pair.first, pair.second), (pair.second, pair.first)]
  for (to, from) in ways {
    (column, other) = (dataset.columns[to], dataset.columns[from])
    if not is_same_value(column, hop.row, other, hop.before) { continue }
    source = "row {hop.before + 1}’s {name(dataset, from)}"
    if column.kind is :dates {
      return "has its {name(dataset, to)} on the same day as {source}"
    }

    return "has {source}, {quoted(other.cells[hop.before].trim())}, as its {name(dataset, to)}"
  }

  (to, from) = if dataset.columns[pair.first].codes[hop.row] is none { ways[0] } else { ways[1] }
  "has no {name(dataset, to)}, as row {hop.before + 1} has no {name(dataset, from)}"
}
