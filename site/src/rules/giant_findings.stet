// Puts into words that one group swallows nearly everything, and what would break that group up.
import ./answers { Answers }
import ./census { Alternative, Census, find_giant, ways_out }
import ./dataset { Dataset }
import ./groups { Cause }
import ./split { Split }
import ./wording { Note, name, names, pair_names, percent, rows }

pub data Giant { note: Note, first_row: Size, ways_out: List<Alternative> }

// The group of each usable row. One that's dropped only for the gap or its period is usable.
spec fn groups_of_usable_rows(split: Split) -> [Size] {
  range_list(0, split.fates.size)
    .filter(row => split.fates[row] is not :dropped(:flawed(_) | :no_time))
    .map(row => split.facts.groups[row])
}

pub fn giant_warning(dataset: Dataset, answers: Answers, split: Split) -> Giant? {
  spec usable = groups_of_usable_rows(split)
  spec is_swallowed = any group in usable {
    100 * usable.count(it => it == group) >= 80 * usable.size
  }

  claim (result is not none) == (usable.size >= 2 and is_swallowed)

  // The facts and the fates agree on which rows are usable.
  spec is_usable = split.facts.usability()
  proof filter_same(
    range_list(0, split.fates.size),
    row => is_usable[row],
    row => split.fates[row] is not :dropped(:flawed(_) | :no_time),
  )

  counted = try find_giant(split.facts)
  columns = answers.linking_columns(dataset)
  is_across = split.facts.links.any(link => link.cause is :pair(_))
  cause = match columns.size {
    0 => "are twins"
    1 => "are tied together by their {names(dataset, columns)}"
    _ if is_across => "are chained together within and across {names(dataset, columns)}"
    else => "are chained together by {names(dataset, columns)}"
  }

  share = percent(counted.largest, counted.row_count)
  outside = (counted.row_count - counted.largest).with_noun("usable row is", "usable rows are")
  Giant {
    note: Note {
      title: "One group swallows nearly everything",
      text: "{rows(counted.largest)}, or {share} of the usable rows, {cause}. They can’t be parted, and {outside} outside that group.",
    },
    first_row: counted.largest_group,
    ways_out: ways_out(split.facts),
  }
}

pub fn name_cause(cause: Cause, dataset: Dataset) -> Text {
  match cause {
    :column(at) => name(dataset, at)
    :pair(pair) => pair_names(dataset, pair)
    :twins => "twins"
  }
}

pub fn describe_way_out(way: Alternative, dataset: Dataset) -> Text {
  link = "{if way.cause is :pair(_) { "across" } else { "by" }} {name_cause(way.cause, dataset)}"
  Census { row_count, group_count, largest, .. } = way.census
  "Without linking {link}, the usable rows would form {wording.groups(group_count)}, the largest with {percent(largest, row_count)} of them."
}
