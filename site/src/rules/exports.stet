// What she takes away: each row's assignment, and the reasoning.
import csv
import ./advice { Advice }
import ./answers { Answers }
import ./cautions { cautions }
import ./dataset { Dataset }
import ./drop_findings { explain_reason }
import ./fold { Fold }
import ./folding { Folding }
import ./giant_findings { giant_warning }
import ./header { download_header }
import ./reasoning { reasoning }
import ./split { Fate, Split }
import ./verdict_findings { verdict_note }
import ./wording { Note }

pub data Assignment { side: Text, group: Int, reason: Text }

// Whether an assignment names a row's side, and has a reason just if the row was dropped.
spec fn tells(assignment: Assignment, fate: Fate) -> Bool {
  match fate {
    :train => assignment.side == "train" and assignment.reason == ""
    :test => assignment.side == "test" and assignment.reason == ""
    :dropped(_) => assignment.side == "dropped" and assignment.reason != ""
  }
}

// Groups are numbered from 1, in the order that they first appear.
pub fn assignments(dataset: Dataset, split: Split) -> List<Assignment> {
  claim result.size == split.fates.size
  claim every row, it in result { tells(it, split.fates[row]) }
  claim every a, it in result {
    every b, other in result {
      (it.group == other.group) == (split.facts.groups[a] == split.facts.groups[b])
    }
  }

  var numbers = Map<Size, Int>(), found = List<Assignment>()
  for row, fate in split.fates {
    invariant found.size == row
    invariant every done, it in found {
      tells(it, split.fates[done]) and numbers.get(split.facts.groups[done]) == it.group
    }

    invariant every _, number in numbers { number <= numbers.size }
    invariant every a, number in numbers {
      every b, other in numbers {
        if number == other { a == b }
      }
    }

    next_number = numbers.size + 1
    group = numbers.get_or_insert(split.facts.groups[row], next_number)
    reason: Text = if fate is :dropped(why) { explain_reason(why, dataset) } else { "" }
    found.push(Assignment { side: fate.side(), group, reason })
  }

  found
}

// A row's role in each fold, which is empty for a test or dropped row.
pub fn fold_cells(folds: [Fold], row: Size) -> List<Text> {
  claim result.size == folds.size
  claim every at, cell in result {
    match folds[at].roles[row] {
      none => cell == ""
      some(:fit) => cell == "fit"
      some(:validate) => cell == "validate"
      some(:unused) => cell == "unused"
    }
  }

  folds.map(fold => fold.roles[row]?.name else "")
}

// Her table with a column for each fold, and three more. It's for a program to read, so no cell is
// altered.
pub fn split_csv(dataset: Dataset, split: Split, folds: [Fold]) -> Text {
  var writer = csv.Writer.for_programs(',')
  writer.write_row(download_header(dataset, folds.size))
  for row, it in assignments(dataset, split) {
    writer.write_row(dataset.row(row) + fold_cells(folds, row) + [it.side, "{it.group}", it.reason])
  }

  writer.take_text()
}

pub fn reasoning_markdown(
  title: Str,
  dataset: Dataset,
  answers: Answers,
  advice: Advice,
  folding: Folding,
) -> Text {
  var notes: List<Note> = [verdict_note(dataset, answers, advice)]
  if giant_warning(dataset, answers, advice.split) is some(giant) { notes.push(giant.note) }
  notes.append(cautions(advice, folding))
  notes.append(reasoning(dataset, answers, advice, folding))
  "# Training and test split: {title}\n{notes.map(note => "\n## {note.title}\n\n{note.text}\n").join("")}"
}

// Turns "Visits 2026.csv" into "visits-2026".
pub fn file_stem(title: Str) -> Text {
  (stem, _) = title.cut_last('.')
  stem.lower_ascii().words().list().join("-")
}

expect file_stem("Visits 2026.v2.csv") == "visits-2026.v2"
  and file_stem("Skin photos") == "skin-photos"
