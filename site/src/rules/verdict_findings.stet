// Puts the verdict into words, with whatever stands in the way of a balanced split, or of any.
import ./advice { Advice }
import ./answers { Answers }
import ./blocker { Blocker, Clash, cannot_be_split, none_is_workable }
import ./dataset { Dataset }
import ./drop_findings { describe_drops }
import ./named { Named }
import ./obstacle { Obstacle, none_is_balanced }
import ./outcome_findings { balanced_parts, describe_merging }
import ./plan { Goal }
import ./sides { is_balanced_split }
import ./split { Split }
import ./strata { Strata }
import ./wording { Note, name, percent, quoted, rows }

pub fn verdict_note(dataset: Dataset, answers: Answers, advice: Advice) -> Note {
  claim (result.title == "A balanced split is possible")
    == (is_balanced_split(advice.split, advice.goal) and advice.split.keeps_choice())
  claim if result.title.starts_with("No balanced split is possible") {
    none_is_balanced(advice.split.facts, advice.goal)
  }

  spec blames_table = result.title == "This table can’t be split without a leak"
  spec blames_choice = result.title.starts_with("No split is possible")
  claim (blames_table or blames_choice) == none_is_workable(advice.split.facts)
  claim if blames_table { cannot_be_split(advice.split.facts) }
  claim if not advice.split.facts.named.has(true) {
    blames_table == cannot_be_split(advice.split.facts)
  }

  (trained, tested) = (advice.split.count(:train), advice.split.count(:test))
  achieved = "{percent(tested, trained + tested)} of the rows that it keeps"
  closest = "The closest one found still keeps linked rows together, and tests on {achieved}."
  value = answers.named?.label(dataset)
  in_test = value.map(it => " with {it} in the test") else ""
  var note = match advice.verdict {
    :balanced => Note {
      title: "A balanced split is possible",
      text: "It tests on {achieved}{balanced_outcomes(dataset, answers, advice.goal.strata)}.",
    }
    :unbalanced(obstacle) => Note {
      title: "No balanced split is possible{in_test}",
      text: "{explain_obstacle(obstacle, advice.goal, value)} {closest}",
    }
    :shifted => Note {
      title: "The split is the right size{in_test}, but its outcomes shift",
      text: "It tests on {achieved}, and those have another mix of outcomes than training has. If that’s a change over time, real use will meet it too, so it’s no reason to shuffle.",
    }
    :not_found => Note {
      title: "No balanced split was found{in_test}",
      text: "Not every choice could be tried, so one may exist. {closest}",
    }
    :no_split(blocker) => return Note {
      title: if blocker is :choice(_) {
        "No split is possible{in_test}"
      } else {
        "This table can’t be split without a leak"
      },
      text: explain_blocker(blocker, dataset, answers, advice.split),
    }
  }

  if describe_merging(dataset, answers, advice.goal.strata) is some(it) { note.text.add(" {it}") }
  note
}

fn balanced_outcomes(dataset: Dataset, answers: Answers, strata: Strata) -> Text {
  if strata.merging is not :unmerged { return "" }
  column = answers.outcome_column() else return ""
  ", and on a fair share of each {name(dataset, column)}"
}

fn explain_obstacle(obstacle: Obstacle, goal: Goal, named_value: Text?) -> Text {
  share = goal.share
  proviso = named_value.map(it => " once {it} is tested") else ""
  match obstacle {
    :sizes(wanted) => "A test of about {share}% needs from {wanted.low.with_commas()} to {rows(wanted.high)}, and no set of whole groups adds up to that{proviso}."
    :outcome(label, 1, _) =>
      "Only one row has the outcome {quoted(label)}, so it can’t be on both sides."
    :outcome(label, count, 1) => "All {rows(count)} with the outcome {quoted(label)} are in one group, so they can’t be on both sides."
    :outcome(label, count, holders) => "The {rows(count)} with the outcome {quoted(label)} are in {wording.groups(holders)}, and no set of those holds about {share}% of them{proviso}."
    :combination => "Every set of whole groups was tried, and none has both the right size and a fair share of {balanced_parts(goal.strata)}{proviso}."
  }
}

fn explain_blocker(blocker: Blocker, dataset: Dataset, answers: Answers, split: Split) -> Text {
  match blocker {
    :no_usable_rows => "Every row had to be dropped. {describe_drops(dataset, split)}"
    :one_group => "All the usable rows are in one group, so nothing is left to test on. It needs rows from a separate source."
    :too_brief => "No row comes a whole gap after one that it isn’t linked to. It needs a shorter gap, or a longer record."
    :choice(clash) =>
      explain_clash(clash, answers.named else panic("a clash is with a choice"), dataset, split)
  }
}

fn explain_clash(clash: Clash, named: Named, dataset: Dataset, split: Split) -> Text {
  value = named.phrase(dataset)
  match clash {
    :all_dropped => "No row with {value} can be tested, since every one had to be dropped. {describe_drops(dataset, split, only_named: true)}"
    :nothing_to_train => "Every usable row has {value}, or is linked to one that has, so this leaves nothing to train on."
    :too_early => "No row with {value} can be tested, since even the latest leaves nothing to train on. Training needs a row without that value, which comes a whole gap earlier and isn’t linked to those that are tested."
  }
}
