// Puts the folds, their warnings and a refusal into words.
import ./answers { Answers, Timing }
import ./findings { Note }
import ./folding { Refusal }
import ./rolling { EmptySide }
import ./wording

pub fn refusal_note(refusal: Refusal, answers: Answers) -> Note {
  why = match refusal.hitch {
    :too_few_groups(found) =>
      "Training has only {wording.groups(found)}, and each fold needs one of its own to validate."
    :empty_side(side) =>
      explain_empty_side(side, answers.forecast_timing() else panic("only a forecast rolls"))
  }

  offer: Text = if refusal.offer is some(count) {
    "The largest smaller number that works is {count}."
  } else {
    "No smaller number works."
  }

  Note {
    title: "{refusal.count} folds can’t be made",
    text: "{why} {offer} The split can still be downloaded, with no folds.",
  }
}

fn explain_empty_side(side: EmptySide, timing: Timing) -> Text {
  (fold, start) = ("Fold {side.number}", timing.show(side.start))
  lead = if timing.gap > 0 { "a whole gap before" } else { "before" }
  match side.lack {
    :nothing_to_fit => "{fold} would have nothing to fit, since its period would start at {start}, and no training row comes {lead} that."
    :nothing_to_validate => "{fold} would have nothing to validate, since its period and the next would both start at {start}."
    :one_group => "{fold} would have an empty side, since all the rows that it could fit or validate are in one group."
  }
}
