// Carries her answers through a change of table.
import ./answers { Answers }
import ./dataset { Dataset }
import ./guesses { time_columns }

// The answers that still apply after she has changed the table. If its columns are others, only the
// value that she named can.
pub fn carry_over(answers: Answers, before: Dataset, after: Dataset) -> Answers {
  named = answers.named?.carried_over(before, answers, after)
  if before.names() != after.names() { return Answers { named } }
  var kept = copy answers
  kept.named = named
  kept.asked = answers.asked.carried_over(before, after)
  kept.novelty.retain((at, _) => after.columns[at].repeats())

  // New times may be written another way, so she has to see how they're read.
  if answers.timing is some(timing)
      and before.columns[timing.column].cells != after.columns[timing.column].cells {
    kept.timing = none
  }

  if time_columns(after).is_empty() and answers.purpose == :forecast { kept.purpose = none }
  kept
}
