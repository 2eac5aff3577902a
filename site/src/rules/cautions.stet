// The warnings that don't stop a split from being used.
import ./advice { Advice }
import ./fold_findings { point_to_folds }
import ./folding { Folding }
import ./outcome_findings { one_sided_warning }
import ./wording { Note, percent }

// A score from fewer groups than this says as much about those groups as about the model.
const enough_test_groups = 5
const heavy_loss_percent = 25

pub fn cautions(advice: Advice, folding: Folding) -> List<Note> {
  split = advice.split
  var notes = List<Note>()
  if one_sided_warning(split, advice.goal.strata) is some(note) { notes.push(note) }
  test_groups = split.group_count(:test)
  if 0 < test_groups < enough_test_groups {
    remedy = point_to_folds(folding).map(folds => " Also cross-validate, with {folds}.") else ""
    notes.push(Note {
      title: "The test rests on just {wording.groups(test_groups)}",
      text: "Expect the score to swing with which are tested.{remedy}",
    })
  }

  if split.dropped_count() * 100 >= split.fates.size * heavy_loss_percent {
    notes.push(Note {
      title: "{percent(split.dropped_count(), split.fates.size)} of the rows are dropped",
      text: "Check that those which are left still stand for real use. Each dropped row is listed with its reason.",
    })
  }

  notes
}
