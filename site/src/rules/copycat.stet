// A model that learns nothing. It copies the outcome of the most similar training row, so it shows
// how far near twins alone can lift a score.
import ./amounts { read_amounts }
import ./answers { Answers }
import ./column { Column }
import ./dataset { Dataset }
import ./sampling { sample_positions }
import ./split { Fate, rows_fated }
import ./strata { Strata }
import ./times { Dating }

// These keep it quick on a large table.
const most_features = 16
const most_tested = 200

// Each row is `width` numbers. Two that are 1 or more apart count as wholly different.
pub type Copycat { width: Size, features: List<F64> }

pub data Score { right: Int, tried: Int }

// It isn't shown the identifiers or the columns that link rows, since a real model wouldn't be.
// Returns none if there's no outcome, or nothing to predict it from.
pub fn Copycat.of(dataset: Dataset, answers: Answers) -> Copycat? {
  outcome = try answers.outcome_column()
  var shown = dataset.columns_where((at, _) => {
    at != outcome and not answers.links_by(at) and not dataset.only_names_rows(at)
  })

  shown.truncate(most_features)
  if shown.is_empty() { return none }
  columns = shown.map(at => feature_of(dataset.columns[at], answers.dating_of(at, dataset)))
  var features = List<F64>()
  for row in 0..dataset.row_count() {
    for column in columns { features.push(column[row]) }
  }

  Copycat { width: shown.size, features }
}

const missing = -1000.0

fn feature_of(column: Column, dating: Dating?) -> List<F64> {
  if dating is some(it) {
    return scaled(column.cells.map(cell => F64(try it.time_of(cell))))
  }

  if column.kind is :numbers { return scaled(read_amounts(column.cells)) }
  column.codes.map(code => if code is some(known) { F64(known) } else { missing })
}

// Scales numbers so that four standard deviations make 1.
fn scaled(amounts: [F64?]) -> List<F64> {
  known = amounts.filter_map(amount => amount)
  mean = known.sum() / F64(known.size)
  spread = 4.0 * (known.sum(it => (it - mean) * (it - mean)) / F64(known.size)).sqrt()
  amounts.map(amount => if amount is some(it) and spread > 0.0 {
    (it - mean) / spread
  } else {
    missing
  })
}

pub fn Copycat.score(self, fates: [Fate], strata: Strata) -> Score {
  trained = rows_fated(:train, fates)
  tested = tested_rows(fates)
  right = tested.count(row => strata.of_row[@nearest(row, trained)] == strata.of_row[row])
  Score { right, tried: tested.size }
}

fn Copycat.nearest(self, row: Size, trained: [Size]) -> Size {
  own = @features[row * @width..(row + 1) * @width]
  var best = trained[0], least = F64(@width) + 1.0
  for other in trained {
    var distance = 0.0, at = 0
    while at < @width and distance < least {
      distance += min(1.0, (own[at] - @features[other * @width + at]).abs())
      at += 1
    }

    if distance < least { (best, least) = (other, distance) }
  }

  best
}

// The score for always giving the outcome that's commonest in training.
pub fn guessing_score(fates: [Fate], strata: Strata) -> Score {
  var counts = List.filled(strata.labels.size, 0)
  for row in rows_fated(:train, fates) {
    if strata.of_row[row] is some(outcome) { counts[outcome] += 1 }
  }

  guess = counts.find(counts.max() else 0)
  tested = tested_rows(fates)
  Score { right: tested.count(row => strata.of_row[row] == guess), tried: tested.size }
}

fn tested_rows(fates: [Fate]) -> List<Size> {
  all = rows_fated(:test, fates)
  sample_positions(all.size, most_tested).map(at => all[at])
}
