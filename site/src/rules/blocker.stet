// Finds what stops even one row from going on each side, if anything does.
import ./facts { Facts }
import ./split { Split }

// Why there's no way to put even one row on each side.
pub type Blocker = no_usable_rows | one_group | too_brief

// Whether every split that keeps the page's rules leaves a side empty.
pub spec fn cannot_be_split(facts: Facts) -> Bool {
  every split: Split {
    if split.facts == facts { not (split.fates.has(:train) and split.fates.has(:test)) }
  }
}

data Dated { time: Int, group: Size }

pub fn find_blocker(facts: Facts) -> Blocker? {
  claim if result is not none { cannot_be_split(facts) }

  rows = List.filled_by(facts.row_count(), row => Size(row)).filter(row => facts.is_usable(row))
  first = rows.first() else return :no_usable_rows
  if rows.all(row => facts.groups[row] == facts.groups[first]) { return :one_group }
  forecast = try facts.forecast
  dated = rows.map(row => Dated {
    time: forecast.times[row] else panic("a usable row has a time"),
    group: facts.groups[row],
  })

  if spans(dated, forecast.least_lead()) { none } else { :too_brief }
}

fn can_precede(trained: Dated, tested: Dated, lead: Int) -> Bool {
  trained.group != tested.group and tested.time - trained.time >= lead
}

// Whether some row comes long enough after one of another group. If any two do, then two do of
// which one is the earliest or the latest of all.
fn spans(rows: [Dated], lead: Int) -> Bool {
  claim result == any trained in rows {
    any tested in rows {
      trained.group != tested.group and tested.time - trained.time >= lead
    }
  }

  earliest = rows.min_by(row => row.time) else return false
  latest = rows.max_by(row => row.time) else return false
  rows.any(row => can_precede(earliest, row, lead) or can_precede(row, latest, lead))
}
