// The folds that she asked for: their picture, their warnings and what each one holds.
import fields
import extra/data_table
import ../rules/advice { Advice }
import ../rules/fold { Fold }
import ../rules/fold_findings { fold_warnings, time_phrases, validated_outcomes }
import ../rules/fold_tally { Part, Tally, tally_folds }
import ../rules/wording { rows }
import ../study
import ./checks { drawn_column }
import ./fold_chart { FoldChart }
import ./warning { Warning }

pub view Folds(folds: [Fold], advice: Advice) {
  live tallies = tally_folds(folds, advice.split, advice.goal.strata)
  live warnings = fold_warnings(@tallies, advice)

  <section class="folds sheet">
    <h2>"{folds.size} folds of the training rows"</h2>
    <FoldChart folds={folds} split={advice.split}/>
    for note in @warnings { <Warning note={note}/> }
    <Figures tallies={@tallies} advice={advice}/>
  </section>
}

// The rest of a line is drawn from its fold's tally.
data Line { number: Int }
Line is fields.Fields

fn figure_columns(has_outcome: Bool, is_forecast: Bool) -> List<data_table.Column> {
  var columns: List<data_table.Column> = [
    drawn_column("number", "Fold"),
    drawn_column("fitted", "Fits"),
    drawn_column("validated", "Validates"),
  ]

  if has_outcome { columns.push(drawn_column("outcomes", "Outcomes validated")) }
  if is_forecast { columns.push(drawn_column("unused", "Unused")) }
  columns
}

view Figures(tallies: [Tally], advice: Advice) {
  live lines = tallies.map(tally => Line { number: tally.number })
  live columns = figure_columns(
    study.answers.outcome_column() is not none,
    advice.split.facts.forecast is not none,
  )
  live table = data_table.table(@lines, line => "{line.number}", @columns)

  <data_table.Table table={@table} label="Folds">
    view cell(line, field) {
      tally = tallies.get(line.number - 1) else return

      match field {
        "fitted" => <PartFigures part={tally.fitted} class="fitted"/>
        "validated" => <PartFigures part={tally.validated} class="validated"/>
        "outcomes" => <ul class="outcomes">
          for at, (label, count) in validated_outcomes(tally, advice) key at {
            <li>{label} <small class="muted">" ×{count.with_commas()}"</small></li>
          }
        </ul>
        "unused" => <span class="unused">{rows(tally.unused)}</span>
        else => <span class="name">"Fold {line.number}"</span>
      }
    }
  </data_table.Table>
}

view PartFigures(part: Part, ...span) {
  <span ...>
    "{rows(part.rows)} in {wording.groups(part.groups)}"
    <small class="times muted">
      for phrase in time_phrases(part, study.answers) { " " <span>{phrase}</span> }
    </small>
  </span>
}
