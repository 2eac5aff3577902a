// Asks which column puts a forecast's rows in order, and how long the gap is.
import ../rules/answers { GapUnit, Timing, date_units, gap_of }
import ../rules/column { Column }
import ../rules/dataset { Dataset }
import ../rules/guesses { time_columns }
import ../rules/prompts { describe_reading }
import ../rules/times { Dating, DayOrder, read_stamp }
import ../study
import ./submit { Submit }

// A column of plain numbers has no order of its own, and its form doesn't ask for one.
fn first_order(column: Column) -> DayOrder { column.dating_as_time?.order else :day_first }

pub view TimingForm(dataset: Dataset) {
  var at: Size = study.answers.timing?.column else time_columns(dataset)[0]
  var order: DayOrder = study.answers.timing?.dating?.order else first_order(dataset.columns[@at])
  var amount: Int? = if study.answers.timing is some(it) { it.gap / it.unit.length } else { 7 }
  var date_unit: GapUnit = if study.answers.timing is some(it) and it.unit is not :steps {
    it.unit
  } else {
    :days
  }

  live cells = dataset.columns[@at].cells
  live dating = dataset.columns[@at].dating_as_time.map(it => Dating { ..it, order: @order })
  live has_dates = @dating is not none
  live unit: GapUnit = if @has_dates { @date_unit } else { :steps }
  live order_matters = @has_dates
    and @cells.any(cell => read_stamp(cell, :day_first) != read_stamp(cell, :month_first))
  live gapless = Timing { column: @at, dating: @dating, gap: 0, unit: @unit }
  live reading = describe_reading(@cells, @gapless)
  live gap = if @amount is some(typed) { gap_of(typed, @unit) } else { none }

  fn submit() {
    timing = Timing { ..@gapless, gap: @gap else return }
    study.answer(it => it.timing = timing)
  }

  <form on.submit={submit()}>
    <label>
      "Time column"
      <select
        aria-label="Time column"
        value={edit @at}
        on.change={@order = first_order(dataset.columns[@at])}
      >
        for choice in time_columns(dataset) {
          <option value="{choice}">{dataset.columns[choice].name}</option>
        }
      </select>
      <small class="reading">{@reading}</small>
    </label>
    if @order_matters {
      <label>
        "03/04/2026 means"
        <select aria-label="03/04/2026 means" value={edit @order}>
          <option value="day_first">"3 April"</option>
          <option value="month_first">"March 4"</option>
        </select>
      </label>
    }
    <div class="gap">
      <label>"Gap" <input inputmode="numeric" value={edit @amount}/></label>
      if @has_dates {
        <select aria-label="Unit" value={edit @date_unit}>
          for choice in date_units { <option value={choice.name}>{choice.name}</option> }
        </select>
      } else {
        <p class="muted">"steps of 1 in that column"</p>
      }
    </div>
    if not @has_dates {
      <small class="muted">"These are plain numbers, so they aren’t read as dates."</small>
    }
    if @gap is none {
      <p class="danger" role="alert">
        "The gap has to be a whole number, from 0 up to a sensible size."
      </p>
    }
    <Submit disabled={@gap is none}>"Continue"</Submit>
  </form>
}
