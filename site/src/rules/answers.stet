// What she has said about how the model will be used. Each answer is none until she gives it.
import ./balance { Share }
import ./dataset { Dataset }
import ./facts { Gap, Time, max_time }
import ./named { Named }
import ./pairs { Pair }
import ./row_answers { Blanks, BlanksAnswer, TwinsAnswer }
import ./times { Dating, day, hour, minute, read_number, show_number, show_stamp, unit }

pub type Purpose = new_cases | forecast

// Whether a column's values will be ones that the model has met, once it's in real use.
pub type Novelty = new | familiar | unsure

pub type Outcome = column(Size) | nothing

// `steps` is for a time column of plain numbers, and the others are for dates.
pub table GapUnit | singular: Str | length: Int {
  minutes         | "minute"      | minute
  hours           | "hour"        | hour
  days            | "day"         | day
  weeks           | "week"        | 7 * day
  steps           | "step"        | unit
}

pub const date_units: List<GapUnit> = [:minutes, :hours, :days, :weeks]

fn GapUnit.phrase(self, amount: Str) -> Text {
  "{amount} {if amount == "1" { @singular } else { @name }}"
}

// `dating` is none for a time column of plain numbers.
pub data Timing { column: Size, dating: Dating?, gap: Gap, unit: GapUnit }
  where (@dating is none) == (@unit is :steps)

// Returns none if the amount is negative, or too large to reckon with.
pub fn gap_of(amount: Int, gap_unit: GapUnit) -> Gap? {
  spec seconds = match gap_unit {
    :steps => 1
    :minutes => 60
    :hours => 3_600
    :days => 86_400
    :weeks => 604_800
  }

  spec millionths = amount * seconds * 1_000_000
  claim if result is some(gap) { gap == millionths } else { not (0 <= millionths <= max_time) }

  Gap.of(try amount.checked_mul(gap_unit.length))
}

pub fn Timing.read(self, cell: Str) -> Time? {
  // The claims about a forecast read her cells with this, so they'd say nothing where it panicked.
  claim never panics
  claim terminates

  if @dating is some(dating) { dating.time_of(cell) } else { read_number(cell) }
}

pub fn Timing.show(self, time: Int) -> Text {
  if @dating is none { show_number(time) } else { show_stamp(time) }
}

// Writes a length of time, rounded down to a tenth of the gap's unit, or of a smaller one if it's
// shorter than that.
pub fn Timing.show_span(self, span: Int) -> Text {
  if @unit is :steps { return @unit.phrase(show_number(span)) }
  if span == 0 { return @unit.phrase("0") }
  fitting = date_units.last_where(it => it.length <= min(span, @unit.length))
    else return "less than a minute"
  fitting.phrase(show_number(span / (fitting.length / 10) * (times.unit / 10)))
}

pub data Answers {
  purpose: Purpose? = none,
  timing: Timing? = none,
  outcome: Outcome? = none,
  novelty: Map<Size, Novelty> = Map(),
  // Whether two columns name the same things. It only counts while they're in question.
  name_the_same: Map<Pair, Bool> = Map(),
  blanks: BlanksAnswer? = none,
  // The columns that only name or number the rows.
  set_aside: List<Size>? = none,
  twins: TwinsAnswer? = none,
  share: Share? = none,
  draw: Int = 1,
  // No question asks for this, so it may stay none.
  named: Named? = none,
}

// The timing is remembered if she changes her purpose, but it only counts in a forecast.
pub fn Answers.forecast_timing(self) -> Timing? {
  if @purpose == :forecast { @timing } else { none }
}

pub fn Answers.is_time_column(self, column: Size) -> Bool { @forecast_timing()?.column == column }

// How a column's dates are read, if it has any. A forecast's time goes by what she said of it, and
// any other column by the page's guess.
pub fn Answers.dating_of(self, column: Size, dataset: Dataset) -> Dating? {
  if @is_time_column(column) and @timing?.dating is some(dating) { return dating }
  dataset.columns[column].dating()
}

pub fn Answers.outcome_column(self) -> Size? {
  if @outcome is some(:column(column)) and not @is_time_column(column) { column } else { none }
}

pub fn Answers.is_time_or_outcome(self, column: Size) -> Bool {
  @is_time_column(column) or @outcome_column() == column
}

// Doubt counts as new, since a needless link costs some freedom but a missing one is a leak.
pub fn Answers.links_by(self, column: Size) -> Bool {
  spec is_time = @purpose == :forecast and @timing?.column == column
  spec is_asked = @novelty.has(column) and not is_time and @outcome != :column(column)
  claim result == (is_asked and @novelty.get(column) != :familiar)

  @novelty.get(column) is some(:new | :unsure) and not @is_time_or_outcome(column)
}

pub fn Answers.linking_columns(self, dataset: Dataset) -> List<Size> {
  claim every at: Size {
    result.has(at) == (at < dataset.columns.size and @links_by(at))
  }

  dataset.columns_where((at, _) => @links_by(at))
}

pub spec fn Answers.has_linking_blanks(self, dataset: Dataset) -> Bool {
  any at, column in dataset.columns { @links_by(at) and column.codes.has(none) }
}

// The linking columns that have a blank.
pub fn Answers.columns_with_blanks(self, dataset: Dataset) -> List<Size> {
  claim every at: Size {
    result.has(at)
      == (dataset.columns.get(at) is some(column) and @links_by(at) and column.codes.has(none))
  }

  claim result.is_empty() == not @has_linking_blanks(dataset)

  @linking_columns(dataset).filter(at => dataset.columns[at].blank_count() > 0)
}

pub fn Answers.answer_blanks(edit self, choice: Blanks, dataset: Dataset) {
  claim @blanks_in(dataset) == choice

  @blanks = BlanksAnswer(choice, @columns_with_blanks(dataset), dataset)
}

// What to do with this table's blanks, if she has been asked about all that are in linking columns.
pub fn Answers.blanks_in(self, dataset: Dataset) -> Blanks? {
  @blanks?.choice_for(@linking_columns(dataset), dataset)
}

pub fn Answers.answer_twins(edit self, are_linked: Bool, dataset: Dataset) {
  claim @links_twins_in(dataset) == are_linked

  @twins = TwinsAnswer(are_linked, dataset)
}

// Whether this table's twins are linked, if she has been asked about all of them.
pub fn Answers.links_twins_in(self, dataset: Dataset) -> Bool? { @twins?.choice_for(dataset) }
