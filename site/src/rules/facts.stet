// All that a split depends on, once the table has been read and the questions answered.
import ./groups { Link, find_groups, is_forced, respects_all }

// Times and gaps count in millionths, of a second or of whatever the time column counts. The limit
// leaves room to add any two.
pub const max_time = 4_000_000_000_000_000_000

pub type Time = Int where -max_time <= it <= max_time
pub type Gap = Int where 0 <= it <= max_time

// A forecast's cutoff is the time at which its test period starts. Any other split has no times,
// so it takes this as its cutoff, and all of its rows count as being in that period.
pub const no_cutoff: Time = 0

pub data Forecast { times: List<Time?>, gap: Gap }

// Even with no gap, a training row has to come strictly before a test row.
pub fn Forecast.least_lead(self) -> Int { max(@gap, 1) }

// Whether a row at `time` comes a whole gap before `start`, and so could be learned from. It's
// inline because the search asks this of every row, at every cutoff.
pub inline fn Forecast.is_gap_before(self, time: Time, start: Time) -> Bool {
  claim result == (time < start and start - time >= @gap)

  time <= start - @least_lead()
}

// What's wrong with a row that can't go on either side.
pub type Flaw = ragged | no_outcome | blank(column: Size)

pub type Facts {
  pub readonly flaws: List<Flaw?>,
  pub readonly links: List<Link>,
  pub readonly forecast: Forecast?,
  // Whether each row has the value that she named for the test. It's empty if she named none.
  pub readonly named: List<Bool>,
  // Each row's group, which is known by its first row. Flawed rows still link others together.
  pub readonly groups: List<Size>,
}
  claim @groups.size == @flaws.size
  claim @named.is_empty() or @named.size == @flaws.size
  claim every row, first in @groups { first <= row }
  claim every link in @links { link.codes.size == @flaws.size }
  claim respects_all(@groups, @links)
  claim is_forced(@groups, @links)
  claim if @forecast is some(forecast) { forecast.times.size == @flaws.size }

pub fn Facts.new(
  take flaws: List<Flaw?>,
  take links: List<Link>,
  take forecast: Forecast?,
  take named: List<Bool> = [],
) -> Facts {
  require links.all(link => link.codes.size == flaws.size)
  require forecast is none or forecast?.times.size == flaws.size
  require named.is_empty() or named.size == flaws.size
  claim result.flaws == flaws and result.links == links and result.forecast == forecast
  claim result.named == named

  groups = find_groups(flaws.size, links)
  Facts { flaws, links, forecast, named, groups }
}

pub fn Facts.row_count(self) -> Size { @flaws.size }

// A row's time, if this is a forecast and the row has one.
pub fn Facts.time_of(self, row: Size) -> Time? {
  forecast = try @forecast
  forecast.times[row]
}

// Whether a row could go on some side.
pub fn Facts.is_usable(self, row: Size) -> Bool {
  @flaws[row] is none and (@forecast is none or @time_of(row) is not none)
}

pub fn Facts.usable_rows(self) -> List<Size> {
  List.filled_by(@row_count(), row => Size(row)).filter(row => @is_usable(row))
}

// Whether each row is usable.
pub fn Facts.usability(self) -> List<Bool> {
  List.filled_by(@row_count(), row => @is_usable(Size(row)))
}

pub fn Facts.is_named(self, row: Size) -> Bool { @named.get(row) == true }

// Whether a row has to be tested: it's named, usable, and in a forecast not before the cutoff.
pub fn Facts.is_due(self, row: Size, cutoff: Time) -> Bool {
  @is_named(row) and @is_usable(row) and (@time_of(row) else cutoff) >= cutoff
}

// Whether her choice holds a group in the test. A named row that's dropped holds none.
pub spec fn Facts.holds(self, group: Size, cutoff: Time) -> Bool {
  any row, its in @groups { its == group and @is_due(row, cutoff) }
}

pub fn Facts.held_groups(self, cutoff: Time) -> Set<Size> {
  claim every group: Size { result.has(group) == @holds(group, cutoff) }

  var held = Set<Size>()
  for row, _ in @named {
    if @is_due(row, cutoff) { held.add(@groups[row]) }
  }

  held
}
