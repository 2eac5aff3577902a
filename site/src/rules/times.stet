// Reads dates, times of day and plain numbers, so that a forecast can put rows in order.
import time { Date }
import ./facts { Time }
import ./spacing { tidy }

// How many steps of a Time make a second, or make one of a plain number.
pub const unit = 1_000_000
pub const minute = 60 * unit
pub const hour = 60 * minute
pub const day = 24 * hour

const farthest_behind_utc = 12 * hour

const months: List<Text> = [
  "january", "february", "march", "april", "may", "june",
  "july", "august", "september", "october", "november", "december",
]

// How to read a date such as 03/04/2026.
pub type DayOrder = day_first | month_first

// How a column's dates are read. `has_months` is for a time column whose cells `are_months`.
pub data Dating { order: DayOrder, has_months: Bool = false }

pub fn Dating.read(self, cell: Str) -> Stamp? {
  if @has_months and read_month(cell) is some(date) { return Stamp { date, since_midnight: 0 } }
  read_stamp(cell, @order)
}

pub fn Dating.time_of(self, cell: Str) -> Time? { (try @read(cell)).time() }

// `since_midnight` is in UTC, so a zone's offset can take it outside the date as written. It's none
// for what may be a range, such as 09:00-10:00.
pub data Stamp { date: Date, since_midnight: Int? }

pub fn Stamp.time(self) -> Time? { Time.of(Int(@date.day_number()) * day + try @since_midnight) }

// Reads a number such as -12.5. Digits after the sixth decimal place are ignored.
pub fn read_number(cell: Str) -> Time? {
  text = tidy(cell)
  if text.strip_prefix("-") is some(size) {
    Time.of(-(try millionths(size)))
  } else {
    Time.of(try millionths(text))
  }
}

fn millionths(text: Str) -> Int? {
  (whole, after_point) = text.cut('.')
  fraction = after_point else ""
  if whole.is_empty() and fraction.is_empty() { return none }
  if not fraction.bytes.all(digit => digit.is_digit()) { return none }
  "{whole}{fraction.first_bytes(6).pad_end(6, fill: '0')}".parse_digits(10)
}

// Digits can mean anything, so they're only months if every cell with a digit looks like one.
pub fn are_months(cells: [Text]) -> Bool {
  cells.any(cell => has_digit(cell))
    and cells.all(cell => not has_digit(cell) or read_month(cell) is not none)
}

fn has_digit(text: Str) -> Bool { text.bytes.any(byte => byte.is_digit()) }

// Reads 202603, 03.2026, 03/2026 or 3/2026 as the first day of that month.
fn read_month(cell: Str) -> Date? {
  text = tidy(cell)
  if text.cut('/') is (month, some(year)) and month.size <= 2 { return month_of(year, month) }
  if text.cut('.') is (month, some(year)) and month.size == 2 { return month_of(year, month) }
  if text.size != 6 or text.parse_digits(10) is none { return none }
  month_of(text[..4], text[4..])
}

fn month_of(year: Str, month: Str) -> Date? {
  number = try year.parse_digits(10)
  if year.size != 4 or number is not 1900..=2100 { return none }
  Date.of(number, try month.parse_digits(10), 1)
}

// Reads a date, which may be followed by a time of day and a zone's offset.
pub fn read_stamp(cell: Str, order: DayOrder) -> Stamp? {
  text = tidy(cell).lower_ascii()
  if not text.has(':') {
    return Stamp { date: try read_date(text, order), since_midnight: 0 }
  }

  start = try before_clock(text)
  date = try read_date(text[..start], order)
  clock = text[start + 1..]
  if may_be_range(clock, text[start] == 't') { return Stamp { date, since_midnight: none } }
  Stamp { date, since_midnight: some(try read_zoned_clock(clock)) }
}

// Where the space or the T is that comes before a time of day.
fn before_clock(text: Str) -> Size? {
  text.bytes[..try text.find(':')].find_last_where(byte => byte is ' ' | 't' | 'T')
}

// A date as it's written, less any time of day. Other text is left as it is.
pub fn without_clock(cell: Str) -> Text {
  text = tidy(cell)
  start = before_clock(text) else return cell
  if DayOrder.all.all(order => read_stamp(text, order) is none) { return cell }
  date = text[..start].trim()
  (date.strip_suffix(",") else date.strip_suffix("-") else date).trim()
}

// 09:00-10:00 may be an hour in the morning, or nine o'clock in Hawaii. Either guess could put rows
// out of order, so a minus only starts a zone in the forms that programs write.
fn may_be_range(text: Str, follows_t: Bool) -> Bool {
  (start, some(end)) = text.cut('-') else return false
  if read_clock(start) is none { return false }
  offset = read_offset(end) else return read_clock(end) is not none
  has_seconds = start.bytes.count(byte => byte == ':') > 1
  is_written_as_zone = follows_t or (end.size == 4 and not end.has(':'))
  not (has_seconds or (is_written_as_zone and offset <= farthest_behind_utc))
}

fn read_date(text: Str, order: DayOrder) -> Date? {
  if not has_digit(text) or text.size > 24 { return none }

  // Some tools take eight digits for a number, and put ".0" after it.
  bare = if text.strip_suffix(".0") is some(whole) and whole.parse_digits(10) is not none {
    whole
  } else {
    text
  }

  spaced = bare.replace("-", " ").replace("/", " ").replace(".", " ").replace(",", " ")
  match spaced.words().list() {
    [digits] if digits.size == 8 and digits.parse_digits(10) is some(19_000_000..=21_000_000) =>
      date_of(digits[..4], digits[4..6], digits[6..])
    [year, month] if year.size == 4 and month.size == 2 and text.has('-') =>
      date_of(year, month, "1")
    [month, year] if year.size == 4 and is_month_name(month) => date_of(year, month, "1")
    [year, month, date] if year.size == 4 and not is_month_name(year) => date_of(year, month, date)
    [month, date, year] if is_month_name(month) => date_of(year, month, date)
    [date, month, year] if is_month_name(month) => date_of(year, month, date)
    // Something like 24-03-01 or 1.10.12 could be too many things.
    [_, _, year] if year.size == 2 and not text.has('/') => none
    [date, month, year] if order is :day_first => date_of(year, month, date)
    [month, date, year] => date_of(year, month, date)
    else => none
  }
}

fn date_of(year: Str, month: Str, date: Str) -> Date? {
  month_number = month_named(month) else try month.parse_digits(10)
  Date.of(try read_year(year), month_number, try date.parse_digits(10))
}

// Two digits stand for a year from 1969 to 2068, as they do in POSIX.
fn read_year(text: Str) -> Int? {
  year = try text.parse_digits(10)
  match text.size {
    4 => year
    2 => year + if year < 69 { 2000 } else { 1900 }
    else => none
  }
}

fn month_named(word: Str) -> Int? {
  if word.size < 3 { return none }
  (try months.find_where(name => name.starts_with(word))) + 1
}

fn is_month_name(word: Str) -> Bool { month_named(word) is not none }

fn read_zoned_clock(text: Str) -> Int? {
  if text.cut('+') is (clock, some(offset)) {
    return (try read_clock(clock)) - try read_offset(offset)
  }

  if text.cut('-') is (clock, some(offset)) {
    return (try read_clock(clock)) + try read_offset(offset)
  }

  read_clock(text.strip_suffix("z") else text.strip_suffix("utc") else text)
}

fn read_offset(text: Str) -> Int? {
  claim if result is some(offset) { 0 <= offset < day }

  digits = text.replace(":", "")
  if digits.size is not 2 | 4 { return none }
  number = try digits.pad_end(4, fill: '0').parse_digits(10)
  (hours, minutes) = (number / 100, number % 100)
  if hours > 23 or minutes > 59 { return none }
  hours * hour + minutes * minute
}

fn read_clock(spaced: Str) -> Int? {
  text = spaced.trim()
  if text.strip_suffix("am") is some(clock) { return (try read_digits(clock)) % (12 * hour) }
  if text.strip_suffix("pm") is some(clock) {
    return (try read_digits(clock)) % (12 * hour) + 12 * hour
  }

  read_digits(text)
}

// Reads 9:30, 09:30:15 or 09:30:15.250.
fn read_digits(text: Str) -> Int? {
  (hours_text, some(rest)) = text.trim().cut(':') else return none
  (minutes_text, seconds_text) = rest.cut(':')
  (hours, minutes) = (try hours_text.parse_digits(10), try minutes_text.parse_digits(10))
  seconds = try millionths(seconds_text else "0")
  if hours > 23 or minutes > 59 or seconds > minute { return none }
  hours * hour + minutes * minute + seconds
}

// Writes a time as a date in UTC, with the time of day unless that's midnight.
pub fn show_stamp(time: Int) -> Text {
  date = Date.from_day_number(time.floor_div(day).clamp(-719_528, 2_932_896))
  since_midnight = time.floor_mod(day)
  if since_midnight == 0 { return "{date}" }
  clock = "{(since_midnight / hour).zero_pad(2)}:{(since_midnight % hour / minute).zero_pad(2)}"
  seconds = since_midnight % minute
  if seconds == 0 { return "{date} {clock}" }
  "{date} {clock}:{if seconds < 10 * unit { "0" } else { "" }}{show_number(seconds)}"
}

pub fn show_number(time: Int) -> Text {
  var text = "{time.abs() / unit}.{(time.abs() % unit).zero_pad(6)}"
  while text.ends_with("0") { text.truncate(text.size - 1) }
  "{if time < 0 { "-" } else { "" }}{text.strip_suffix(".") else text}"
}
