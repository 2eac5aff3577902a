fn shown(cell: Str, order: DayOrder = :day_first) -> Text? {
  show_stamp(try (try read_stamp(cell, order)).time())
}

test "a date reads the same however it's written" {
  cell = each(
    "2026-03-05",
    "2026/3/5",
    " 20260305 ",
    "5 Mar 2026",
    "05-MAR-26",
    "March 5, 2026",
    "5/3/2026",
    "5/3/26",
    "05.03.2026",
    "2026-03-05T00:00:00Z",
    "5 Mar 2026 12:00 AM",
  )
  expect shown(cell) == "2026-03-05"
}

expect shown("5/3/2026", order: :month_first) == "2026-05-03"
expect shown("June 5, 2026") == "2026-06-05"
expect shown("2026-03") == "2026-03-01" and shown("Sept 2026") == "2026-09-01"
expect shown("31/12/69") == "1969-12-31"

test "a time of day is brought to UTC" {
  expect shown("2026-03-05 9:30") == "2026-03-05 09:30"
  expect shown("2026-03-05T01:00:05.25+02:00") == "2026-03-04 23:00:05.25"
  expect shown("2026-03-05 22:00:00 -0330") == "2026-03-06 01:30"
  expect shown("5/3/2026 12:15 pm") == "2026-03-05 12:15"
  expect shown("5/3/2026 1:15:00 PM") == "2026-03-05 13:15"
}

test "what isn't plainly a date is refused" {
  cell = each(
    "",
    "soon",
    "2026",
    "2026.05",
    "2026-02-30",
    "13/13/2026",
    "24-03-01",
    "1.10.12",
    "12:30",
    "2026-03-05 25:00",
    "2026-03-05 10:00 EST",
    "2026-03-05 10:00+24:00",
    "2026-03-05 10:00-0160",
    "12345678",
    "P-10-2026",
  )
  expect shown(cell) is none
}

test "a number is read exactly" {
  expect read_number("12") == 12_000_000 and read_number(" -0.5") == -500_000
  expect read_number(".25") == 250_000 and read_number("0.30000000000000004") == 300_000
  expect read_number(each("", ".", "-", "1,5", "1e3", "--1", "1.2.3", "99999999999999999")) is none
}

test "a number reads back as it's shown" (time: Time) {
  expect read_number(show_number(time)) == time
}

test "a moment reads back as it's shown" (date: Date, seconds: u16, fraction: u16) {
  time = Int(date.day_number()) * day + Int(seconds) * unit + fraction
  expect read_stamp(show_stamp(time), :month_first)?.time() == time
}

type Year = Int where 1969 <= it <= 2068
type Month = Int where 1 <= it <= 12
type DayOfMonth = Int where 1 <= it <= 31
type Hour = Int where 0 <= it <= 23
type Sixtieth = Int where 0 <= it <= 59

const short_months = "Jan Feb Mar Apr May Jun Jul Aug Sep Oct Nov Dec"

// std reads RFC 3339 with none of this file's code, so it also knows which dates don't exist.
fn by_std(stamp: Str) -> Int? { (try time.parse(stamp)).ms() * 1000 }

test "each way of writing a date gives the time that std reads from its standard form" (
  year: Year,
  date: DayOfMonth,
) {
  for at, name in short_months.words().list() {
    (mm, dd, yy) = ((at + 1).zero_pad(2), date.zero_pad(2), (year % 100).zero_pad(2))
    expected = by_std("{year}-{mm}-{dd}T00:00:00Z")
    for order in DayOrder.all {
      pair = if order is :day_first { "{date}/{at + 1}" } else { "{at + 1}/{date}" }
      for cell in [
        "{year}-{mm}-{dd}",
        "{year}{mm}{dd}",
        "{year}{mm}{dd}.0",
        "{date} {name} {year}",
        "{name} {date}, {year}",
        "{dd}-{name}-{yy}",
        "{pair}/{year}",
        "{pair}/{yy}",
      ] {
        expect read_stamp(cell, order)?.time() == expected
      }
    }
  }
}

test "each way of writing a time of day does too" (
  month: Month,
  clock: (Hour, Sixtieth, Sixtieth),
  offset: (Hour, Sixtieth),
  is_east: Bool,
) {
  date = "2026-{month.zero_pad(2)}-01"
  past_the_hour = "{clock.1.zero_pad(2)}:{clock.2.zero_pad(2)}.125"
  standard = "{date}T{clock.0.zero_pad(2)}:{past_the_hour}"
  twelve_hour =
    "{date} {(clock.0 + 11) % 12 + 1}:{past_the_hour} {if clock.0 < 12 { "AM" } else { "PM" }}"
  zone = "{if is_east { "+" } else { "-" }}{offset.0.zero_pad(2)}:{offset.1.zero_pad(2)}"
  for local in [standard, twelve_hour] {
    for (written, meant) in [
      ("", "Z"),
      (" UTC", "Z"),
      (zone, zone),
      (" {zone.replace(":", "")}", zone),
    ] {
      expected = by_std("{standard}{meant}") else panic("that's RFC 3339")
      expect read_stamp("{local}{written}", :day_first)?.time() == expected
    }
  }
}

fn clock_of(time: (Hour, Sixtieth)) -> Text { "{time.0.zero_pad(2)}:{time.1.zero_pad(2)}" }

test "a range keeps its day, but is never read as one moment" (
  start: (Hour, Sixtieth),
  end: (Hour, Sixtieth),
) {
  (from, to) = (clock_of(start), clock_of(end))
  for range in [
    "{from}-{to}",
    "{from} - {to}",
    "{from} -{to}",
    "{from}:00-{to}:00",
    "{from}-{end.0.zero_pad(2)}",
    "{start.0}:00-{end.0}:30",
    "{start.0 % 12 + 1}:00am-{end.0 % 12 + 1}:30",
  ] {
    stamp = read_stamp("5 Mar 2026 {range}", :day_first)
    expect stamp?.time() is none and stamp?.date == Date { year: 2026, month: 3, day: 5 }
  }
}

test "with no seconds, a minus starts a zone if it's written as one and some place has it" (
  clock: (Hour, Sixtieth),
  hours_behind: Hour,
) {
  (local, hours) = (clock_of(clock), hours_behind.zero_pad(2))
  expected = if hours_behind <= 12 { by_std("2026-03-05T{local}:00-{hours}:00") } else { none }
  for cell in ["2026-03-05T{local}-{hours}:00", "2026-03-05 {local} -{hours}00"] {
    expect read_stamp(cell, :day_first)?.time() == expected
  }
}

test "no text makes a reader panic" (before: Text, after: Text) {
  _ = read_number(before)
  _ = shown("{before}:{after}")
  _ = shown("2026-03-05 {before}:{after}")
  _ = shown(before)
}
