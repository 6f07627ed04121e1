// Times in a recording, which are whole milliseconds from its start.

// This is 99:59:59,999, the latest time that a SubRip file can hold.
pub const last_time = 359_999_999

pub type Time = Int where 0 <= it <= last_time

// Writes a time as 01:02:03,456.
pub fn format(time: Time) -> Text {
  whole = time / 1000
  clock = [whole / 3600, whole / 60 % 60, whole % 60].map(part => part.zero_pad(2)).join(":")
  "{clock},{(time % 1000).zero_pad(3)}"
}

// Writes a length of time as 1.250 s.
pub fn in_seconds(length: Time) -> Text { "{length / 1000}.{(length % 1000).zero_pad(3)} s" }

// Reads what `format` writes. Rough files often have a point for the comma, or one digit of hours.
pub fn parse(text: Str) -> Time? {
  (clock, some(fraction)) = text.cut(if text.has(',') { ',' } else { '.' }) else return none
  [hours, minutes, seconds] = clock.split(':').list() else return none
  if fraction.size != 3 { return none }

  whole_minutes = (try field(hours, 99)) * 60 + (try field(minutes, 59))
  Time.of((whole_minutes * 60 + (try field(seconds, 59))) * 1000 + (try field(fraction, 999)))
}

fn field(digits: Str, largest: Int) -> Int? {
  number = try digits.parse_digits(10)
  if number <= largest { number } else { none }
}

expect format(3_723_456) == "01:02:03,456"
expect in_seconds(1050) == "1.050 s"
expect parse("1:02:03.456") == 3_723_456
expect parse("99:59:59,999") == last_time

test "a time that's incomplete or out of range is refused" {
  text = each("", "00:01,000", "00:00:01", "00:00:01,5", "00:60:00,000", "100:00:00,000")
  expect parse(text) is none
}

test "a time reads back as it was written" (time: Time) { expect parse(format(time)) == time }
