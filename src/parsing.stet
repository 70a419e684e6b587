// Parses one line of `SERIES TIME VALUE`, for both `add` and `merge`.
import time
import ./readings { Reading }

// This allows for a robot whose clock is set to the wrong time zone.
const max_time_ahead = 24h

const byte_order_mark = "\u{feff}"

pub table LineError | message: Str {
  unfinished        | "it has no newline, so the input may have been cut off"
  not_utf8          | "it isn't UTF-8"
  wrong_fields      | "expected SERIES TIME VALUE"
  bad_name          | "the series' name has a control character"
  invisible_in_name | "the series' name has an invisible character"
  bad_time          | "expected a time such as 2026-03-01T06:30:00Z"
  bad_value         | "expected a number as the value"
  in_future         | "the time is more than a day in the future"
  out_of_order      | "the time isn't after that of the series' previous line"
  conflict          | "it's in conflict with an earlier line for the same series and time"
}

// A soft hyphen, a zero-width space, a word joiner or a byte-order mark. The joiners U+200C and
// U+200D aren't among them, since some languages need those to spell a name.
fn is_invisible(c: Char) -> Bool { c is '\u{ad}' | '\u{200b}' | '\u{2060}' | '\u{feff}' }

// A line whose name and time have been parsed. Its value is still text, since a merge allows `-`.
pub data Line { name: Str, time: Moment, value_text: Str }

// Only a line that stores a value is compared with the machine's clock. A withdrawal isn't, since
// its reading may have been stored while that clock was wrong.
pub fn Line.reading(self, now: Moment) -> Reading {
  if @time > now + max_time_ahead { fail LineError.in_future }
  value = @value_text.to_float() else fail LineError.bad_value
  Reading { time: @time, value }
}

// Takes a line as it arrived, with its ending if it has one. Returns none if it's blank.
pub fn parse_line(line: [u8]) -> Line? {
  decoded = line.utf8()
  if decoded is some(all) and all.is_blank() { return none }  // A byte-order mark counts as blank.
  if line.last() != '\n' { fail LineError.unfinished }
  var text = decoded else fail LineError.not_utf8

  // Files that were joined may each bring a mark, even the empty ones.
  while text.strip_prefix(byte_order_mark) is some(rest) { text = rest }
  [name, time_text, value_text] = text.words().list() else fail LineError.wrong_fields
  if not name.is_ascii() and name.chars.any(is_invisible) { fail LineError.invisible_in_name }
  if name.chars.any(c => c.is_unsafe_to_print()) { fail LineError.bad_name }
  taken_at = time.parse(time_text) else fail LineError.bad_time
  Line { name, time: taken_at, value_text }
}
