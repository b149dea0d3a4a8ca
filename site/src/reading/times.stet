// Reads times of day and lengths of time, as people write them.
import unicode
import ../rules/plan { TravelTime, minutes_in_day }

const digits = ascii_set("0123456789")
const letters = ascii_set_where(c => c is 'a'..='z' | 'A'..='Z')
const noon = 12 * 60

// A line that ends before it starts is a night if it starts this late and ends by noon. Otherwise
// it's more likely an afternoon without its "pm", as in 12:30-1:30.
const earliest_night = 15 * 60

// Both are minutes since the day's midnight, so the end of a night is more than a day's worth.
pub data Span { start: Int, end: Int }
  where 0 <= start < minutes_in_day and start < end <= minutes_in_day + noon

// `times` are as they were typed, and need only an am or a pm after them.
pub type SpanError = unreadable | backward | ambiguous | evening_or_night(times: Text)

// Reads the "9:00-10:30" at the start of a line, and returns the rest of the line too.
pub fn read_span(line: Str) -> (Span, Str) {
  (first, middle) = read_time(line) else fail SpanError.unreadable
  after_dash = ["-", "–", "—", "to "].filter_map(dash => middle.trim_start().strip_prefix(dash))
  second_part = after_dash.first() else fail SpanError.unreadable
  (second, rest) = read_time(second_part.trim_start()) else fail SpanError.unreadable

  var start = first.minutes, end = second.minutes

  // A time that lacks the other's am or pm is the nearer of the two that it could be, so "1-2pm"
  // and "1pm-2" are both an hour.
  if second.has_suffix and first.may_be_either() and start + noon < end {
    start = first.twelve_hours_off()
  } else if first.has_suffix
      and second.may_be_either()
      and (end - start).floor_mod(minutes_in_day) > noon {
    end = second.twelve_hours_off()
  }

  if start >= earliest_night and end <= noon {
    // "15:30-6:00" may well end at 18:00, and as a night it would hide one that has no line.
    is_bare = not (first.has_suffix or second.has_suffix or second.has_leading_zero)
    if is_bare and start < end + noon < minutes_in_day {
      fail SpanError.evening_or_night(line.trim_suffix(rest))
    }

    end += minutes_in_day
  }

  if end <= start or start >= minutes_in_day { fail SpanError.backward }
  (Span { start, end }, rest)
}

// Adds an am to a line's times, if they could otherwise be an evening or a night.
pub fn with_night_marked(line: Str) -> Text {
  _ = read_span(line) catch error {
    if error is :evening_or_night(times) { return "{times}am{line.trim_prefix(times)}" }
  }

  line
}

data Time { minutes: Int, has_suffix: Bool, has_leading_zero: Bool }
  where 0 <= minutes <= minutes_in_day

fn Time.may_be_either(self) -> Bool { not @has_suffix and 1 <= @minutes / 60 <= 12 }

// A leading zero suggests the 24-hour clock, so "09:00-10pm" could be one hour or thirteen.
fn Time.twelve_hours_off(self) -> Int {
  if @has_leading_zero { fail SpanError.ambiguous }
  (@minutes + noon) % minutes_in_day
}

fn read_time(text: Str) -> (Time, Str)? {
  (hour_digits, after_hour) = split_run(text, digits)
  if hour_digits.size > 2 { return none }
  hour = try hour_digits.to_int()

  var minute = 0, rest = after_hour
  if after_hour.get(0) is some(':' | '.') and after_hour.get(1)?.is_digit() == true {
    (minute_digits, after_minute) = split_run(after_hour[1..], digits)
    if minute_digits.size != 2 { return none }
    (minute, rest) = (try minute_digits.to_int(), after_minute)
  }

  has_leading_zero = text.starts_with("0")
  if minute > 59 { return none }
  if read_suffix(rest.trim_start()) is some((offset, after_word)) {
    if not 1 <= hour <= 12 { return none }
    minutes = hour % 12 * 60 + minute + offset
    return (Time { minutes, has_suffix: true, has_leading_zero }, after_word)
  }

  if hour * 60 + minute > minutes_in_day { return none }
  (Time { minutes: hour * 60 + minute, has_suffix: false, has_leading_zero }, rest)
}

// Reads an am or a pm as the minutes that it adds. It has to be a whole word, unlike Amélie's.
pub fn read_suffix(text: Str) -> (Int, Str)? {
  (word, rest) = split_run(text, letters)
  if rest.chars.first() is some(next) and unicode.is_word_char(next) { return none }
  match word.lower_ascii() {
    "am" => (0, rest)
    "pm" => (noon, rest)
    else => none
  }
}

// Reads "20", "20 min", "1h30" or "1 hour 30 minutes".
pub fn read_duration(text: Str) -> TravelTime? {
  (count, unit, rest) = try read_amount(text)
  if unit is "h" | "hr" | "hrs" | "hour" | "hours" {
    minutes = if rest.is_blank() { 0 } else { try read_minutes(rest) }
    return TravelTime.of(count * 60 + minutes)
  }

  TravelTime.of(try read_minutes(text))
}

fn read_minutes(text: Str) -> u16? {
  (count, unit, rest) = try read_amount(text)
  if not (unit is "" | "m" | "min" | "mins" | "minute" | "minutes") { return none }
  if rest.is_blank() { u16.of(count) } else { none }
}

fn read_amount(text: Str) -> (Int, Text, Str)? {
  (number, after_number) = split_run(text.trim_start(), digits)
  (unit, rest) = split_run(after_number.trim_start(), letters)
  (try u16.of(try number.to_int()), unit.lower_ascii(), rest)
}

fn split_run(text: Str, set: AsciiSet) -> (Str, Str) {
  end = text.bytes.skip(0, set)
  (text[..end], text[end..])
}
