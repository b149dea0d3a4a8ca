fn minutes(line: Str) -> (Int, Int) {
  (span, _) = read_span(line)
  (span.start, span.end)
}

test "times are read on either clock" {
  expect minutes("09:05-10:30") == (545, 630)
  expect minutes("9.05 – 10.30") == (545, 630)
  expect minutes("9 to 10") == (540, 600)
  expect minutes("11:30am-12:15 PM") == (690, 735)
  expect minutes("12am-1am") == (0, 60)
  expect minutes("00:00-24:00") == (0, 1440)
}

test "a start borrows the end's pm only where that fits" {
  expect minutes("1-2:30pm") == (780, 870)
  expect minutes("11-2pm") == (660, 840)
  expect minutes("12-1pm") == (720, 780)
}

test "an end with no am or pm is the first such time after the start" {
  expect minutes("8pm-9") == (1200, 1260)
  expect minutes("9pm-12") == (1260, 1440)
  expect minutes("9pm-7") == (1260, 1860)
  expect minutes("9pm-9") == (1260, 1980)
}

test "a time that may be on either clock isn't guessed" {
  expect read_span("09:00-10pm") fails SpanError.ambiguous
  expect read_span("8pm-08:30") fails SpanError.ambiguous
  expect minutes("09:00-3pm") == (540, 900)
  expect minutes("9pm-07:00") == (1260, 1860)
}

test "an evening that ends in the morning is a night" {
  expect minutes("21:00-07:30") == (1260, 1890)
  expect minutes("9pm-12am") == (1260, 1440)
  expect minutes("15:00-12:00") == (900, 2160)
  expect read_span("14:59-12:00") fails SpanError.backward
  expect read_span("15:00-12:01") fails SpanError.backward
  expect read_span("12:30-1:30") fails SpanError.backward
  expect read_span("16:00-15:00") fails SpanError.backward
  expect read_span("10:00-10:00") fails SpanError.backward
}

expect read_span("9-10 Amara at Zoo").1 == " Amara at Zoo"

test "what isn't a span is refused" {
  for line in ["9:00 Foxes", "9:60-10:00", "9:5-10:00", "25:00-26:00", "13pm-14pm", "900-1000"] {
    expect read_span(line) fails SpanError.unreadable
  }
}

test "every span on the 24-hour clock reads back" (one: u16, other: u16) {
  (start, end) = (Int(min(one % 1440, other % 1440)), Int(max(one % 1440, other % 1440)) + 1)
  line = "{start / 60}:{(start % 60).zero_pad(2)}-{end / 60}:{(end % 60).zero_pad(2)}"
  expect minutes(line) == (start, end)
}

type Notation = twenty_four | am_pm | bare

fn written(minute: Int, notation: Notation) -> Text {
  (hour, past) = (minute / 60 % 24, (minute % 60).zero_pad(2))
  match notation {
    :twenty_four => "{hour.zero_pad(2)}:{past}"
    :am_pm => "{(hour + 11) % 12 + 1}:{past}{if hour < 12 { "am" } else { "pm" }}"
    :bare => "{(hour + 11) % 12 + 1}:{past}"
  }
}

test "a span with am or pm at either end is read as it was meant, or else refused" {
  for start in 0..1440 by 30 {
    for end in start + 30..start + 1440 by 30 {
      for notation in Notation.all {
        for (first, second) in [(notation, Notation.am_pm), (Notation.am_pm, notation)] {
          other = written(if first is :am_pm { end } else { start }, notation)
          is_bare = notation is :bare or (notation is :twenty_four and "10" <= other < "13")

          // Nobody would leave out the am or pm of a time that's twelve hours away.
          if is_bare and end - start >= 720 { continue }

          line = "{written(start, first)}-{written(end, second)}"
          found = minutes(line) catch _ {
            expect notation is not :am_pm or end > 1440 or (end == 1440 and start < 900)
            continue
          }

          expect (line, found) == (line, (start, end))
        }
      }
    }
  }
}

test "an evening or a night with no am or pm is read just when it can mean only one thing" {
  for start in 900..1440 by 15 {
    var meanings = Map<Text, List<Int>>()
    for end in start + 15..=2160 by 15 {
      for notation in [Notation.twenty_four, :bare] {
        // With no am or pm in the span, twelve is noon.
        if notation is :bare and end / 60 == 24 { continue }
        line = "{written(start, :twenty_four)}-{written(end, notation)}"
        meanings.get_or_insert(line, []).push_unique(end)
      }
    }

    for line, ends in meanings {
      found: (Int, Int)? = minutes(line) catch _ { none }
      expected: (Int, Int)? = if ends.size == 1 { (start, ends[0]) } else { none }
      expect (line, found) == (line, expected)
    }
  }
}

test "lengths of time" {
  expect ["20", "20 min", "2h", "1h30", "1 Hour 5 minutes"].map(it => read_duration(it))
    == [20, 20, 120, 90, 65]
  expect ["", "soon", "1.5 h", "20 miles", "-5", "25 h"].all(it => read_duration(it) is none)
}
