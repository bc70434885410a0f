fn hours(from: Int, to: Int) -> Span { Span.between(wrap(from * 60), wrap(to * 60)) }

test "a night runs on past midnight" {
  night = hours(22, 6)
  expect night.length == 480 and night.text() == "22:00–06:00"
  expect night.has(1320) and night.has(1439) and night.has(0) and night.has(359)
  expect not night.has(1319) and not night.has(360)
}

test "a cut trims a span, splits it or removes it" {
  expect hours(22, 6).without(hours(5, 9)) == [hours(22, 5)]
  expect hours(22, 6).without(hours(23, 1)) == [hours(22, 23), hours(1, 6)]
  expect hours(22, 6).without(hours(4, 23)) == [hours(23, 4)]
  expect hours(22, 6).without(hours(6, 22)) == [hours(22, 6)]
  expect hours(22, 6).without(hours(3, 3)).is_empty()
}

test "a time reads back as it's written" (minute: Minute) {
  expect parse_time(time_text(minute)) == minute
}

expect parse_time(each("7:05", " 07.05 ", "705", "0705")) == 425
expect parse_time("7") == 420
expect parse_time(each("24", "24:00", "0")) == 0
expect parse_time(each("", "noon", "7:5", "7:60", "24:01", "25", "-1", "7:05:00")) is none
expect [0, 59, 60, 125].map(length_text) == ["0 min", "59 min", "1 h", "2 h 5 min"]
expect hours(9, 9).text() == "all day"

test "a length reads back from how it's shown, or from its minutes" {
  for minutes in 0..1440 {
    expect parse_length(length_text(minutes)) == minutes and parse_length("{minutes}") == minutes
  }

  expect parse_length(each("22:07", "22h7", " 22H 7m ")) == 1327
}

expect parse_length(each("", "h", "min", "1440", "24 h", "1 h 60", "-1", "1.5 h", "22 7", "soon"))
  is none
