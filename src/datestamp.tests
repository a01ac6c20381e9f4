test "a date is a whole day, and a time is one second" {
  expect parse("1970-01-02") == Span { start: 86_400, end: 172_800 }
  expect parse("1970-01-01T00:01:00Z") == Span { start: 60, end: 61 }
  expect parse("1970-01-01T03:01:00+03:00") == Span { start: 60, end: 61 }
  expect parse(each("", "2026", "2026-02-30", "2018-13-05", "2026-01-01T10:00:00")) is none
}

test "datestamps read back, to the ends of the calendar" {
  date = each("0000-01-01", "1969-12-31", "2024-02-29", "9999-12-31")
  expect parse(date).map(span => bounds(span, :day)) == ("{date}", "{date}")
  last_second = "{date}T23:59:59Z"
  expect parse(last_second).map(span => bounds(span, :second)) == (last_second, last_second)
}
