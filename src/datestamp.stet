// Dates and times as OAI-PMH writes them: 2026-07-01 or 2026-07-01T09:30:00Z.
import time
import ./span { Second, Span }

pub const hour = 3600
pub const day = 24 * hour

// The finest range that a catalog can be asked for.
pub table Granularity | seconds: Int {
  day                 | 86_400
  second              | 1
}

// Returns the whole day or the one second that a datestamp names.
pub fn parse(text: Str) -> Span? {
  if time.Date.parse(text) is some(date) {
    midnight = start_of(date)
    return Span { start: midnight, end: midnight + day }
  }

  start = (try time.parse(text)).seconds()
  Span { start, end: start + 1 }
}

pub fn start_of(date: time.Date) -> Second { date.day_number() * day }

pub fn date_of(second: Second) -> time.Date { time.date(Moment.from_seconds(second)) }

pub fn format(second: Second, granularity: Granularity) -> Text {
  match granularity {
    :day => "{date_of(second)}"
    :second => "{time.Timestamp.of(Moment.from_seconds(second))}"
  }
}

// Returns a span's first and last datestamps, since a request includes both of its ends.
pub fn bounds(span: Span, granularity: Granularity) -> (Text, Text) {
  (format(span.start, granularity), format(span.end - 1, granularity))
}
