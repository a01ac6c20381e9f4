// The name that a request's reply is saved under, such as 2026-01-01_2026-06-30.xml, or
// 2026-01-01_2026-06-30_page2.xml for a later page.
import ./datestamp { Granularity }
import ./span { Span }

pub type PageNumber = Int where it >= 1

pub data FileName { range: Span, granularity: Granularity, page: PageNumber = 1 }

// A catalog may repeat a range that stops inside a day, which a name in days can't show.
pub fn FileName.new(range: Span, granularity: Granularity, page: PageNumber) -> FileName {
  step = granularity.seconds
  start = range.start.floor_div(step) * step
  FileName { range: Span { start, end: range.end.ceil_div(step) * step }, granularity, page }
}

pub fn FileName.is_for(self, range: Span, page: PageNumber) -> Bool {
  self == FileName(range, @granularity, page)
}

pub fn FileName.in_days(self) -> FileName { FileName(@range, :day, @page) }

pub fn FileName.text(self) -> Text {
  (first, last) = datestamp.bounds(@range, @granularity)
  suffix: Text = if @page == 1 { "" } else { "_page{@page}" }
  "{first}_{last}{suffix}.xml".replace(":", "")  // FAT has no colons.
}

// A later page holds only a part of its range, so its name says nothing about those dates.
pub fn FileName.asked(self) -> Span? {
  if @page == 1 { @range } else { none }
}

// Only a name that `text` could have written gives a range. Either granularity will do, since the
// campus's may have changed while the reply was on its way.
pub fn parse(name: Str) -> FileName? {
  (dates, number) = name.trim_suffix(".xml").cut_text("_page")
  page = try PageNumber.of(try (number else "1").to_int())
  (first, last) = dates.cut('_')
  start = (try parse_stamp(first)).start
  end = (try parse_stamp(try last)).end
  if start >= end { return none }

  range = Span { start, end }
  file = FileName { range, granularity: if first.has('T') { :second } else { :day }, page }
  if file.text() == name { file } else { none }
}

fn parse_stamp(text: Str) -> Span? {
  (date, some(clock)) = text.cut('T') else return datestamp.parse(text)
  datestamp.parse("{date}T{try clock.slice(0, 2)}:{try clock.slice(2, 4)}:{try clock.slice(4, 6)}Z")
}
