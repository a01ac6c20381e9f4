// The name that a request's reply is saved under, such as 2026-01-01_2026-06-30.xml.
import ./datestamp { Granularity }
import ./span { Span }

pub data FileName { range: Span, granularity: Granularity }

pub fn FileName.text(self) -> Text {
  (first, last) = datestamp.bounds(@range, @granularity)
  "{first}_{last}.xml".replace(":", "")  // FAT has no colons.
}

// Only a name that `text` could have written gives a range. Either granularity will do, since the
// campus's may have changed while the reply was on its way.
pub fn parse(name: Str) -> FileName? {
  (first, last) = name.trim_suffix(".xml").cut('_')
  start = (try parse_stamp(first)).start
  end = (try parse_stamp(try last)).end
  if start >= end { return none }

  range = Span { start, end }
  file = FileName { range, granularity: if first.has('T') { :second } else { :day } }
  if file.text() == name { file } else { none }
}

fn parse_stamp(text: Str) -> Span? {
  (date, some(clock)) = text.cut('T') else return datestamp.parse(text)
  datestamp.parse("{date}T{try clock.slice(0, 2)}:{try clock.slice(2, 4)}:{try clock.slice(4, 6)}Z")
}
