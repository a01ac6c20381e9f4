// Campuses, dates and replies for the other tests.
import time
import ./campus { Campus }
import ./datestamp
import ./span { Second, Span }

pub const url = "https://etd.example.edu.et/oai"

pub const jimma = Campus {
  name: "jimma",
  url,
  since: time.Date { year: 2026, month: 1, day: 1 },
  cap: 3,
}

pub fn at(stamp: Str) -> Second { range(stamp, stamp).start }

// Both ends are included.
pub fn range(first: Str, last: Str) -> Span {
  Span {
    start: datestamp.parse(first)?.start else panic("that's a datestamp"),
    end: datestamp.parse(last)?.end else panic("that's a datestamp"),
  }
}

pub type DayOfYear = Int where 0 <= it < 365
pub type SecondOfDay = Int where 0 <= it < 86_400

// Datestamps in 2026. No two share a day, so no day fills a reply.
pub fn noons(days: [DayOfYear]) -> List<Second> {
  Set.of(days).keys().map(day => Second(at("2026-01-01T12:00:00Z") + day * datestamp.day))
}

pub fn thesis_xml(identifier: Str, stamp: Str, title: Str) -> Text {
  "<record><header><identifier>{identifier}</identifier><datestamp>{stamp}</datestamp></header>"
    + "<metadata><oai_dc:dc><dc:title>{title}</dc:title></oai_dc:dc></metadata></record>\n"
}

pub fn theses_xml(identifiers: [Str], stamp: Str = "2026-03-01") -> Text {
  identifiers.map(identifier => thesis_xml(identifier, stamp, "Teff")).join("")
}

pub fn withdrawal_xml(identifier: Str, stamp: Str) -> Text {
  "<record><header status='deleted'><identifier>{identifier}</identifier>"
    + "<datestamp>{stamp}</datestamp></header></record>\n"
}

pub fn range_attributes(first: Str, last: Str) -> Text {
  "verb='ListRecords' metadataPrefix='oai_dc' from='{first}' until='{last}'"
}

pub fn envelope_xml(attributes: Str, body: Str, sent: Str = "2026-02-01T12:00:00Z") -> Text {
  "<OAI-PMH xmlns='http://www.openarchives.org/OAI/2.0/'><responseDate>{sent}</responseDate>\n"
    + "<request {attributes}>{url}</request>\n{body}</OAI-PMH>"
}

pub fn list_xml(first: Str, last: Str, records: Str, sent: Str = "2026-02-01T12:00:00Z") -> Text {
  body: Text = if records.is_empty() {
    "<error code='noRecordsMatch'/>"
  } else {
    "<ListRecords>{records}</ListRecords>"
  }

  envelope_xml(range_attributes(first, last), body, sent)
}

// A reply to the first request of 2027-01-08, which is sent at `time` on that day.
pub fn year_xml(records: Str, time: Str = "06:00", last: Str = "2027-01-07") -> Text {
  list_xml("2025-12-31", last, records, sent: "2027-01-08T{time}:00Z")
}

pub fn undated_empty_xml(attributes: Str = "", sent: Str = "2027-01-08T06:00:00Z") -> Text {
  envelope_xml(attributes, "<error code='noRecordsMatch'>No records</error>", sent)
}

// A reply to the request for 2025-12-31 to 2027-01-07, or to the token that it `repeats`.
pub data PageXml {
  theses: List<Int>,
  repeats: Text? = none,
  offers: Text? = none,
  list_size: Int? = none,
  sent: Text = "2027-01-08T06:00:00Z",
  range: (Text, Text) = ("2025-12-31", "2027-01-07"),
  stamp: Text = "2026-03-01",
}

pub fn PageXml.text(self) -> Text {
  var body = @theses.map(number => thesis_xml("oai:{number}", @stamp, "Teff")).join("")
  size: Text = if @list_size is some(count) { " completeListSize='{count}'" } else { "" }
  if @offers is some(token) { body.add("<resumptionToken{size}>{token}</resumptionToken>") }
  attributes: Text = match @repeats {
    some(token) => "verb='ListRecords' resumptionToken='{token}'"
    none => range_attributes(@range.0, @range.1)
  }

  envelope_xml(attributes, "<ListRecords>{body}</ListRecords>", @sent)
}
