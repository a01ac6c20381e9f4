// What the operator says about each campus's catalog, in campuses.json.
import json { Json }
import time
import ./datestamp { Granularity, day, hour }
import ./renaming { Renaming }
import ./reply { Reply }
import ./span { Second, Span }

const name_characters = ascii_set("abcdefghijklmnopqrstuvwxyz0123456789-")

// A name is also a folder's name.
pub type Name = Text
  where not it.is_empty() and it.bytes.all(byte => name_characters.has(byte)),
    "must be lower-case letters, digits and hyphens"

pub type BaseUrl = Text where is_base_url(it), "must be an http or https address with no query"

// The most records that a catalog puts in one reply. With a cap of 1, every reply that held a
// record would look capped.
pub type Cap = Int where it >= 2

// Together, these two keep a request's overlap from reaching back past the start of the calendar.
pub type FirstDate = time.Date where it.year >= 1, "must be in the year 1 or later"
pub type Hours = Int where 0 <= it <= 365 * 24

pub data Campus {
  name: Name,
  url: BaseUrl,
  since: FirstDate,
  cap: Cap,
  granularity: Granularity = :day,
  clock_error_hours: Hours = 24,
  set: Text? = none,
  reported_url: Text? = none,  // The address in its replies, if that isn't `url`.
  follow_tokens: Bool = false,
  renamed: Renaming? = none,
}

pub Campus is Json

fn is_base_url(text: Str) -> Bool {
  parts = Url.raw_parts(text) else return false
  parts.scheme is some("http" | "https") and parts.query is none and parts.fragment is none
}

pub data RepeatedName { name: Text }

RepeatedName is Shown {
  fn text(self) -> Text { "two campuses are named {@name}" }
}

pub fn parse_all(text: [u8]) -> List<Campus> {
  claim if succeeds { have_own_names(result) }

  campuses = json.decode_strict<List<Campus>>(text)
  var names = Set<Text>()
  for campus in campuses {
    if names.has(campus.name) { fail RepeatedName { name: campus.name } }
    names.add(campus.name)
  }

  campuses
}

pub spec fn have_own_names(campuses: [Campus]) -> Bool {
  every one in campuses {
    every other in campuses { one.name != other.name or one == other }
  }
}

// The shortest range that the catalog can be asked for, in seconds.
pub fn Campus.step(self) -> Int { @granularity.seconds }

pub fn Campus.clock_error(self) -> Int { @clock_error_hours * hour }

// The furthest that a request reaches past its gap: the clock error, rounded up to whole steps.
pub fn Campus.overlap(self) -> Int {
  claim @clock_error() <= result < @clock_error() + @step()

  @clock_error().ceil_div(@step()) * @step()
}

// The whole days that should be complete by now. Later ones may still gain records.
pub fn Campus.due(self, now: Second) -> Span? {
  claim every second: Second {
    midnight = second - second.floor_mod(86_400)
    (result is some(due) and due.has(second))
      == (midnight >= @since.day_number() * 86_400
        and midnight + 86_400 + @clock_error_hours * 3600 <= now)
  }

  start = datestamp.start_of(@since)
  end = (now - @clock_error()).floor_div(day) * day
  if start < end { Span { start, end } } else { none }
}

pub fn Campus.request_url(self, range: Span) -> Text {
  (first, last) = datestamp.bounds(range, @granularity)
  var url = "{@url}?verb=ListRecords&metadataPrefix=oai_dc&from={first}&until={last}"
  if @set is some(set) { url.add("&set={set.bytes.percent_encode()}") }
  url
}

pub fn Campus.page_url(self, token: Str) -> Text {
  "{@url}?verb=ListRecords&resumptionToken={token.percent_encode()}"
}

// A reply that's filed under the wrong campus would otherwise complete that campus's ranges.
pub fn Campus.is_source_of(self, reply: Reply) -> Bool {
  heading = reply.heading
  may_omit_set = reply.is_set_unknown() or heading.is_resumed()
  @has_address(heading.url) and (heading.set == @set or (heading.set is none and may_omit_set))
}

// Whether what was read for this set and address counts for the campus, as its settings are now.
pub fn Campus.has_source(self, set: Text?, url: Str) -> Bool { set == @set and @has_address(url) }

pub fn Campus.has_address(self, url: Str) -> Bool {
  is_same_address(url, @url) or is_same_address(url, @reported_url else @url)
}

// A catalog behind a proxy often says http when it was reached by https.
fn is_same_address(first: Str, second: Str) -> Bool { bare_address(first) == bare_address(second) }

fn bare_address(url: Str) -> Text {
  (url.cut_text("://").1 else url).cut('?').0.trim_suffix("/").lower_ascii()
}
