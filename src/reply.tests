import ./samples {
  envelope_xml, list_xml, range_attributes, thesis_xml, undated_empty_xml, withdrawal_xml,
}

const teff = thesis_xml("oai:1", "2026-01-05", "የጤፍ ምርት")
const withdrawal = withdrawal_xml("oai:2", "2026-01-06")

fn january(records: Str) -> Text { list_xml("2026-01-01", "2026-01-31", records) }

test "a reply gives its range, its theses and its withdrawals" {
  reply = parse(january(teff + withdrawal))
  expect reply.ending == :whole
  expect reply.heading.url == samples.url
  expect reply.asked().map(asked => datestamp.bounds(asked, :second))
    == ("2026-01-01T00:00:00Z", "2026-01-31T23:59:59Z")
  expect reply.records.map(record => record.identifier) == ["oai:1", "oai:2"]
  expect reply.records[0].version
    == Version { stamp: 1_767_571_200, sent: 1_769_947_200, thesis: Thesis { title: "የጤፍ ምርት" } }
  expect reply.records[1].version.thesis is none
}

test "repeated and wrapped fields are joined" {
  authors = "<dc:creator>Hanna\n  Tesfaye</dc:creator><dc:creator/><dc:creator>Abel</dc:creator>"
  reply = parse(january(teff.replace("</dc:title>", "</dc:title>{authors}")))
  expect reply.records[0].version.thesis?.authors == "Hanna Tesfaye; Abel"
}

test "a title keeps its words in italics, and its subscripts" {
  title = "Yield of <i>Eragrostis tef</i> under CO<sub>2</sub>"
  reply = parse(january(thesis_xml("oai:1", "2026-01-05", title)))
  expect reply.records[0].version.thesis?.title == "Yield of Eragrostis tef under CO2"
}

type Depth = Int where 0 <= it <= 2

test "markup in a field or an identifier never shortens it in silence" (
  depths: [Depth; 4],
  is_in_identifier: Bool,
) {
  var marked = ""
  for at, piece in ["ጤፍ", " &amp; ", "CO", "2"] {
    marked.add("{"<i>".repeat(depths[at])}{piece}{"</i>".repeat(depths[at])}")
  }

  identifier: Text = if is_in_identifier { marked } else { "ጤፍ &amp; CO2" }
  reply = parse(january(thesis_xml(identifier, "2026-01-05", marked)))
  if identifier.contains("<") {
    expect reply.flaw == :unreadable_record
  } else {
    expect reply.ending == :whole
    expect reply.records[0].identifier == "ጤፍ & CO2"
    expect reply.records[0].version.thesis?.title == "ጤፍ & CO2"
  }
}

test "noRecordsMatch is a whole reply, but no body at all is a broken one" {
  expect parse(january("")).ending == :whole
  attributes = range_attributes("2026-01-01", "2026-01-31")
  expect parse(envelope_xml(attributes, each("", "<error/>"))).ending == :broken
}

test "a reply that's cut at any byte is never whole, and gives just its finished records" {
  text = january(teff + withdrawal)
  all_records = parse(text).records
  for size in 0..text.size {
    arrived = text.bytes[..size]
    if not arrived.contains("</request>") {
      expect parse(arrived) fails :not_a_reply | :no_heading
      continue
    }

    reply = parse(arrived)
    expect reply.ending == :broken
    expect reply.records == all_records[..arrived.utf8_lossy().count("</record>")]
  }
}

test "damage isn't taken for a cut when the root has a prefix" {
  text = january(thesis_xml("oai:1", "2026-01-05", "pH < 7")).replace("OAI-PMH", "oai:OAI-PMH")
  expect parse(text).malformed_at == 3
}

test "damage is told from a cut, however the closing tag is written" {
  text = january(teff)
    .replace("OAI-PMH>", "OAI-PMH{each("", " ", "\r\n\t")}>")
    .replace("OAI-PMH", "{each("", "o:", "ጤፍ:")}OAI-PMH")
  expect parse(text).ending == :whole
  expect parse(text.replace("ምርት", each("<", "\0", "</b>"))).malformed_at == 3
  for lost in 1..=30 {
    expect parse(text.bytes[..text.size - lost]).malformed_at is none
  }
}

test "a resumption token makes a reply partial, unless it shows that this is the whole list" {
  token = each(
    "<resumptionToken>next</resumptionToken>",
    "<resumptionToken completeListSize='2'/>",
    "<resumptionToken completeListSize='many'/>",
    "<resumptionToken cursor='100'/>",
  )

  expect parse(january(teff + token)).ending == :partial
  expect parse(january(teff + "<resumptionToken cursor='0' completeListSize='1'/>")).ending
    == :whole
}

test "a token that promises more counts, though it's outside the list or beside an empty one" {
  text = january(teff + each("", "<resumptionToken/>"))
  tag = each("<ListRecords>", "<record>", "</ListRecords>", "</OAI-PMH>")
  expect parse(text.replace(tag, "<resumptionToken>x</resumptionToken>{tag}")).ending == :partial
  expect parse(text.replace(tag, "<resumptionToken/>{tag}")).ending == :whole
}

test "noRecordsMatch isn't whole if it comes with a token" {
  text = january("").replace("</OAI-PMH>", "<resumptionToken>x</resumptionToken></OAI-PMH>")
  expect parse(text).ending == :partial
}

test "an unreadable record breaks the reply, and the others are kept" {
  damaged = each(
    thesis_xml("", "2026-01-05", "No identifier"),
    thesis_xml("oai:3", "yesterday", "No datestamp"),
    withdrawal.replace(" status='deleted'", ""),
    "<b>Fatal error</b>",
  )

  reply = parse(january(damaged + teff))
  expect reply.ending == :broken
  expect reply.records.map(record => record.identifier) == ["oai:1"]
}

test "sound XML that may be missing records is broken, and says why" {
  (tag, inserted, flaw) = each<(Text, Text, Flaw)>(
    ("</OAI-PMH>", "<error>timeout</error>", :error),
    ("</OAI-PMH>", "<error code='noRecordsMatch'/>", :error),
    ("</OAI-PMH>", "<ListRecords>{withdrawal}</ListRecords>", :misplaced("ListRecords")),
    ("</OAI-PMH>", withdrawal, :misplaced("record")),
    ("</OAI-PMH>", "<request resumptionToken='2'/>", :misplaced("request")),
    ("</OAI-PMH>", "<responseDate>2000-01-01</responseDate>", :misplaced("responseDate")),
    ("</OAI-PMH>", "<b>Fatal error</b>", :misplaced("b")),
    ("</OAI-PMH>", "Fatal error", :stray_text),
    ("</request>", "<error>timeout</error>", :misplaced("error")),
    ("</ListRecords>", "Fatal error", :stray_text),
    ("</ListRecords>", "<error>timeout</error>", :error),
    ("</ListRecords>", "<record/>", :unreadable_record),
    ("</ListRecords>", "<resumptionToken><id>x</id></resumptionToken>", :misplaced("id")),
    ("</record>", withdrawal, :misplaced("record")),
    ("</record>", "<resumptionToken>x</resumptionToken>", :misplaced("resumptionToken")),
    ("</dc:title>", "<error>timeout</error>", :misplaced("error")),
  )

  reply = parse(january(teff).replace(tag, inserted + tag))
  expect reply.ending == :broken
  expect reply.flaw == flaw
  kept: List<Text> = if tag == "</dc:title>" { [] } else { ["oai:1"] }
  expect reply.records.map(record => record.identifier) == kept
}

test "an error beside noRecordsMatch breaks the reply" {
  expect parse(january("").replace("</OAI-PMH>", "<error>timeout</error></OAI-PMH>")).flaw == :error
}

test "two records that have run together aren't read as one" {
  coffee = thesis_xml("oai:3", "2026-01-07", "Coffee")
  (lost_from, resumed_at) = each(
    ("</record>", "<header>"),
    ("</record>", "<metadata>"),
    ("<metadata>", "<header>"),
    ("<datestamp>", "<identifier>"),
    ("</header>", "<datestamp>"),
  )

  rest = coffee.cut_text(resumed_at).1 else panic("it has that tag")
  reply = parse(january("{teff.cut_text(lost_from).0}{resumed_at}{rest}"))
  expect reply.ending == :broken
  expect reply.records.is_empty()
}

test "the optional parts of OAI-PMH leave a reply whole" {
  (tag, inserted) = each(
    ("</header>", "<setSpec>theses</setSpec><setSpec>crops</setSpec>"),
    ("</record>", "<about><provenance><identifier>a</identifier></provenance></about><about/>"),
    ("</ListRecords>", "\r\n\t<!-- <error>This is a comment.</error> -->"),
    ("</dc:title>", "&lt;error&gt;"),
  )

  expect parse(january(teff).replace(tag, "{inserted}{tag}")).ending == :whole
}

test "a later page, or a reply without both ends in order, answers no range" {
  attributes = each(
    range_attributes("2026-01-01", "2026-01-31") + " resumptionToken='2'",
    range_attributes("2026-01-31", "2026-01-01"),
    "from='2026-01-01'",
    "",
  )

  reply = parse(envelope_xml(attributes, "<ListRecords>{teff}</ListRecords>"))
  expect reply.asked() is none
  expect reply.records.size == 1
}

test "other files are unusable" {
  expect parse(each("", "<html>Sign in</html>", "<!DOCTYPE html>")) fails :not_a_reply
  expect parse(envelope_xml("", "<error code='badArgument'/>")) fails :catalog_error(
    "badArgument",
    _,
  )
  expect parse(january("").replace("oai_dc", "marc")) fails :other_request(_)
  expect parse(january("").replace("ListRecords", "ListSets")) fails :other_request(_)
}

const march = FileName { range: samples.range("2026-03-01", "2026-03-31"), granularity: :day }

test "only noRecordsMatch with no dates or token takes the range in its name" {
  expect parse(undated_empty_xml(), march).asked() == march.range
  other = each(
    january(""),
    undated_empty_xml("from='2026-01-01'"),
    undated_empty_xml("until=''"),
    undated_empty_xml("resumptionToken='2'"),
    undated_empty_xml().replace("</error>", "</error><resumptionToken>2</resumptionToken>"),
    undated_empty_xml().replace("</error>", "</error><ListRecords>{teff}</ListRecords>"),
    undated_empty_xml().replace("</error>", "</error>Fatal error"),
    undated_empty_xml().replace(" code='noRecordsMatch'", ""),
    envelope_xml("", "<ListRecords/>"),
    envelope_xml("", "<ListRecords>{teff}</ListRecords>"),
  )

  unnamed = parse(other)
  named = parse(other, march)
  expect named.asked() == unnamed.asked() and not named.is_range_from_name()
  expect named == Reply { ..unnamed, heading: Heading { ..unnamed.heading, file: march } }
}

test "noRecordsMatch takes no range from its name if it's cut at any byte" {
  text = undated_empty_xml()
  for size in 0..text.size {
    reply = parse(text.bytes[..size], march) catch :not_a_reply | :no_heading { continue }
    expect reply.asked() is none
  }
}

test "a reply gives the token that it offers, and the size of its list" {
  (tokens, offers, list_size) = each<(Text, Text?, Int?)>(
    ("", none, none),
    ("<resumptionToken completeListSize='many'/>", "", none),
    ("<resumptionToken completeListSize=' 9 '>\n  a&amp;b c\n</resumptionToken>", "a&b c", 9),
    (
      "<resumptionToken completeListSize='9'> </resumptionToken>"
        + "<resumptionToken completeListSize='7'>b</resumptionToken>",
      "b",
      9,
    ),
  )

  tag = each("</ListRecords>", "</OAI-PMH>")
  reply = parse(january(teff).replace(tag, tokens + tag))
  expect reply.offers == offers and reply.list_size == list_size
}

test "a later page gives the token that it repeats, and takes no range from its name" {
  page2 = FileName { ..march, page: 2 }
  reply = parse(envelope_xml("resumptionToken='t/2'", "<ListRecords>{teff}</ListRecords>"), page2)
  expect reply.heading.repeats == "t/2"
    and reply.heading.page_file() == page2
    and reply.error is none

  empty = parse(undated_empty_xml(), page2)
  expect empty.asked() is none and empty.error == "noRecordsMatch"
}
