// Reads a catalog's reply to an OAI-PMH ListRecords request.
import ./catalog { Record, Thesis, Version }
import ./datestamp
import ./partial_xml { Element }
import ./span { Second, Span }

// How a reply ends, going by the file alone. Even a whole one may have been capped in silence.
pub type Ending =
  | whole
  | partial  // It says that it's only part of the list.
  | broken   // It's cut short or damaged.

pub data Reply {
  url: Text,
  set: Text?,
  is_resumed: Bool,  // It's a later page of a list, so it needn't say its range or its set.
  asked: Span?,      // The range that it answers, if it says.
  sent: Second,
  records: List<Record>,
  ending: Ending,
  malformed_at: Int? = none,  // The line of a fault in the XML, unless it's just cut short.
}

// The reasons why nothing can be learned from a file.
pub type Unusable = not_a_reply | no_heading | other_request | catalog_error(code: Text)

Unusable is Shown {
  fn text(self) -> Text {
    match self {
      :not_a_reply => "it isn't an OAI-PMH reply"
      :no_heading => "its date or its request is missing or cut short"
      :other_request => "it doesn't answer a ListRecords request for oai_dc"
      :catalog_error(code) => "the catalog answered with the error {code}"
    }
  }
}

pub fn parse(bytes: [u8]) -> Reply {
  claim if succeeds and result.ending is :whole { partial_xml.parse(bytes).broken_at is none }

  document = partial_xml.parse(bytes)
  root = document.root else fail Unusable.not_a_reply
  if root.name != "OAI-PMH" { fail Unusable.not_a_reply }
  sent = stamp_in(root, "responseDate") else fail Unusable.no_heading
  request = root.child("request") else fail Unusable.no_heading
  if not request.is_closed { fail Unusable.no_heading }
  check_answers_our_request(root, request)

  (records, ending) = read_body(root, sent)
  is_resumed = request.attributes.has("resumptionToken")
  Reply {
    url: request.text.trim(),
    set: request.attributes.get("set"),
    is_resumed,
    asked: if is_resumed { none } else { asked_range(request) },
    sent,
    records,
    ending: if document.broken_at is none { ending } else { :broken },
    malformed_at: if bytes.contains("</OAI-PMH>") { document.broken_at } else { none },
  }
}

fn check_answers_our_request(root: Element, request: Element) {
  for child in root.children {
    // noRecordsMatch is how a catalog says that a range is empty.
    if child.name == "error" and child.attributes.get("code") is some(code) {
      if code != "noRecordsMatch" { fail Unusable.catalog_error(code) }
    }
  }

  for (name, expected) in [("verb", "ListRecords"), ("metadataPrefix", "oai_dc")] {
    if request.attributes.get(name) is some(value) and value != expected {
      fail Unusable.other_request
    }
  }
}

// A missing end isn't taken as "all time", since the catalog may just not have repeated it.
fn asked_range(request: Element) -> Span? {
  first = try datestamp.parse(try request.attributes.get("from"))
  last = try datestamp.parse(try request.attributes.get("until"))
  if first.start < last.end { Span { start: first.start, end: last.end } } else { none }
}

fn read_body(root: Element, sent: Second) -> (List<Record>, Ending) {
  list = root.child("ListRecords") else {
    is_empty =
      root.child("error") is some(error) and error.attributes.get("code") == "noRecordsMatch"
    if not is_empty { return ([], :broken) }
    return ([], if has_open_token(root, 0) { :partial } else { :whole })
  }

  var records = List<Record>(), is_damaged = false
  for child in list.children {
    if child.name == "resumptionToken" { continue }
    if read_record(child, sent) is some(record) { records.push(record) } else { is_damaged = true }
  }

  if is_damaged { return (records, :broken) }

  // A token belongs at the end of the list, but it's believed beside the list too.
  is_partial = has_open_token(list, records.size) or has_open_token(root, records.size)
  (records, if is_partial { :partial } else { :whole })
}

fn has_open_token(parent: Element, received: Int) -> Bool {
  parent.children.any(child => child.name == "resumptionToken" and promises_more(child, received))
}

// An empty token ends a list, but its attributes may show that this reply isn't all of that list.
fn promises_more(token: Element, received: Int) -> Bool {
  not token.text.is_blank()
    or (token.attributes.get("cursor") is some(cursor) and cursor.to_int() != 0)
    or (token.attributes.get("completeListSize") is some(size) and size.to_int() != received)
}

fn read_record(record: Element, sent: Second) -> Record? {
  if record.name != "record" or not record.is_closed { return none }
  header = try record.child("header")
  identifier = (try header.child("identifier")).text.trim()
  if identifier.is_empty() { return none }

  stamp = try stamp_in(header, "datestamp")
  if header.attributes.get("status") == "deleted" {
    return Record { identifier, version: Version { stamp, sent, thesis: none } }
  }

  thesis = read_thesis(try (try record.child("metadata")).child("dc"))
  Record { identifier, version: Version { stamp, sent, thesis } }
}

fn read_thesis(dublin_core: Element) -> Thesis {
  Thesis {
    title: joined(dublin_core, "title"),
    authors: joined(dublin_core, "creator"),
    contributors: joined(dublin_core, "contributor"),
    date: joined(dublin_core, "date"),
    subjects: joined(dublin_core, "subject"),
    language: joined(dublin_core, "language"),
    links: joined(dublin_core, "identifier"),
  }
}

// Any Dublin Core field may repeat, and may be wrapped over several lines.
fn joined(dublin_core: Element, name: Str) -> Text {
  var values = List<Text>()
  for field in dublin_core.children {
    if field.name == name and not field.text.is_blank() {
      values.push(field.text.words().list().join(" "))
    }
  }

  values.join("; ")
}

fn stamp_in(parent: Element, name: Str) -> Second? {
  (try datestamp.parse((try parent.child(name)).text.trim())).start
}
