// Reads a catalog's reply to an OAI-PMH ListRecords request.
import ./catalog { Record, Thesis, Version }
import ./datestamp
import ./file_name { FileName }
import ./heading { Dates, Heading }
import ./partial_xml { Element }
import ./span { Second, Span }

// How a reply ends, going by the file alone. Even a whole one may have been capped in silence.
pub type Ending =
  | whole
  | partial  // It says that it's only part of the list.
  | broken   // It's cut short or damaged.

pub data Reply {
  heading: Heading,
  records: List<Record>,
  ending: Ending,
  malformed_at: Int? = none,  // The line of a fault in the XML, unless it's just cut short.
  flaw: Flaw? = none,
  is_only_trailed: Bool = false,  // It would be whole, but for what follows its closing tag.
  offers: Text? = none,           // The token for the next page. An empty one ends the list.
  list_size: Int? = none,         // Its completeListSize.
  error: Text? = none,            // The code of its error.
}

// The range that it answers, if that's known. A later page holds only a part of its range.
pub fn Reply.asked(self) -> Span? {
  if @heading.is_resumed() or @heading.page_file() is not none { return none }
  match @heading.dates {
    :given(range) => range
    :left_out if @ending is :whole and @error == "noRecordsMatch" => @heading.file?.range
    :left_out | :unclear => none
  }
}

pub fn Reply.is_range_from_name(self) -> Bool {
  @heading.dates is :left_out and @asked() is not none
}

pub fn Reply.is_named_in_days(self) -> Bool {
  @is_range_from_name() and @heading.file?.granularity == :day
}

// A noRecordsMatch that leaves out its dates may have left out its set too.
pub fn Reply.is_set_unknown(self) -> Bool { @is_range_from_name() and @heading.set is none }

// A sign that records may be missing from a reply whose XML is sound.
pub type Flaw = error | no_list | unreadable_record | stray_text | misplaced(name: Text)

Flaw is Shown {
  fn text(self) -> Text {
    match self {
      :error => "it reports an error"
      :no_list => "it has no list of records"
      :unreadable_record => "one of its records can't be read"
      :stray_text => "it has stray text outside its records"
      :misplaced(name) => "it has a <{name}> out of place"
    }
  }
}

// The reasons why a file gives no records or range. Its heading may still show a fallen clock, and
// an error may end a list.
pub type Unusable =
  | not_a_reply
  | no_heading
  | other_request(Heading)
  | catalog_error(code: Text, Heading)

Unusable is Shown {
  fn text(self) -> Text {
    match self {
      :not_a_reply => "it isn't an OAI-PMH reply"
      :no_heading => "its date or its request is missing or cut short"
      :other_request(_) => "it doesn't answer a ListRecords request for oai_dc"
      :catalog_error(code, _) => "the catalog answered with the error {code}"
    }
  }
}

// `file` is the name that it was saved under, if requests.tsv could have given that.
pub fn parse(bytes: [u8], file: FileName? = none) -> Reply {
  claim if succeeds and result.ending is not :broken {
    partial_xml.parse(bytes).broken_at is none and partial_xml.has_end_tag(bytes, "OAI-PMH")
  }

  // Nothing in a whole reply, however deep, says that it's unfinished, and no record was lost.
  claim if succeeds and result.ending is :whole {
    partial_xml.parse(bytes).root is some(root)
      and (any child in root.children { child.name is "ListRecords" | "error" })
      and is_finished(root, result.records.size)
      and record_count(root) == result.records.size
  }

  // A page loses no record either, and only ends its list if no token in or beside it offers more.
  claim if succeeds and result.ending is not :broken {
    partial_xml.parse(bytes).root is some(root)
      and record_count(root) == result.records.size
      and if result.offers is none or result.offers == "" {
        every section in root.children {
          not offers_more(section) and every item in section.children { not offers_more(item) }
        }
      }
  }

  // Its records are those of its list, in order.
  claim if succeeds
      and result.ending is not :broken
      and partial_xml.parse(bytes).root is some(root) {
    match root.child("ListRecords") {
      some(list) => are_read_from(result.records, list, result.heading.sent)
      none => result.records.is_empty()
    }
  }

  // Only a whole noRecordsMatch that repeats no dates takes its range from its name.
  claim if succeeds and partial_xml.parse(bytes).root is some(root) {
    root.child("request") is some(request)
      and if result.is_range_from_name() {
        result.asked() == file?.range
          and file?.page == 1
          and result.ending is :whole
          and result.records.is_empty()
          and (root.child("error") is some(error)
            and error.attributes.get("code") == "noRecordsMatch")
          and every name, _ in request.attributes {
            name is not "from" | "until" | "resumptionToken"
          }
      } else {
        result.asked() is none or result.asked() == asked_range(request)
      }
  }

  // A later page holds only a part of its range, whichever dates it repeats.
  claim if succeeds and file is some(name) and name.page > 1 { result.asked() is none }

  claim if succeeds {
    result.is_named_in_days() == (result.is_range_from_name() and file?.granularity == :day)
  }

  document = partial_xml.parse(bytes)
  root = document.root else fail Unusable.not_a_reply
  if root.name != "OAI-PMH" { fail Unusable.not_a_reply }
  sent = stamp_in(root, "responseDate") else fail Unusable.no_heading
  request = root.child("request") else fail Unusable.no_heading
  if not request.is_closed { fail Unusable.no_heading }

  heading = Heading {
    url: request.text.trim(),
    set: request.attributes.get("set"),
    sent,
    dates: dates_in(request),
    repeats: request.attributes.get("resumptionToken")?.trim(),
    file,
  }

  check_answers_our_request(root, request, heading)

  records = read_records(root, sent)
  flaw = if document.broken_at is none { flaw_in_reply(root, records.size) } else { none }
  ending: Ending = if document.broken_at is not none or flaw is not none {
    :broken
  } else if has_open_token(root, records.size) {
    :partial
  } else {
    :whole
  }

  is_cut = document.broken_at is not none and not partial_xml.reaches_end_of(bytes, "OAI-PMH")
  tokens = tokens_in(root)
  Reply {
    heading,
    records,
    ending,
    malformed_at: if is_cut { none } else { document.broken_at },
    flaw,
    is_only_trailed: document.broken_at is not none and is_whole(root, records.size),
    offers: offered_token(tokens),
    list_size: tokens
      .filter_map(token => token.attributes.get("completeListSize")?.trim().to_int())
      .max(),
    error: root.child("error")?.attributes.get("code"),
  }
}

fn check_answers_our_request(root: Element, request: Element, heading: Heading) {
  for child in root.children {
    // noRecordsMatch is how a catalog says that a range is empty.
    if child.name == "error" and child.attributes.get("code") is some(code) {
      if code != "noRecordsMatch" { fail Unusable.catalog_error(code, heading) }
    }
  }

  for (name, expected) in [("verb", "ListRecords"), ("metadataPrefix", "oai_dc")] {
    if request.attributes.get(name) is some(value) and value != expected {
      fail Unusable.other_request(heading)
    }
  }
}

fn dates_in(request: Element) -> Dates {
  if asked_range(request) is some(range) { return :given(range) }
  if request.attributes.has("from") or request.attributes.has("until") {
    :unclear
  } else {
    :left_out
  }
}

// A missing end isn't taken as "all time", since the catalog may just not have repeated it.
fn asked_range(request: Element) -> Span? {
  first = try datestamp.parse(try request.attributes.get("from"))
  last = try datestamp.parse(try request.attributes.get("until"))
  if first.start < last.end { Span { start: first.start, end: last.end } } else { none }
}

fn read_records(root: Element, sent: Second) -> List<Record> {
  claim if root.child("ListRecords") is some(list) {
    if result.size == list.children.count(item => item.name == "record") {
      are_read_from(result, list, sent)
    }
  }

  list = root.child("ListRecords") else return []
  list.children.filter_map(child => read_record(child, sent))
}

fn is_whole(root: Element, received: Size) -> Bool {
  root.is_closed and flaw_in_reply(root, received) is none and not has_open_token(root, received)
}

// A catalog that fails halfway may still close its tags, so anything unexpected counts as a flaw.
fn flaw_in_reply(root: Element, received: Size) -> Flaw? {
  claim if result is none {
    any child in root.children { child.name is "ListRecords" | "error" }
  }

  claim if result is none and root.child("ListRecords") is some(list) {
    list.children.count(item => item.name == "record") == received
  }

  claim if result is none and root.name == "OAI-PMH" {
    record_count(root) == (if root.child("ListRecords") is none { 0 } else { received })
      and (has_open_token(root, received) or is_finished(root, received))
  }

  for child in root.children {
    if flaw_in_section(child, received) is some(flaw) { return flaw }
  }

  for name in ["responseDate", "request", "ListRecords"] {
    if root.has_several(name) { return :misplaced(name) }
  }

  proof count_by_lists(root.children, received)
  if root.child("ListRecords") is none and root.child("error") is none { return :no_list }
  if root.text.is_blank() { none } else { :stray_text }
}

fn flaw_in_section(section: Element, received: Size) -> Flaw? {
  claim if result is none {
    record_count(section) == (if section.name == "ListRecords" { received } else { 0 })
      and (promises_more(section, received)
        or section.children.any(item => promises_more(item, received))
        or is_finished(section, received))
  }

  match section.name {
    "ListRecords" => return flaw_in_list(section, received)
    "error" => if received > 0 or section.attributes.get("code") != "noRecordsMatch" {
      return :error
    }
    "responseDate" | "request" | "resumptionToken" => {}
    else => return :misplaced(section.name)
  }

  :misplaced((try section.children.first()).name)
}

fn flaw_in_list(list: Element, received: Size) -> Flaw? {
  claim if result is none { list.children.sum(item => record_count(item)) == received }

  for item in list.children {
    match item.name {
      "record" => if buried_in(item) is some(name) { return :misplaced(name) }
      "resumptionToken" => if item.children.first() is some(inner) { return :misplaced(inner.name) }
      "error" => return :error
      else => return :misplaced(item.name)
    }
  }

  if list.children.count(item => item.name == "record") != received { return :unreadable_record }
  if list.text.is_blank() { none } else { :stray_text }
}

// Names a record, a token or an error that's inside this element, at any depth.
fn buried_in(element: Element) -> Text? {
  claim (result is none) == every child in element.children { is_plain(child) }

  for child in element.children {
    if child.name is "record" | "resumptionToken" | "error" { return child.name }
    if buried_in(child) is some(name) { return name }
  }

  none
}

// A token belongs at the end of the list, but it's believed beside the list too.
fn has_open_token(root: Element, received: Int) -> Bool {
  root.children.any(
    section => promises_more(section, received)
      or section.children.any(item => promises_more(item, received))
  )
}

fn tokens_in(root: Element) -> List<Element> {
  claim every section in root.children {
    (section.name != "resumptionToken" or result.has(section))
      and every item in section.children { item.name != "resumptionToken" or result.has(item) }
  }

  var tokens = List<Element>()
  for section in root.children {
    if section.name == "resumptionToken" { tokens.push(section) }
    tokens += section.children.filter(item => item.name == "resumptionToken")
  }

  tokens
}

// An empty token doesn't end the list while another offers more.
fn offered_token(tokens: [Element]) -> Text? {
  claim if result is none or result == "" {
    every token in tokens { token.text.trim() == "" }
  }

  for token in tokens {
    text = token.text.trim()
    if not text.is_empty() { return text }
  }

  if tokens.is_empty() { none } else { "" }
}

// An empty token ends a list, but its attributes may show that this reply isn't all of that list.
fn promises_more(token: Element, received: Int) -> Bool {
  if token.name != "resumptionToken" { return false }
  not token.text.is_blank()
    or (token.attributes.get("cursor") is some(cursor) and cursor.to_int() != 0)
    or (token.attributes.get("completeListSize") is some(size) and size.to_int() != received)
}

fn read_record(record: Element, sent: Second) -> Record? {
  claim if result is some(copied) {
    record.name == "record" and is_read_from(copied, record, sent)
  }

  // Even in a damaged reply, a copy only comes from parts that nothing has broken into.
  claim if result is some(copied) {
    (record.child("header") is some(header) and is_plain(header))
      and (copied.version.thesis is none
        or (record.child("metadata") is some(fields) and is_plain(fields)))
  }

  if record.name != "record" or not record.is_closed { return none }

  // Two records that have run together would be read as one, or as a mix of both.
  if record.has_several("header") or record.has_several("metadata") { return none }
  header = try intact_part(record, "header")
  if header.has_several("identifier") or header.has_several("datestamp") { return none }

  element = try header.child("identifier")
  identifier = element.text.trim()
  if identifier.is_empty() or not element.children.is_empty() { return none }

  stamp = try stamp_in(header, "datestamp")
  if header.attributes.get("status") == "deleted" {
    return Record { identifier, version: Version { stamp, sent, thesis: none } }
  }

  thesis = read_thesis(try (try intact_part(record, "metadata")).child("dc"))
  Record { identifier, version: Version { stamp, sent, thesis } }
}

fn intact_part(record: Element, name: Str) -> read Element? {
  from record

  part = try record.child(name)
  if buried_in(part) is none { part } else { none }
}

fn read_thesis(dublin_core: Element) -> Thesis {
  Thesis {
    title: joined(dublin_core, "title"),
    authors: joined(dublin_core, "creator"),
    contributors: joined(dublin_core, "contributor"),
    date: joined(dublin_core, "date"),
    subjects: joined(dublin_core, "subject"),
    language: joined(dublin_core, "language"),
    links: joined(dublin_core, "identifier"),
  }
}

// Any Dublin Core field may repeat, be wrapped over several lines, or have markup such as italics.
fn joined(dublin_core: Element, name: Str) -> Text {
  var values = List<Text>()
  for field in dublin_core.children {
    if field.name != name { continue }
    text = field.full_text()
    if not text.is_blank() { values.push(text.words().list().join(" ")) }
  }

  values.join("; ")
}

fn stamp_in(parent: Element, name: Str) -> Second? {
  (try datestamp.parse((try parent.child(name)).text.trim())).start
}

// Every token here ends a list of just these records, and every error says that there are none.
spec fn is_finished(element: Element, received: Int) -> Bool {
  (element.name != "error"
      or (received == 0 and element.attributes.get("code") == "noRecordsMatch"))
    and (element.name != "resumptionToken" or ends_list(element, received))
    and every child in element.children { is_finished(child, received) }
}

spec fn ends_list(token: Element, received: Int) -> Bool {
  token.text.is_blank() and token.children.is_empty() and every name, value in token.attributes {
    (name != "cursor" or value.to_int() == 0)
      and (name != "completeListSize" or value.to_int() is some(size) and size == received)
  }
}

spec fn offers_more(element: Element) -> Bool {
  element.name == "resumptionToken" and element.text.trim() != ""
}

spec fn record_count(element: Element) -> Int {
  (if element.name == "record" { 1 } else { 0 })
    + element.children.sum(child => record_count(child))
}

spec fn are_read_from(records: [Record], list: Element, sent: Second) -> Bool {
  elements = list.children.filter(item => item.name == "record")
  records.size == elements.size
    and every at, record in records { is_read_from(record, elements[at], sent) }
}

// This leaves out what the thesis's fields hold.
spec fn is_read_from(record: Record, element: Element, sent: Second) -> Bool {
  element.child("header") is some(header)
    and header.child("identifier") is some(identifier)
    and record.identifier == identifier.text.trim()
    and record.version.stamp == stamp_in(header, "datestamp")
    and record.version.sent == sent
    and (record.version.thesis is none) == (header.attributes.get("status") == "deleted")
}

// It isn't a record, a token or an error, and has none inside it.
spec fn is_plain(element: Element) -> Bool {
  claim if result { record_count(element) == 0 }
  claim if result {
    every received: Int { is_finished(element, received) }
  }

  element.name is not "record" | "resumptionToken" | "error"
    and every child in element.children { is_plain(child) }
}

proof fn count_by_lists(sections: [Element], received: Int) {
  require every section in sections {
    record_count(section) == if section.name == "ListRecords" { received } else { 0 }
  }

  require sections.count(section => section.name == "ListRecords") <= 1

  claim sections.sum(section => record_count(section))
    == if sections.any(section => section.name == "ListRecords") { received } else { 0 }

  if not sections.is_empty() { count_by_lists(sections[..sections.size - 1], received) }
}
