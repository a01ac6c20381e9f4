// The pages of a list that a catalog sends in parts, and the rules that they have to meet.
import ./campus { Campus }
import ./file_name { FileName }
import ./heading { Heading }
import ./reply { Reply }
import ./span { Second, Span }

// What's remembered of a sound reply, so that its list can be judged once the file is deleted.
pub data Page {
  sent: Second,
  file: FileName,  // Page 1 may be in any file, so it has the name of its range in seconds.
  set: Text?,      // The campus's, when it was read. A later page needn't name its own.
  repeats: Text?,
  offers: Text?,
  list_size: Int?,
  identifiers: List<Text>,
}

pub fn Page.of(reply: Reply, campus: Campus) -> Page? {
  claim if result is some(page) { page.describes(reply, campus) }

  if reply.ending is :broken { return none }
  file = match reply.asked() {
    some(range) if reply.offers is some(token) and not token.is_empty() => FileName {
      range,
      granularity: :second,
    }
    none if reply.heading.is_resumed() and reply.error is none => try reply.heading.page_file()
    else => return none
  }

  Page {
    sent: reply.heading.sent,
    file,
    set: campus.set,
    repeats: reply.heading.repeats,
    offers: reply.offers,
    list_size: reply.list_size,
    identifiers: reply.records.map(record => record.identifier),
  }
}

pub spec fn may_be_page(reply: Reply) -> Bool {
  reply.ending is not :broken and (reply.heading.is_resumed() or reply.offers is not none)
}

// The reply is sound, and this is what it says.
pub spec fn Page.describes(self, reply: Reply, campus: Campus) -> Bool {
  reply.ending is not :broken
    and (if reply.asked() is some(range) {
      @file.range == range and @file.page == 1 and reply.offers is some(token) and token != ""
    } else {
      reply.heading.page_file() == @file and reply.heading.is_resumed() and reply.error is none
    })
    and @sent == reply.heading.sent
    and @set == campus.set
    and @repeats == reply.heading.repeats
    and @offers == reply.offers
    and @list_size == reply.list_size
    and @identifiers == reply.records.map(record => record.identifier)
}

// This is none if the page ends its list.
pub fn Page.next_token(self) -> Text? {
  claim every token: Text {
    (result == token) == (@offers == token and not token.is_empty())
  }

  if @offers == "" { none } else { @offers }
}

// Whether this could be the page after `previous`, in the list for `range`.
pub fn Page.may_follow(self, previous: Page, range: Span) -> Bool {
  claim result == @continues(previous, range)

  @sent >= previous.sent
    and @repeats == previous.offers
    and previous.next_token() is not none
    and @file.is_for(range, previous.file.page + 1)
}

pub spec fn Page.continues(self, previous: Page, range: Span) -> Bool {
  @file.page == previous.file.page + 1
    and @file.is_for(range, @file.page)
    and previous.sent <= @sent
    and previous.offers is some(token)
    and token != ""
    and @repeats == token
}

// Of two pages that may follow another, the earlier counts.
pub fn Page.is_before(self, other: Page) -> Bool {
  claim if @sent != other.sent { result == (@sent < other.sent) }

  if @sent != other.sent { @sent < other.sent } else { @tie_break() < other.tie_break() }
}

// So that it never matters which of two pages was read first.
fn Page.tie_break(self) -> (List<Text>, List<Int>, List<Text>, Int) {
  (
    if @offers is some(token) { [token] } else { [] },
    if @list_size is some(size) { [size] } else { [] },
    @identifiers,
    Int(@file.granularity),
  )
}

// Why a list failed.
pub type Cause =
  | error(code: Text)
  | token_ignored
  | cut_too_often
  | repeated_token
  | repeated_identifier(Text)
  | too_few
  | full_last_page
  | overdue

Cause is Shown {
  fn text(self) -> Text {
    match self {
      :error(code) => "the catalog answered its token with the error {code}"
      :token_ignored => "the answer to its token doesn't repeat that token"
      :cut_too_often => "three replies for one page were cut short or damaged"
      :repeated_token => "it offers the same token twice"
      :repeated_identifier(identifier) => "it has {identifier} twice"
      :too_few => "it has fewer records than its completeListSize"
      :full_last_page => "its last page fills a reply, and has no token to say that it's the last"
      :overdue => "its next page hasn't come in seven days"
    }
  }
}

// A reply that's in a later page's file, and isn't a page.
pub data Fault { file: FileName, set: Text?, url: Text, sent: Second, kind: FaultKind }

// The count tells apart two cut replies with one date.
pub type FaultKind = error(code: Text) | no_token | cut(records: Size)

// This is none unless the heading is the campus's, and is in a later page's file.
pub fn Fault.of(heading: Heading, kind: FaultKind, campus: Campus) -> Fault? {
  file = try page_file_of(heading, campus)
  Fault { file, set: campus.set, url: heading.url, sent: heading.sent, kind }
}

// What keeps this reply from being a later page.
pub fn fault_in(reply: Reply) -> FaultKind? {
  match reply.error {
    some(code) if code != "noRecordsMatch" or reply.ending is not :broken => :error(code)
    _ if reply.ending is :broken => :cut(reply.records.size)
    _ if not reply.heading.is_resumed() => :no_token
    else => none
  }
}

// The answer to a token needn't name a set, even if it leaves out the token.
pub fn page_file_of(heading: Heading, campus: Campus) -> FileName? {
  file = try heading.page_file()
  is_ours = campus.has_address(heading.url) and (heading.set is none or heading.set == campus.set)
  if is_ours { file } else { none }
}

// Whether these faults in the answers to one token fail its list.
pub fn cause_among(faults: [FaultKind]) -> Cause? {
  for fault in faults {
    if fault is :error(code) { return :error(code) }
  }

  if faults.has(:no_token) { return :token_ignored }
  if faults.size >= 3 { :cut_too_often } else { none }
}

// A sign that these pages, from the first on, have gone in a circle or lost records.
pub fn flaw_in(pages: [Page]) -> Cause? {
  claim if has_ended(pages) { (result is none) == is_intact(pages) }

  if first_repeat(pages.filter_map(page => page.next_token())) is not none {
    return :repeated_token
  }

  identifiers = pages.flat_map(page => page.identifiers)
  if first_repeat(identifiers) is some(identifier) { return :repeated_identifier(identifier) }

  is_over = pages.last() is some(last) and last.next_token() is none
  is_short = pages.any(page => page.list_size is some(size) and identifiers.size < size)
  if is_over and is_short { :too_few } else { none }
}

fn first_repeat(texts: [Text]) -> Text? {
  claim (result is none) == texts.all_distinct(text => text)

  var seen = Set<Text>()
  for at, text in texts {
    invariant every each: Text { seen.has(each) == texts[..at].has(each) }

    if seen.has(text) { return text }
    seen.add(text)
  }

  none
}

pub spec fn has_ended(pages: [Page]) -> Bool {
  pages.last() is some(last) and (last.offers is none or last.offers == "")
}

// No token or identifier comes twice, and no page promised more records than there are.
pub spec fn is_intact(pages: [Page]) -> Bool {
  identifiers = pages.flat_map(page => page.identifiers)
  pages.filter_map(page => page.next_token()).all_distinct(token => token)
    and identifiers.all_distinct(identifier => identifier)
    and every page in pages {
      if page.list_size is some(size) { size <= identifiers.size }
    }
}

// Of two different pages that continue the same one, exactly one is before the other.
pub proof fn one_is_before(one: Page, other: Page, previous: Page, range: Span) {
  require one.continues(previous, range), other.continues(previous, range), one.set == other.set
  claim one == other or one.is_before(other) or other.is_before(one)
}

pub proof fn order_holds(first: Page, second: Page, third: Page) {
  claim not first.is_before(first)
  claim if first.is_before(second) and second.is_before(third) { first.is_before(third) }
}
