// Keeps a receipt for each of a campus's replies, and decides from them which ranges are complete.
// It keeps the evidence and not the verdict, so correcting a campus's settings reopens any range
// that was trusted by mistake. This file says what's kept, and the parts draw the conclusions.
part ledger/findings
part ledger/caps
part ledger/clocks
part ledger/stalls
part ledger/twins
part ledger/paging
part ledger/older_memories
part ledger/specs, ledger/proofs, ledger/paging_proofs

import codec
import json { Json }
import sha256
import ./campus { Campus, Cap }
import ./datestamp { day }
import ./file_name { FileName, PageNumber }
import ./heading { Heading }
import ./page { Cause, Fault, FaultKind, Page, order_holds }
import ./reply { Ending, Reply }
import ./span { Second, Span, covers }

pub data Receipt {
  asked: Span,
  set: Text?,
  sent: Second,
  records: Size,
  ending: Ending,
  is_named_in_days: Bool = false,  // An older memory never says so.
}

// The run that first read a reply.
pub data Arrival {
  read_at: Second,    // Our own clock may be wrong too, so this can't put runs in order.
  cap: Cap,           // The lowest cap that the campus has been given, from that run on.
  batch: Size,        // This is higher for a later run.
  url: Text? = none,  // The campus's. An older memory has none, and takes that of its next run.
}

fn Arrival.is_from(self, campus: Campus) -> Bool { campus.has_address(@url else campus.url) }

// Whether what came in this run, for `set`, counts for the campus.
fn Arrival.counts_for(self, set: Text?, campus: Campus) -> Bool {
  campus.has_source(set, @url else campus.url)
}

// A request that left a file with no heading. `set` and `url` are the campus's when it was read.
pub data Timeout { asked: Span, set: Text?, url: Text }

// A campus that's down times out on every range, so halving has to stop somewhere.
const longest_unsplit_timeout = 90 * day

// All that tells one reply from another, if it has no records and its set is unknown.
pub data EmptyReply { url: Text, asked: Span?, sent: Second }

fn EmptyReply.new(reply: Reply) -> EmptyReply {
  EmptyReply { url: reply.heading.url, asked: reply.asked(), sent: reply.heading.sent }
}

pub type Ledger {
  pub readonly receipts: Map<Receipt, Arrival>,
  pub readonly caps: List<Cap>,  // Every cap that the campus has been given.
  pub readonly timeouts: List<Timeout> = [],
  pub readonly assumed_sets: Map<EmptyReply, Text?> = Map(),
  // These three may lack some receipts (see older_memories.stet).
  pub readonly drifts: Map<Receipt, Size> = Map(),   // Each reply's `drift`.
  pub readonly digests: Map<Receipt, Text> = Map(),  // Each reply's `digest`.
  pub readonly trailed: Set<Receipt> = Set(),        // The replies that are `is_only_trailed`.
  // Each page is shelved under its file's name in days, whether or not tokens are being followed.
  pub readonly pages: Map<FileName, Map<Page, Arrival>> = Map(),
  pub readonly faults: Set<Fault> = Set(),
  pub readonly overdue: Set<NextPage> = Set(),
  pub readonly reported: Set<ListId> = Set(),  // The lists whose failure has been warned of.
  // These receipts answer no range, and only show what the campus's clock said (see clocks.stet).
  pub readonly asides: Set<Receipt> = Set(),
  may_hold_later_pages: Bool = true,  // Among its receipts. Only an older memory may.
}
  // So the number of receipts is a batch that no run has used.
  claim every _, arrival in @receipts { arrival.batch < @receipts.size }
  claim every _, shelf in @pages {
    every _, arrival in shelf { arrival.batch <= @receipts.size }
  }
  claim every method { @keeps(old self) }

pub Ledger is Json

pub fn Ledger.new() -> Ledger {
  Ledger { receipts: Map(), caps: [], may_hold_later_pages: false }
}

fn Ledger.counts_for(self, receipt: Receipt, arrival: Arrival, campus: Campus) -> Bool {
  arrival.counts_for(receipt.set, campus) and not @asides.has(receipt)
}

// Returns the arrival that all of this run's replies share.
pub fn Ledger.begin_run(edit self, campus: Campus, now: Second) -> Arrival {
  claim @has_begun(old self, result)
  claim result.read_at == now and result.cap == campus.cap and result.url == campus.url

  @set_aside_later_pages()
  if not @caps.has(campus.cap) { @caps.push(campus.cap) }
  run = Arrival { read_at: now, cap: campus.cap, batch: @receipts.size, url: campus.url }
  renew(edit @receipts, run)
  renew_shelves(edit @pages, run)
  run
}

fn renew<K: Key>(edit arrivals: Map<K, Arrival>, run: Arrival) {
  claim arrivals.size == old arrivals.size
  claim every key, _ in arrivals { (old arrivals).has(key) }
  claim every key, first in old arrivals { arrivals.get(key) == first.under(run) }

  for _, edit arrival in arrivals {
    arrival.cap = min(arrival.cap, run.cap)
    arrival.fill_in_url(run)
  }
}

fn renew_shelves(edit shelves: Map<FileName, Map<Page, Arrival>>, run: Arrival) {
  claim every name, _ in shelves { (old shelves).has(name) }
  claim every name, was in old shelves {
    shelves.get(name) is some(shelf)
      and (every page, _ in shelf { was.has(page) })
      and every page, first in was { shelf.get(page) == first.under(run) }
  }

  for _, edit shelf in shelves { renew(edit shelf, run) }
}

// A reply whose set is unknown counts for the one that the campus had when it was first read.
pub fn Ledger.assume_set(edit self, campus: Campus, reply: Reply) {
  claim identical(self, Ledger { ..old self, assumed_sets: @assumed_sets })

  if reply.is_set_unknown() and not @assumed_sets.has(EmptyReply(reply)) {
    @assumed_sets[EmptyReply(reply)] = campus.set
  }
}

pub fn Ledger.set_of(self, reply: Reply) -> Text? {
  if reply.is_set_unknown() and @assumed_sets.get(EmptyReply(reply)) is some(set) { return set }
  reply.heading.set
}

// Returns whether the reply gave a new receipt. Reading a file again mustn't make it look fresher.
pub fn Ledger.enter(edit self, reply: Reply, arrival: Arrival) -> Bool {
  proved require @is_latest(arrival)
  claim @has_entered(old self, reply, arrival) and identical(@pages, old @pages)
  claim result == (@receipts.size > old @receipts.size)

  asked = reply.asked() else return false
  receipt = Receipt {
    asked,
    set: @set_of(reply),
    sent: reply.heading.sent,
    records: reply.records.size,
    ending: reply.ending,
    is_named_in_days: reply.is_named_in_days(),
  }

  if @holds_older_form_of(receipt) { return false }
  @drifts[receipt] = drift(reply, asked)
  @digests[receipt] = digest(reply)
  if reply.is_only_trailed { @trailed.add(receipt) }
  if @receipts.has(receipt) { return false }
  @receipts[receipt] = arrival
  true
}

pub fn Ledger.note_timeout(edit self, campus: Campus, asked: Span) {
  claim identical(self, Ledger { ..old self, timeouts: @timeouts })

  if asked.length() > longest_unsplit_timeout {
    @timeouts.push_unique(Timeout { asked, set: campus.set, url: campus.url })
  }
}

pub fn Ledger.timed_out(self, campus: Campus) -> List<Span> {
  @timeouts
    .filter(timeout => campus.has_source(timeout.set, timeout.url))
    .map(timeout => timeout.asked)
}
