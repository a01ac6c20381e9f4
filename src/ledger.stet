// Keeps a receipt for each of a campus's replies, and decides from them which ranges are complete.
// It keeps the evidence and not the verdict, so correcting a campus's settings reopens any range
// that was trusted by mistake.
part ledger/paging, ledger/paging_proofs, ledger/proofs, ledger/specs, ledger/stalls

import codec
import json { Json }
import sha256
import ./campus { Campus, Cap }
import ./datestamp { day }
import ./file_name { FileName, PageNumber }
import ./page { Cause, Fault, FaultKind, Page, order_holds }
import ./reply { Ending, Reply }
import ./span { Second, Span, covers }

pub data Receipt {
  asked: Span,
  set: Text?,
  sent: Second,
  records: Size,
  ending: Ending,
  is_named_in_days: Bool = false,  // An older memory never says so.
}

// The run that first read a reply.
pub data Arrival {
  read_at: Second,    // Our own clock may be wrong too, so this can't put runs in order.
  cap: Cap,           // The lowest cap that the campus has been given, from that run on.
  batch: Size,        // This is higher for a later run.
  url: Text? = none,  // The campus's. An older memory has none, and takes that of its next run.
}

fn Arrival.is_from(self, campus: Campus) -> Bool { campus.has_address(@url else campus.url) }

// A request that left a file with no heading. `set` and `url` are the campus's when it was read.
pub data Timeout { asked: Span, set: Text?, url: Text }

// A campus that's down times out on every range, so halving has to stop somewhere.
const longest_unsplit_timeout = 90 * day

// All that tells one reply from another, if it has no records and its set is unknown.
pub data EmptyReply { url: Text, asked: Span?, sent: Second }

fn EmptyReply.new(reply: Reply) -> EmptyReply {
  EmptyReply { url: reply.url, asked: reply.asked, sent: reply.sent }
}

pub type Ledger {
  pub readonly receipts: Map<Receipt, Arrival>,
  pub readonly caps: List<Cap>,  // Every cap that the campus has been given.
  pub readonly timeouts: List<Timeout> = [],
  pub readonly assumed_sets: Map<EmptyReply, Text?> = Map(),
  // An older memory lacks these three, and gains the entries whose files are read again.
  pub readonly drifts: Map<Receipt, Size> = Map(),   // Each reply's `drift`.
  pub readonly digests: Map<Receipt, Text> = Map(),  // Each reply's `digest`.
  pub readonly trailed: Set<Receipt> = Set(),        // The replies that are `is_only_trailed`.
  // Each page is shelved under its file's name in days, whether or not tokens are being followed.
  pub readonly pages: Map<FileName, Map<Page, Arrival>> = Map(),
  pub readonly faults: Set<Fault> = Set(),
  pub readonly overdue: Set<NextPage> = Set(),
  pub readonly reported: Set<ListId> = Set(),  // The lists whose failure has been warned of.
  // These receipts answer no range, and only show what the campus's clock said.
  pub readonly asides: Set<Receipt> = Set(),
  may_hold_later_pages: Bool = true,  // Among its receipts. Only an older memory may.
}
  // So the number of receipts is a batch that no run has used.
  claim every _, arrival in @receipts { arrival.batch < @receipts.size }
  claim every _, shelf in @pages {
    every _, arrival in shelf { arrival.batch <= @receipts.size }
  }
  claim every method { @keeps(old self) }

pub Ledger is Json

pub fn Ledger.new() -> Ledger {
  Ledger { receipts: Map(), caps: [], may_hold_later_pages: false }
}

fn Ledger.counts_for(self, receipt: Receipt, arrival: Arrival, campus: Campus) -> Bool {
  receipt.set == campus.set and arrival.is_from(campus) and not @asides.has(receipt)
}

// Returns the arrival that all of this run's replies share.
pub fn Ledger.begin_run(edit self, campus: Campus, now: Second) -> Arrival {
  claim @has_begun(old self, result)
  claim result.read_at == now and result.cap == campus.cap and result.url == campus.url

  if @may_hold_later_pages { @set_aside_later_pages() }
  if not @caps.has(campus.cap) { @caps.push(campus.cap) }
  run = Arrival { read_at: now, cap: campus.cap, batch: @receipts.size, url: campus.url }
  renew(edit @receipts, run)
  renew_shelves(edit @pages, run)
  run
}

fn renew<K: Key>(edit arrivals: Map<K, Arrival>, run: Arrival) {
  claim arrivals.size == old arrivals.size
  claim every key, _ in arrivals { (old arrivals).has(key) }
  claim every key, first in old arrivals { arrivals.get(key) == first.under(run) }

  for _, edit arrival in arrivals {
    arrival.cap = min(arrival.cap, run.cap)
    if arrival.url is none { arrival.url = run.url }
  }
}

fn renew_shelves(edit shelves: Map<FileName, Map<Page, Arrival>>, run: Arrival) {
  claim every name, _ in shelves { (old shelves).has(name) }
  claim every name, was in old shelves {
    shelves.get(name) is some(shelf)
      and (every page, _ in shelf { was.has(page) })
      and every page, first in was { shelf.get(page) == first.under(run) }
  }

  for _, edit shelf in shelves { renew(edit shelf, run) }
}

// A reply whose set is unknown counts for the one that the campus had when it was first read.
pub fn Ledger.assume_set(edit self, campus: Campus, reply: Reply) {
  claim identical(self, Ledger { ..old self, assumed_sets: @assumed_sets })

  if reply.is_set_unknown() and not @assumed_sets.has(EmptyReply(reply)) {
    @assumed_sets[EmptyReply(reply)] = campus.set
  }
}

pub fn Ledger.set_of(self, reply: Reply) -> Text? {
  if reply.is_set_unknown() and @assumed_sets.get(EmptyReply(reply)) is some(set) { return set }
  reply.set
}

// Returns whether the reply gave a new receipt. Reading a file again mustn't make it look fresher.
pub fn Ledger.enter(edit self, reply: Reply, arrival: Arrival) -> Bool {
  proved require @is_latest(arrival)
  claim @has_entered(old self, reply, arrival) and identical(@pages, old @pages)
  claim result == (@receipts.size > old @receipts.size)

  asked = reply.asked else return false
  receipt = Receipt {
    asked,
    set: @set_of(reply),
    sent: reply.sent,
    records: reply.records.size,
    ending: reply.ending,
    is_named_in_days: reply.is_named_in_days,
  }

  // An older memory may hold this reply, without saying how it was named.
  if receipt.is_named_in_days and @receipts.has(Receipt { ..receipt, is_named_in_days: false }) {
    return false
  }

  @drifts[receipt] = drift(reply, asked)
  @digests[receipt] = digest(reply)
  if reply.is_only_trailed { @trailed.add(receipt) }
  if @receipts.has(receipt) { return false }
  @receipts[receipt] = arrival
  true
}

// Keeps the date of a reply that answers no range. Returns whether it newly shows a fallen clock.
pub fn Ledger.enter_aside(
  edit self,
  campus: Campus,
  asked: Span,
  sent: Second,
  arrival: Arrival,
) -> Bool {
  proved require @is_latest(arrival)
  claim @is_latest(arrival) and @has_set_aside(old self, arrival)
  claim if is_clock_behind(asked, sent, campus) {
    any receipt, _ in @receipts { receipt.asked == asked and receipt.sent == sent }
  }

  // A later date shows no fall, whatever the clock error is changed to.
  receipt = Receipt { asked, set: none, sent, records: 0, ending: :broken }
  if sent >= asked.end or @receipts.has(receipt) { return false }
  @receipts[receipt] = arrival
  @asides.add(receipt)
  is_clock_behind(asked, sent, campus)
}

// More than half of the reply's records lie at least this far outside the range.
fn drift(reply: Reply, asked: Span) -> Size {
  distances = reply.records.map(record => asked.distance_to(record.version.stamp)).sorted()
  if distances.is_empty() { 0 } else { distances[(distances.size - 1) / 2] }
}

// Replies share this if they have the same identifiers and datestamps, in any order.
fn digest(reply: Reply) -> Text {
  var copies = reply.records.map(record => (record.identifier[..], record.version.stamp)).sorted()
  copies.dedup()
  var hash = sha256.Sha256.new()
  for (identifier, stamp) in copies { hash.add("{stamp} {identifier.size} {identifier}") }
  codec.hex(hash.digest())
}

pub fn Ledger.note_timeout(edit self, campus: Campus, asked: Span) {
  claim identical(self, Ledger { ..old self, timeouts: @timeouts })

  if asked.length() > longest_unsplit_timeout {
    @timeouts.push_unique(Timeout { asked, set: campus.set, url: campus.url })
  }
}

// Each list has a range for each reply of its kind, so the ranges may overlap or repeat.
pub data Findings {
  complete: List<Span> = [],
  capped: List<Span> = [],  // This leaves out those that ignored their dates, or are paged.
  interrupted: List<Span> = [],
}

pub fn Ledger.findings(self, campus: Campus, paging: Paging = Paging {}) -> Findings {
  claim every second: Second {
    covers(result.complete, second) == @vouches_for(campus, second)
  }

  setbacks = @setbacks(campus)
  var findings = Findings {}
  for receipt, arrival in @receipts {
    invariant every second: Second {
      covers(findings.complete, second) == any done, its_arrival in @receipts {
        not _rest.has(done) and @is_evidence(done, its_arrival, campus, second)
      }
    }

    if not @counts_for(receipt, arrival, campus) { continue }

    if @is_capped(receipt, arrival, campus) and not @starts_finished_list(receipt, campus) {
      if not (paging.uncapped.has(receipt) or @ignored_dates(receipt, arrival, campus)) {
        findings.capped.push(receipt.asked)
      }
    } else if receipt.ending is :broken {
      findings.interrupted.push(receipt.asked)
    } else {
      answered = earliest_clock(receipt, arrival, setbacks, campus)
      if settled_part(receipt, answered, campus) is some(part) { findings.complete.push(part) }
    }
  }

  findings
}

pub fn Ledger.timed_out(self, campus: Campus) -> List<Span> {
  @timeouts
    .filter(timeout => timeout.set == campus.set and campus.has_address(timeout.url))
    .map(timeout => timeout.asked)
}

fn Ledger.is_capped(self, receipt: Receipt, arrival: Arrival, campus: Campus) -> Bool {
  receipt.ending is :partial or @is_full(receipt.records, receipt.sent, arrival, campus)
}

// Many catalogs stop at their cap without saying so, so a full reply always counts as capped. One
// that's exactly as long as an earlier cap may have stopped at that.
fn Ledger.is_full(self, records: Size, sent: Second, arrival: Arrival, campus: Campus) -> Bool {
  records >= min(campus.cap, arrival.cap)
    or (@caps.any(cap => cap == records) and not @had_room(records, sent, arrival, campus))
}

// Splitting such a reply's range would only bring the same records twice.
fn Ledger.ignored_dates(self, receipt: Receipt, arrival: Arrival, campus: Campus) -> Bool {
  @is_mostly_outside(receipt, campus) and @is_capped(receipt, arrival, campus)
}

fn Ledger.is_mostly_outside(self, receipt: Receipt, campus: Campus) -> Bool {
  @drifts.get(receipt) is some(distance) and distance > campus.clock_error()
}

// Whether a reply ignored this gap's dates, and none has heeded them since.
pub fn Ledger.is_ignored(self, gap: Span, campus: Campus, paging: Paging = Paging {}) -> Bool {
  @receipts.any(
    (receipt, arrival) => part_asked_for(gap, receipt.asked, campus) is some(part)
      and @ignored_dates(receipt, arrival, campus)
      and not paging.uncapped.has(receipt)
      and @counts_for(receipt, arrival, campus)
      and not @was_heeded(part, recency(receipt, arrival), campus)
  )
}

// The gap may have grown, as more days fell due. A neighbor's overlap doesn't count.
fn part_asked_for(gap: Span, asked: Span, campus: Campus) -> Span? {
  part = try gap.intersection(asked)
  if part == gap or part.length() > min(campus.overlap(), asked.length() / 2) { part } else { none }
}

fn Ledger.was_heeded(self, dates: Span, since: (Int, Int), campus: Campus) -> Bool {
  @receipts.any(
    (receipt, arrival) => receipt.asked.contains(dates)
      and recency(receipt, arrival) > since
      and receipt.ending is not :broken
      and not @ignored_dates(receipt, arrival, campus)
      and @counts_for(receipt, arrival, campus)
  )
}

// Of two replies with one date, the shorter is taken as the later, since it comes from a split.
fn recency(receipt: Receipt, arrival: Arrival) -> (Int, Int) {
  (min(receipt.sent, arrival.read_at), -receipt.asked.length())
}

// Whether earlier runs show that the catalog could have sent more. The setting alone doesn't: the
// reply may have been on its way when that was raised, or the campus may have changed nothing.
fn Ledger.had_room(self, records: Size, sent: Second, arrival: Arrival, campus: Campus) -> Bool {
  was_raised = @receipts.any(
    (_, run) => run.batch < arrival.batch
      and run.cap > records
      and run.read_at + campus.clock_error() <= sent
  )

  was_raised
    and @receipts.any(
      (other, run) => run.batch < arrival.batch and other.records > records and run.is_from(campus)
    )
}

// A request only reaches past what's due by its overlap. So a reply that's dated earlier still
// shows a clock that has fallen back by more than its error, as one may after a power cut.
pub fn is_clock_behind(asked: Span, sent: Second, campus: Campus) -> Bool {
  sent + campus.overlap() < asked.end
}

// In this `batch`, at `read_at`, we learned that the campus's clock had been back at `clock`. It
// may have stamped records into ranges that were complete by then, at any time after `right_at`.
data Setback { batch: Size, read_at: Second, clock: Second, right_at: Second? }

// The clock has ticked on since it fell, so this winds it back to when it was last seen.
fn Setback.lowest_after(self, answered: Second) -> Int {
  last_seen = max(answered, @right_at else answered)
  @clock - max(@read_at - last_seen, 0)
}

// A reply that's read later may still have been sent first. Its date tells, unless our own clock
// has gone back since.
fn Setback.may_follow(self, receipt: Receipt, arrival: Arrival, campus: Campus) -> Bool {
  arrival.batch <= @batch or receipt.sent - campus.clock_error() < @read_at <= arrival.read_at
}

fn Ledger.setbacks(self, campus: Campus) -> List<Setback> {
  claim every receipt, arrival in @receipts {
    if is_clock_behind(receipt.asked, receipt.sent, campus) {
      any setback in result { @shows(setback, receipt, arrival, campus) }
    }
  }

  claim every setback in result {
    any receipt, arrival in @receipts {
      is_clock_behind(receipt.asked, receipt.sent, campus)
        and @shows(setback, receipt, arrival, campus)
    }
  }

  var setbacks = List<Setback>()
  for receipt, arrival in @receipts {
    if is_clock_behind(receipt.asked, receipt.sent, campus) {
      setbacks.push(Setback {
        batch: arrival.batch,
        read_at: arrival.read_at,
        clock: receipt.sent,
        right_at: @last_right(receipt, arrival, campus),
      })
    }
  }

  setbacks
}

// The earliest date of a reply that showed a fallen clock.
pub fn Ledger.lowest_clock(self, campus: Campus) -> Second? {
  @receipts
    .filter_map((receipt, _) => if is_clock_behind(receipt.asked, receipt.sent, campus) {
      receipt.sent
    } else {
      none
    })
    .min()
}

// When the two clocks last agreed, before the sign of a setback can have been asked for.
fn Ledger.last_right(self, sign: Receipt, noticed: Arrival, campus: Campus) -> Second? {
  claim every moment: Int {
    (result is some(last) and moment <= last) == @was_right(sign, noticed, campus, since: moment)
  }

  planned = sign.asked.end - campus.overlap() + campus.clock_error()
  var last: Second? = none
  for receipt, arrival in @receipts {
    if arrival.batch < noticed.batch
        and arrival.read_at <= min(planned, receipt.sent + campus.clock_error()) {
      answered = min(receipt.sent, arrival.read_at)
      last = max(answered, last else answered)
    }
  }

  last
}

// The earliest that either side's clock may have shown, from this reply onward.
fn earliest_clock(receipt: Receipt, arrival: Arrival, setbacks: [Setback], campus: Campus) -> Int {
  claim result <= receipt.sent and result <= arrival.read_at
  claim every setback in setbacks {
    not setback.may_follow(receipt, arrival, campus)
      or result <= setback.lowest_after(min(receipt.sent, arrival.read_at))
  }

  claim result == min(receipt.sent, arrival.read_at) or any setback in setbacks {
    setback.may_follow(receipt, arrival, campus)
      and result == setback.lowest_after(min(receipt.sent, arrival.read_at))
  }

  answered = min(receipt.sent, arrival.read_at)
  var earliest: Int = answered
  for setback in setbacks {
    if setback.may_follow(receipt, arrival, campus) {
      earliest = min(earliest, setback.lowest_after(answered))
    }
  }

  earliest
}

// The whole days or seconds that were searched, and that no new record could be stamped with after
// `answered`.
fn settled_part(receipt: Receipt, answered: Int, campus: Campus) -> Span? {
  claim every second: Second {
    (result is some(part) and part.has(second))
      == (holds_step(receipt, second, campus) and settled_at(second, campus) <= answered)
  }

  // A catalog that takes seconds may have read a date in `until` as that day's first second.
  skips_last_day = receipt.is_named_in_days and campus.granularity is :second
  searched_to = receipt.asked.end - if skips_last_day { day } else { 0 }
  step = campus.step()
  start = receipt.asked.start.ceil_div(step) * step
  end = min(searched_to, answered - campus.clock_error()).floor_div(step) * step
  if start < end { Span { start, end } } else { none }
}
