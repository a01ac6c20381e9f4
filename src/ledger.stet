// Keeps a receipt for each of a campus's replies, and decides from them which ranges are complete.
// It keeps the evidence and not the verdict, so correcting a campus's settings reopens any range
// that was trusted by mistake.
import json { Json }
import ./campus { Campus, Cap }
import ./reply { Ending, Reply }
import ./span { Second, Span, covers }

pub data Receipt { asked: Span, set: Text?, sent: Second, records: Size, ending: Ending }

// Our own time, and the campus's cap, when a reply was first read.
pub data Arrival { read_at: Second, cap: Cap }

pub type Ledger {
  pub readonly receipts: Map<Receipt, Arrival> = Map(),
  pub readonly caps: List<Cap> = [],  // Every cap that the campus has been given.
}

pub Ledger is Json

pub fn Ledger.new() -> Ledger { Ledger {} }

pub fn Ledger.note_cap(edit self, cap: Cap) {
  if not @caps.has(cap) { @caps.push(cap) }
}

// Returns whether the reply gave a new receipt. Reading a file again mustn't make it look fresher.
pub fn Ledger.enter(edit self, reply: Reply, arrival: Arrival) -> Bool {
  claim every receipt, first in old @receipts { @receipts.get(receipt) == first }
  claim every receipt, entered in @receipts {
    (old @receipts).has(receipt) or (describes(receipt, reply) and entered == arrival)
  }

  asked = reply.asked else return false
  receipt = Receipt {
    asked,
    set: reply.set,
    sent: reply.sent,
    records: reply.records.size,
    ending: reply.ending,
  }

  if @receipts.has(receipt) { return false }
  @receipts[receipt] = arrival
  true
}

spec fn describes(receipt: Receipt, reply: Reply) -> Bool {
  reply.asked == receipt.asked
    and reply.set == receipt.set
    and reply.sent == receipt.sent
    and reply.records.size == receipt.records
    and reply.ending == receipt.ending
}

// Each list has a range for each reply of its kind, so the ranges may overlap or repeat.
pub data Findings {
  complete: List<Span> = [],
  capped: List<Span> = [],
  interrupted: List<Span> = [],
}

pub fn Ledger.findings(self, campus: Campus) -> Findings {
  claim every second: Second {
    covers(result.complete, second) == @vouches_for(campus, second)
  }

  var findings = Findings {}
  for receipt, arrival in @receipts {
    if receipt.set != campus.set { continue }

    if @is_capped(receipt, min(campus.cap, arrival.cap)) {
      findings.capped.push(receipt.asked)
    } else if receipt.ending is :broken {
      findings.interrupted.push(receipt.asked)
    } else if settled_part(receipt.asked, min(receipt.sent, arrival.read_at), campus)
        is some(part) {
      findings.complete.push(part)
    }
  }

  findings
}

// Many catalogs stop at their cap without saying so, so a full reply always counts as capped. One
// that's exactly as long as an earlier cap may have been on its way since before that was raised.
fn Ledger.is_capped(self, receipt: Receipt, cap: Int) -> Bool {
  receipt.ending is :partial or receipt.records >= cap or @caps.any(each => each == receipt.records)
}

// The whole days or seconds of `asked` that no new record could be stamped with after `answered`.
fn settled_part(asked: Span, answered: Second, campus: Campus) -> Span? {
  step = campus.step()
  start = asked.start.ceil_div(step) * step
  end = min(asked.end, answered - campus.clock_error()).floor_div(step) * step
  if start < end { Span { start, end } } else { none }
}

// What it means for a second to be complete.
pub spec fn Ledger.vouches_for(self, campus: Campus, second: Second) -> Bool {
  (start, end) = match campus.granularity {
    :day => (second - second.floor_mod(86_400), second - second.floor_mod(86_400) + 86_400)
    :second => (second, second + 1)
  }

  settled_at = end + campus.clock_error_hours * 3600
  any receipt, arrival in @receipts {
    receipt.ending is :whole
      and receipt.records < campus.cap
      and receipt.records < arrival.cap
      and (every cap in @caps { receipt.records != cap })
      and receipt.set == campus.set
      and receipt.asked.start <= start
      and end <= receipt.asked.end
      and settled_at <= receipt.sent
      and settled_at <= arrival.read_at
  }
}
