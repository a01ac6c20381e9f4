// Finds the ranges that halving can't help, and the gaps that are stuck for that.
part of ledger

// Why halving a range wouldn't help. A step is a day, or a second if the catalog takes seconds.
pub type Trouble =
  | full_step      // It's capped, and it's only one step long.
  | damaged_step   // It's interrupted, and it's only one step long.
  | dates_ignored  // Most of its records are from outside it.
  | trailing_text  // It would be complete, but for what follows the closing tag.
  | same_records   // A range that doesn't overlap it was answered with the same records.

fn Ledger.has_trouble(
  self,
  trouble: Trouble,
  receipt: Receipt,
  arrival: Arrival,
  sightings: Sightings,
  campus: Campus,
) -> Bool {
  is_capped = @is_capped(receipt, arrival, campus)
  is_interrupted = receipt.ending is :broken and not is_capped
  is_one_step = receipt.asked.length() == campus.step()
  match trouble {
    :full_step => is_capped and is_one_step
    :damaged_step => is_interrupted and is_one_step
    :dates_ignored => (is_capped or is_interrupted) and @is_mostly_outside(receipt, campus)
    :trailing_text => is_interrupted and @trailed.has(receipt)
    :same_records =>
      (is_capped or is_interrupted) and @has_twin(receipt, arrival, sightings, campus)
  }
}

// More than half of the reply's records lie at least this far outside the range.
fn drift(reply: Reply, asked: Span) -> Size {
  distances = reply.records.map(record => asked.distance_to(record.version.stamp)).sorted()
  if distances.is_empty() { 0 } else { distances[(distances.size - 1) / 2] }
}

fn Ledger.is_mostly_outside(self, receipt: Receipt, campus: Campus) -> Bool {
  @drifts.get(receipt) is some(distance) and distance > campus.clock_error()
}

// Splitting such a reply's range would only bring the same records twice.
fn Ledger.is_capped_by_strays(self, receipt: Receipt, arrival: Arrival, campus: Campus) -> Bool {
  @is_mostly_outside(receipt, campus) and @is_capped(receipt, arrival, campus)
}

// Puts replies in order, field by field. It's greater for a later reply.
data Recency {
  date: Second,    // Its own, unless that's after it was read.
  shortness: Int,  // Of two with one date, the shorter is the later, since it comes from a split.
  // The rest only break ties.
  batch: Size,
  sent: Second,
  records: Size,
}

Recency is Ordered

fn Recency.new(receipt: Receipt, arrival: Arrival) -> Recency {
  Recency {
    date: min(receipt.sent, arrival.read_at),
    shortness: -receipt.asked.length(),
    batch: arrival.batch,
    sent: receipt.sent,
    records: receipt.records,
  }
}

// Whether it's later without the help of a tie-break.
fn Recency.is_clearly_after(self, other: Recency) -> Bool {
  (@date, @shortness) > (other.date, other.shortness)
}

// A reply whose trouble keeps its open dates stuck, until a later one for them is free of it.
//
// A firm stall is a capped reply that ignored its dates. One such reply is enough, and only a sound
// reply that's clearly later can end it, so a cut doesn't start the halving again.
//
// Any other is the latest reply for a range that would be halved. Any later reply can end it, even
// one that's cut short.
data Stall { asked: Span, trouble: Trouble, recency: Recency, is_firm: Bool }

pub type Stalls {
  ranked: List<Stall>,  // Of those that hold for a gap, the last gives its trouble.
  spared: Set<Span>,
  sightings: Sightings,
}

// Whether a range that would be halved is left whole.
pub fn Stalls.spares(self, range: Span) -> Bool { @spared.has(range) }

// `capped` and `repeated` are the ranges that would be halved, the latter for being interrupted
// twice. A firm stall's reply is never a reason to halve, so `findings` has left it out of those.
pub fn Ledger.stalls(
  self,
  capped: [Span],
  repeated: [Span],
  paging: Paging,
  campus: Campus,
) -> Stalls {
  sightings = @sightings(campus)
  latest = @latest_stalls(Set.of(capped), Set.of(repeated), sightings, campus)

  // A range that's too short to halve is still cut off from its neighbors, so that they can finish.
  spared = latest.filter(stall => stall.trouble is not :damaged_step).map(stall => stall.asked)
  Stalls {
    ranked: @firm_stalls(paging, campus) + latest.sorted_by(stall => stall.recency),
    spared: Set.of(spared),
    sightings,
  }
}

fn Ledger.firm_stalls(self, paging: Paging, campus: Campus) -> List<Stall> {
  var stalls = List<Stall>()
  for receipt, arrival in @receipts {
    if @is_capped_by_strays(receipt, arrival, campus)
        and not paging.uncapped.has(receipt)
        and @counts_for(receipt, arrival, campus) {
      recency = Recency(receipt, arrival)
      stalls.push(Stall { asked: receipt.asked, trouble: :dates_ignored, recency, is_firm: true })
    }
  }

  stalls
}

// What's looked for in a range's latest reply. The first that's found is its trouble. A full step
// needs no stall: it's cut off as any capped range is, and `plan` then finds nothing left to halve.
const troubles_if_capped: List<Trouble> = [:same_records]

const troubles_if_repeated: List<Trouble> = [
  :dates_ignored,
  :trailing_text,
  :same_records,
  :damaged_step,
]

fn Ledger.latest_stalls(
  self,
  capped: Set<Span>,
  repeated: Set<Span>,
  sightings: Sightings,
  campus: Campus,
) -> List<Stall> {
  var latest = Map<Span, (Receipt, Arrival)>()
  for receipt, arrival in @receipts {
    // One interruption is bad luck, and doesn't undo what a capped reply showed.
    has_say = repeated.has(receipt.asked)
      or (capped.has(receipt.asked) and not @is_interrupted(receipt, arrival, campus))
    if not (has_say and @counts_for(receipt, arrival, campus)) { continue }
    edit held = latest.get_or_insert(receipt.asked, (receipt, arrival))
    if Recency(receipt, arrival) > Recency(held.0, held.1) { held = (receipt, arrival) }
  }

  timed_out = @timed_out(campus)
  var stalls = List<Stall>()
  for asked, (receipt, arrival) in latest {
    if timed_out.has(asked) { continue }  // A range that's halved for a timeout stays so.
    suspects = if repeated.has(asked) { troubles_if_repeated } else { troubles_if_capped }
    trouble = suspects.first_where(each => @has_trouble(each, receipt, arrival, sightings, campus))
      else continue

    stalls.push(Stall { asked, trouble, recency: Recency(receipt, arrival), is_firm: false })
  }

  stalls
}

// The trouble that keeps this gap stuck, if a stall does.
pub fn Ledger.trouble_with(self, gap: Span, stalls: Stalls, campus: Campus) -> Trouble? {
  for stall in reverse stalls.ranked {
    dates = part_asked_for(gap, stall.asked, campus) else continue
    if not @has_ended(stall, dates, stalls.sightings, campus) { return stall.trouble }
  }

  none
}

// The gap may have grown, as more days fell due. A neighbor's overlap doesn't count.
fn part_asked_for(gap: Span, asked: Span, campus: Campus) -> Span? {
  part = try gap.intersection(asked)
  if part == gap or part.length() > min(campus.overlap(), asked.length() / 2) { part } else { none }
}

// Whether a later reply for all of these dates was free of the stall's trouble.
fn Ledger.has_ended(self, stall: Stall, dates: Span, sightings: Sightings, campus: Campus) -> Bool {
  // Any other reply is for a wider range, and says nothing about this one by itself.
  if stall.trouble is :damaged_step { return false }

  @receipts.any(
    (receipt, arrival) => receipt.asked.contains(dates)
      and stall.may_end_with(receipt, arrival)
      and @counts_for(receipt, arrival, campus)
      and not @has_trouble(stall.trouble, receipt, arrival, sightings, campus)
  )
}

fn Stall.may_end_with(self, receipt: Receipt, arrival: Arrival) -> Bool {
  recency = Recency(receipt, arrival)
  if @is_firm {
    recency.is_clearly_after(@recency) and receipt.ending is not :broken
  } else {
    recency > @recency
  }
}
