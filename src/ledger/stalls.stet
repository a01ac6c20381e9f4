// Finds the ranges that halving can't help, and the gaps that are stuck for that.
part of ledger

// Why halving a range wouldn't help. A step is a day, or a second if the catalog takes seconds.
pub type Trouble =
  | full_step      // It's capped, and it's only one step long.
  | damaged_step   // It's interrupted, and it's only one step long.
  | dates_ignored  // Most of its records are from outside it.
  | trailing_text  // It would be complete, but for what follows the closing tag.
  | same_records   // A range that doesn't overlap it was answered with the same records.

// A range's latest reply has this trouble.
data Stall { asked: Span, trouble: Trouble, lateness: Lateness }

// This is greater for a later reply. Its other parts only break ties in `recency`.
type Lateness = ((Int, Int), Size, Second, Size)

fn lateness(receipt: Receipt, arrival: Arrival) -> Lateness {
  (recency(receipt, arrival), arrival.batch, receipt.sent, receipt.records)
}

pub type Stalls { by_range: Map<Span, Stall>, sightings: Sightings }

// A range that's too short to halve is still cut off from its neighbors, so that they can finish.
pub fn Stalls.spares(self, range: Span) -> Bool {
  @by_range.get(range) is some(stall) and stall.trouble is not :damaged_step
}

// What's looked for in a range's latest reply. The first that's found is its trouble.
const troubles_if_repeated: List<Trouble> = [
  :dates_ignored,
  :trailing_text,
  :same_records,
  :damaged_step,
]

const troubles_if_capped: List<Trouble> = [:same_records]

// `capped` and `repeated` are the ranges that would be halved, the latter for being interrupted
// twice.
pub fn Ledger.stalls(self, capped: [Span], repeated: [Span], campus: Campus) -> Stalls {
  (were_capped, were_repeated) = (Set.of(capped), Set.of(repeated))
  var latest = Map<Span, (Receipt, Arrival)>()
  for receipt, arrival in @receipts {
    // One interruption is bad luck, and doesn't undo what a capped reply showed.
    has_say = were_repeated.has(receipt.asked)
      or (were_capped.has(receipt.asked) and not @is_interrupted(receipt, arrival, campus))
    if not (has_say and @counts_for(receipt, arrival, campus)) { continue }
    edit held = latest.get_or_insert(receipt.asked, (receipt, arrival))
    if lateness(receipt, arrival) > lateness(held.0, held.1) { held = (receipt, arrival) }
  }

  timed_out = @timed_out(campus)
  sightings = @sightings(campus)
  var by_range = Map<Span, Stall>()
  for asked, (receipt, arrival) in latest {
    if timed_out.has(asked) { continue }  // A range that's halved for a timeout stays so.
    suspects = if were_repeated.has(asked) { troubles_if_repeated } else { troubles_if_capped }
    trouble = suspects.first_where(each => @has_trouble(each, receipt, arrival, sightings, campus))
      else continue

    by_range[asked] = Stall { asked, trouble, lateness: lateness(receipt, arrival) }
  }

  Stalls { by_range, sightings }
}

fn Ledger.has_trouble(
  self,
  trouble: Trouble,
  receipt: Receipt,
  arrival: Arrival,
  sightings: Sightings,
  campus: Campus,
) -> Bool {
  is_capped = @is_capped(receipt, arrival, campus)
  is_interrupted = receipt.ending is :broken and not is_capped
  is_one_step = receipt.asked.length() == campus.step()
  match trouble {
    :full_step => is_capped and is_one_step
    :damaged_step => is_interrupted and is_one_step
    :dates_ignored => (is_capped or is_interrupted) and @is_mostly_outside(receipt, campus)
    :trailing_text => is_interrupted and @trailed.has(receipt)
    :same_records =>
      (is_capped or is_interrupted) and @has_twin(receipt, arrival, sightings, campus)
  }
}

// The latest trouble with this gap's dates that no reply has been free of since.
pub fn Ledger.trouble_with(self, gap: Span, stalls: Stalls, campus: Campus) -> Trouble? {
  var found: Stall? = none
  for _, stall in stalls.by_range {
    dates = part_asked_for(gap, stall.asked, campus) else continue
    if found is some(later) and later.lateness > stall.lateness { continue }
    if not @has_passed(stall, dates, stalls.sightings, campus) { found = stall }
  }

  found?.trouble
}

fn Ledger.has_passed(
  self,
  stall: Stall,
  dates: Span,
  sightings: Sightings,
  campus: Campus,
) -> Bool {
  // Any other reply is for a wider range, and says nothing about this one by itself.
  if stall.trouble is :damaged_step { return false }

  @receipts.any(
    (receipt, arrival) => receipt.asked.contains(dates)
      and lateness(receipt, arrival) > stall.lateness
      and @counts_for(receipt, arrival, campus)
      and not @has_trouble(stall.trouble, receipt, arrival, sightings, campus)
  )
}

// More than half of the reply's records lie at least this far outside the range.
fn drift(reply: Reply, asked: Span) -> Size {
  distances = reply.records.map(record => asked.distance_to(record.version.stamp)).sorted()
  if distances.is_empty() { 0 } else { distances[(distances.size - 1) / 2] }
}

fn Ledger.is_mostly_outside(self, receipt: Receipt, campus: Campus) -> Bool {
  @drifts.get(receipt) is some(distance) and distance > campus.clock_error()
}

// Splitting such a reply's range would only bring the same records twice.
fn Ledger.ignored_dates(self, receipt: Receipt, arrival: Arrival, campus: Campus) -> Bool {
  @is_mostly_outside(receipt, campus) and @is_capped(receipt, arrival, campus)
}

// Whether a reply ignored this gap's dates, and none has heeded them since.
pub fn Ledger.is_ignored(self, gap: Span, campus: Campus, paging: Paging = Paging {}) -> Bool {
  @receipts.any(
    (receipt, arrival) => part_asked_for(gap, receipt.asked, campus) is some(part)
      and @ignored_dates(receipt, arrival, campus)
      and not paging.uncapped.has(receipt)
      and @counts_for(receipt, arrival, campus)
      and not @was_heeded(part, recency(receipt, arrival), campus)
  )
}

// The gap may have grown, as more days fell due. A neighbor's overlap doesn't count.
fn part_asked_for(gap: Span, asked: Span, campus: Campus) -> Span? {
  part = try gap.intersection(asked)
  if part == gap or part.length() > min(campus.overlap(), asked.length() / 2) { part } else { none }
}

fn Ledger.was_heeded(self, dates: Span, since: (Int, Int), campus: Campus) -> Bool {
  @receipts.any(
    (receipt, arrival) => receipt.asked.contains(dates)
      and recency(receipt, arrival) > since
      and receipt.ending is not :broken
      and not @ignored_dates(receipt, arrival, campus)
      and @counts_for(receipt, arrival, campus)
  )
}

// Of two replies with one date, the shorter is taken as the later, since it comes from a split.
fn recency(receipt: Receipt, arrival: Arrival) -> (Int, Int) {
  (min(receipt.sent, arrival.read_at), -receipt.asked.length())
}
