// Finds the ranges that halving can't help, and the gaps that are stuck for that.
part of ledger

// Why a range's halves would fare no better than it has.
pub type Trouble =
  | strays         // Most of its records are from outside it.
  | trailing_text  // It would be complete, but for what follows the closing tag.
  | unsplittable

// A range's latest reply has this trouble.
data Stall { asked: Span, trouble: Trouble, lateness: Lateness }

// This is greater for a later reply. Its other parts only break ties in `recency`.
type Lateness = ((Int, Int), Size, Second, Size)

fn lateness(receipt: Receipt, arrival: Arrival) -> Lateness {
  (recency(receipt, arrival), arrival.batch, receipt.sent, receipt.records)
}

pub type Stalls { by_range: Map<Span, Stall> }

// A range that's too short to halve is still cut off from its neighbors, so that they can finish.
pub fn Stalls.spares(self, range: Span) -> Bool {
  @by_range.get(range) is some(stall) and stall.trouble is not :unsplittable
}

// `repeated` has the ranges that were interrupted twice.
pub fn Ledger.stalls(self, repeated: [Span], campus: Campus) -> Stalls {
  // A range that's halved for a timeout stays so.
  ranges = Set.of(repeated).difference(Set.of(@timed_out(campus)))
  var latest = Map<Span, (Receipt, Arrival)>()
  for receipt, arrival in @receipts {
    if not (ranges.has(receipt.asked) and @counts_for(receipt, arrival, campus)) { continue }
    edit held = latest.get_or_insert(receipt.asked, (receipt, arrival))
    if lateness(receipt, arrival) > lateness(held.0, held.1) { held = (receipt, arrival) }
  }

  var by_range = Map<Span, Stall>()
  for asked, (receipt, arrival) in latest {
    if Trouble.all.first_where(each => @has_trouble(each, receipt, arrival, campus))
        is some(trouble) {
      by_range[asked] = Stall { asked, trouble, lateness: lateness(receipt, arrival) }
    }
  }

  Stalls { by_range }
}

fn Ledger.has_trouble(
  self,
  trouble: Trouble,
  receipt: Receipt,
  arrival: Arrival,
  campus: Campus,
) -> Bool {
  is_capped = @is_capped(receipt, arrival, campus)
  is_interrupted = receipt.ending is :broken and not is_capped
  match trouble {
    :strays => (is_capped or is_interrupted) and @is_mostly_outside(receipt, campus)
    :trailing_text => is_interrupted and @trailed.has(receipt)
    :unsplittable => is_interrupted and receipt.asked.length() == campus.step()
  }
}

// The latest trouble with this gap's dates that no reply has been free of since.
pub fn Ledger.trouble_with(self, gap: Span, stalls: Stalls, campus: Campus) -> Trouble? {
  var found: Stall? = none
  for _, stall in stalls.by_range {
    dates = part_asked_for(gap, stall.asked, campus) else continue
    if found is some(later) and later.lateness > stall.lateness { continue }
    if not @has_passed(stall, dates, campus) { found = stall }
  }

  found?.trouble
}

fn Ledger.has_passed(self, stall: Stall, dates: Span, campus: Campus) -> Bool {
  // Any other reply is for a wider range, and says nothing about this one by itself.
  if stall.trouble is :unsplittable { return false }

  @receipts.any(
    (receipt, arrival) => receipt.asked.contains(dates)
      and lateness(receipt, arrival) > stall.lateness
      and @counts_for(receipt, arrival, campus)
      and not @has_trouble(stall.trouble, receipt, arrival, campus)
  )
}
