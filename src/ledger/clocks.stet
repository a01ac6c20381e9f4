// Notices a campus's clock that has fallen back, and works out how early it may have been.
part of ledger

// A request only reaches past what's due by its overlap. So a reply that's dated earlier still
// shows a clock that has fallen back by more than its error, as one may after a power cut.
pub fn is_clock_behind(asked: Span, sent: Second, campus: Campus) -> Bool {
  sent + campus.overlap() < asked.end
}

// Stands for a reply that answers no range, such as an error or a later page. The rules for clocks
// read only receipts, so such a reply needs one to show a fall. Just its range and date are real.
// It's broken so that it could never complete a date, and it has no records so that `had_room`
// never takes it for a long reply. Being among `asides` keeps it from counting as an interruption.
fn Receipt.aside(asked: Span, sent: Second) -> Receipt {
  Receipt { asked, set: none, sent, records: 0, ending: :broken }
}

// Keeps the date of a reply that answers no range. Returns whether it gave a new receipt.
pub fn Ledger.enter_aside(edit self, asked: Span, sent: Second, arrival: Arrival) -> Bool {
  proved require @is_latest(arrival)
  claim @is_latest(arrival) and @has_set_aside(old self, arrival)
  claim every campus: Campus {
    if is_clock_behind(asked, sent, campus) {
      any receipt, _ in @receipts { receipt.asked == asked and receipt.sent == sent }
    }
  }

  // A later date shows no fall, whatever the clock error is changed to.
  if sent >= asked.end { return false }

  receipt = Receipt.aside(asked, sent)
  if @receipts.has(receipt) { return false }
  @receipts[receipt] = arrival
  @asides.add(receipt)
  true
}

// The earliest date of a reply that showed a fallen clock.
pub fn Ledger.lowest_clock(self, campus: Campus) -> Second? {
  @receipts
    .filter_map((receipt, _) => if is_clock_behind(receipt.asked, receipt.sent, campus) {
      receipt.sent
    } else {
      none
    })
    .min()
}

// In this `batch`, at `read_at`, we learned that the campus's clock had been back at `clock`. It
// may have stamped records into ranges that were complete by then, at any time after `right_at`.
data Setback { batch: Size, read_at: Second, clock: Second, right_at: Second? }

// The clock has ticked on since it fell, so this winds it back to when it was last seen.
fn Setback.lowest_after(self, answered: Second) -> Int {
  last_seen = max(answered, @right_at else answered)
  @clock - max(@read_at - last_seen, 0)
}

// A reply that's read later may still have been sent first. Its date tells, unless our own clock
// has gone back since.
fn Setback.may_follow(self, receipt: Receipt, arrival: Arrival, campus: Campus) -> Bool {
  arrival.batch <= @batch or receipt.sent - campus.clock_error() < @read_at <= arrival.read_at
}

fn Ledger.setbacks(self, campus: Campus) -> List<Setback> {
  claim every receipt, arrival in @receipts {
    if is_clock_behind(receipt.asked, receipt.sent, campus) {
      any setback in result { @shows(setback, receipt, arrival, campus) }
    }
  }

  claim every setback in result {
    any receipt, arrival in @receipts {
      is_clock_behind(receipt.asked, receipt.sent, campus)
        and @shows(setback, receipt, arrival, campus)
    }
  }

  var setbacks = List<Setback>()
  for receipt, arrival in @receipts {
    if is_clock_behind(receipt.asked, receipt.sent, campus) {
      setbacks.push(Setback {
        batch: arrival.batch,
        read_at: arrival.read_at,
        clock: receipt.sent,
        right_at: @last_right(receipt, arrival, campus),
      })
    }
  }

  setbacks
}

// When the two clocks last agreed, before the sign of a setback can have been asked for.
fn Ledger.last_right(self, sign: Receipt, noticed: Arrival, campus: Campus) -> Second? {
  claim every moment: Int {
    (result is some(last) and moment <= last) == @was_right(sign, noticed, campus, since: moment)
  }

  planned = sign.asked.end - campus.overlap() + campus.clock_error()
  var last: Second? = none
  for receipt, arrival in @receipts {
    if arrival.batch < noticed.batch
        and arrival.read_at <= min(planned, receipt.sent + campus.clock_error()) {
      answered = min(receipt.sent, arrival.read_at)
      last = max(answered, last else answered)
    }
  }

  last
}

// The earliest that either side's clock may have shown, from this reply onward.
fn earliest_clock(receipt: Receipt, arrival: Arrival, setbacks: [Setback], campus: Campus) -> Int {
  claim result <= receipt.sent and result <= arrival.read_at
  claim every setback in setbacks {
    not setback.may_follow(receipt, arrival, campus)
      or result <= setback.lowest_after(min(receipt.sent, arrival.read_at))
  }

  claim result == min(receipt.sent, arrival.read_at) or any setback in setbacks {
    setback.may_follow(receipt, arrival, campus)
      and result == setback.lowest_after(min(receipt.sent, arrival.read_at))
  }

  answered = min(receipt.sent, arrival.read_at)
  var earliest: Int = answered
  for setback in setbacks {
    if setback.may_follow(receipt, arrival, campus) {
      earliest = min(earliest, setback.lowest_after(answered))
    }
  }

  earliest
}
