// The terms that claims use for what's complete, and for how a ledger may change. None of this is
// run. It's written apart from the code that it checks, so that one slip can't change both.
part of ledger

// What it means for a second to be complete.
pub spec fn Ledger.vouches_for(self, campus: Campus, second: Second) -> Bool {
  any receipt, arrival in @receipts { @is_evidence(receipt, arrival, campus, second) }
}

spec fn Ledger.is_evidence(
  self,
  receipt: Receipt,
  arrival: Arrival,
  campus: Campus,
  second: Second,
) -> Bool {
  ((receipt.ending is :whole and @is_under_cap(receipt.records, receipt.sent, arrival, campus))
      or @was_paged(receipt, campus))
    and receipt.set == campus.set
    and arrival.is_from(campus)
    and not @asides.has(receipt)
    and holds_step(receipt, second, campus)
    and settled_at(second, campus) <= receipt.sent
    and settled_at(second, campus) <= arrival.read_at
    and not @fell_back(receipt, arrival, campus, before: settled_at(second, campus))
}

spec fn Ledger.is_under_cap(
  self,
  records: Size,
  sent: Second,
  arrival: Arrival,
  campus: Campus,
) -> Bool {
  records < campus.cap
    and records < arrival.cap
    and ((every cap in @caps { records != cap }) or @had_room(records, sent, arrival, campus))
}

// A step is a day, or a second if the catalog takes seconds.
spec fn step_start(second: Second, campus: Campus) -> Int {
  if campus.granularity is :day { second - second.floor_mod(86_400) } else { second }
}

spec fn step_end(second: Second, campus: Campus) -> Int {
  step_start(second, campus) + if campus.granularity is :day { 86_400 } else { 1 }
}

spec fn holds_step(receipt: Receipt, second: Second, campus: Campus) -> Bool {
  receipt.asked.start <= step_start(second, campus)
    and step_end(second, campus) <= receipt.asked.end
    and (campus.granularity is :day
      or not receipt.is_named_in_days
      or second < receipt.asked.end - 86_400)
}

spec fn settled_at(second: Second, campus: Campus) -> Int {
  step_end(second, campus) + campus.clock_error_hours * 3600
}

// There's a sign that the campus's clock may have been earlier than `before`, after this reply.
spec fn Ledger.fell_back(
  self,
  receipt: Receipt,
  arrival: Arrival,
  campus: Campus,
  before: Int,
) -> Bool {
  any sign, noticed in @receipts {
    lag = noticed.read_at - sign.sent
    sign.sent + campus.overlap() < sign.asked.end
      and (arrival.batch <= noticed.batch
        or (receipt.sent < noticed.read_at + campus.clock_error_hours * 3600
          and noticed.read_at <= arrival.read_at))
      and (sign.sent < before
        or (min(receipt.sent, arrival.read_at) < before + lag
          and not @was_right(sign, noticed, campus, since: before + lag)))
  }
}

// A reply that came before the sign's request shows that the two clocks agreed, at `since` or
// later.
spec fn Ledger.was_right(
  self,
  sign: Receipt,
  noticed: Arrival,
  campus: Campus,
  since: Int,
) -> Bool {
  any receipt, arrival in @receipts {
    arrival.batch < noticed.batch
      and arrival.read_at <= sign.asked.end - campus.overlap() + campus.clock_error_hours * 3600
      and arrival.read_at <= receipt.sent + campus.clock_error_hours * 3600
      and since <= min(receipt.sent, arrival.read_at)
  }
}

spec fn Ledger.shows(
  self,
  setback: Setback,
  sign: Receipt,
  noticed: Arrival,
  campus: Campus,
) -> Bool {
  setback.batch == noticed.batch
    and setback.read_at == noticed.read_at
    and setback.clock == sign.sent
    and setback.right_at == @last_right(sign, noticed, campus)
}

// Nothing is forgotten, and an arrival only changes as `under` says.
pub spec fn Ledger.keeps(self, earlier: Ledger) -> Bool {
  (every receipt, first in earlier.receipts {
    @receipts.get(receipt) is some(kept) and kept == first.under(kept)
  })
    and (every page: Page {
      if earlier.page_arrival(page) is some(first) {
        @page_arrival(page) is some(kept) and kept == first.under(kept)
      }
    })
    and (every fault in earlier.faults { @faults.has(fault) })
    and (every receipt in earlier.asides { @asides.has(receipt) })
    and (every cap in earlier.caps { @caps.has(cap) })
    and (every timeout in earlier.timeouts { @timeouts.has(timeout) })
    and every reply, set in earlier.assumed_sets { @assumed_sets.get(reply) == some(set) }
}

pub spec fn Ledger.only_took_notes(self, earlier: Ledger) -> Bool {
  identical(self, Ledger { ..earlier, assumed_sets: @assumed_sets, faults: @faults })
}

// The set that this reply should count for, if it's read now.
pub spec fn Ledger.rightful_set(self, reply: Reply, campus: Campus) -> Text? {
  if reply.is_set_unknown() {
    if @assumed_sets.get(EmptyReply(reply)) is some(first) { first } else { campus.set }
  } else {
    reply.heading.set
  }
}

spec fn Arrival.under(self, run: Arrival) -> Arrival {
  Arrival { ..self, cap: min(@cap, run.cap), url: @url else run.url }
}

pub spec fn Ledger.is_latest(self, run: Arrival) -> Bool {
  run.batch <= @receipts.size
    and (every _, arrival in @receipts { arrival.batch <= run.batch })
    and every page: Page {
      if @page_arrival(page) is some(arrival) { arrival.batch <= run.batch }
    }
}

// The run's batch is later than all the others, and its settings are the only news.
pub spec fn Ledger.has_begun(self, earlier: Ledger, run: Arrival) -> Bool {
  (every receipt, _ in @receipts { earlier.receipts.has(receipt) })
    and (every receipt, first in earlier.receipts { @receipts.get(receipt) == first.under(run) })
    and (every page: Page {
      if earlier.page_arrival(page) is some(first) {
        @page_arrival(page) == first.under(run) and first.batch <= run.batch
      } else {
        @page_arrival(page) is none
      }
    })
    and (every cap: Cap { @caps.has(cap) == (earlier.caps.has(cap) or cap == run.cap) })
    and (every _, arrival in @receipts { arrival.batch < run.batch })
    and run.batch <= @receipts.size
}

// The reply has a receipt if it gives a range, and that's all that was added.
pub spec fn Ledger.has_entered(self, earlier: Ledger, reply: Reply, arrival: Arrival) -> Bool {
  @keeps(earlier)
    and @caps == earlier.caps
    and @receipts.size >= earlier.receipts.size
    and (reply.asked() is none or any receipt, _ in @receipts { @describes(receipt, reply) })
    and every receipt, entered in @receipts {
      earlier.receipts.has(receipt)
        or (@describes(receipt, reply)
          and receipt.is_named_in_days == reply.is_named_in_days()
          and entered == arrival)
    }
}

// Nothing was added but receipts that answer no range.
pub spec fn Ledger.has_set_aside(self, earlier: Ledger, arrival: Arrival) -> Bool {
  @keeps(earlier)
    and identical(self, Ledger { ..earlier, receipts: @receipts, asides: @asides })
    and every receipt, entered in @receipts {
      earlier.receipts.get(receipt) == entered
        or (not earlier.receipts.has(receipt) and @asides.has(receipt) and entered == arrival)
    }
}

spec fn Ledger.describes(self, receipt: Receipt, reply: Reply) -> Bool {
  reply.asked() == receipt.asked
    and @set_of(reply) == receipt.set
    and reply.heading.sent == receipt.sent
    and reply.records.size == receipt.records
    and reply.ending == receipt.ending
}
