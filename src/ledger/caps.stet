// Decides whether a reply stopped at its catalog's cap.
part of ledger

fn Ledger.is_capped(self, receipt: Receipt, arrival: Arrival, campus: Campus) -> Bool {
  receipt.ending is :partial or @is_full(receipt.records, receipt.sent, arrival, campus)
}

fn Ledger.is_interrupted(self, receipt: Receipt, arrival: Arrival, campus: Campus) -> Bool {
  receipt.ending is :broken and not @is_capped(receipt, arrival, campus)
}

// Many catalogs stop at their cap without saying so, so a full reply always counts as capped. One
// that's exactly as long as an earlier cap may have stopped at that.
fn Ledger.is_full(self, records: Size, sent: Second, arrival: Arrival, campus: Campus) -> Bool {
  records >= min(campus.cap, arrival.cap)
    or (@caps.any(cap => cap == records) and not @had_room(records, sent, arrival, campus))
}

// Whether earlier runs show that the catalog could have sent more. The setting alone doesn't: the
// reply may have been on its way when that was raised, or the campus may have changed nothing.
fn Ledger.had_room(self, records: Size, sent: Second, arrival: Arrival, campus: Campus) -> Bool {
  was_raised = @receipts.any(
    (_, run) => run.batch < arrival.batch
      and run.cap > records
      and run.read_at + campus.clock_error() <= sent
  )

  was_raised
    and @receipts.any(
      (other, run) => run.batch < arrival.batch and other.records > records and run.is_from(campus)
    )
}
