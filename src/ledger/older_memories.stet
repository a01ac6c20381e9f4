// The repairs for a memory that an earlier version wrote. None of them changes a newer one.
//
// Such a memory may also lack a receipt's drift, digest or trailing text. That needs no repair,
// since `enter` notes those whenever the reply's file is read.
part of ledger

// Earlier versions kept no address, so an arrival takes that of the next run.
fn Arrival.fill_in_url(edit self, run: Arrival) {
  if @url is none { @url = run.url }
}

// Earlier versions didn't say how a reply was named, so it may be held under another receipt.
fn Ledger.holds_older_form_of(self, receipt: Receipt) -> Bool {
  receipt.is_named_in_days and @receipts.has(Receipt { ..receipt, is_named_in_days: false })
}

// Earlier versions let a later page pass for a whole reply, if it repeated its list's dates. Such
// a page also left a fault with the same date. Since then, a whole reply may share a fault's date
// by chance, so this is only done once.
fn Ledger.set_aside_later_pages(edit self) {
  claim identical(self, Ledger { ..old self, asides: @asides, may_hold_later_pages: false })
  claim every receipt in old @asides { @asides.has(receipt) }

  if not @may_hold_later_pages { return }
  @may_hold_later_pages = false
  for receipt, _ in @receipts {
    is_later_page = @faults.any(
      fault => fault.sent == receipt.sent and fault.file.is_for(receipt.asked, fault.file.page)
    )

    if is_later_page and receipt.ending is :whole { @asides.add(receipt) }
  }
}
