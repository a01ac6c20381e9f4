// Why a run's start, a note or an aside completes no date. None of this is run.
part of ledger

// Nothing but the receipts, those set aside, the caps and the pages decides what's complete.
pub proof fn notes_complete_nothing(one: Ledger, other: Ledger, campus: Campus) {
  require identical(one.receipts, other.receipts), one.caps == other.caps
  require identical(one.pages, other.pages), identical(one.asides, other.asides)

  claim every second: Second {
    one.vouches_for(campus, second) == other.vouches_for(campus, second)
  }

  prove every receipt: Receipt {
    every trail: List<Page> {
      one.is_list_for(receipt, trail, campus) == other.is_list_for(receipt, trail, campus)
    }
  }
}

// A receipt that's set aside may reopen dates, but it completes none, and undoes no list.
pub proof fn asides_complete_nothing(
  later: Ledger,
  earlier: Ledger,
  arrival: Arrival,
  campus: Campus,
) {
  require earlier.is_latest(arrival), later.has_set_aside(earlier, arrival)

  claim every second: Second {
    if later.vouches_for(campus, second) { earlier.vouches_for(campus, second) }
  }

  claim later.keeps_lists(earlier, campus)

  prove every page: Page {
    if earlier.page_arrival(page) is some(first) {
      later.had_room(page.identifiers.size, page.sent, first, campus)
        == earlier.had_room(page.identifiers.size, page.sent, first, campus)
    }
  }

  prove every receipt: Receipt {
    every trail: List<Page> {
      later.is_list_for(receipt, trail, campus) == earlier.is_list_for(receipt, trail, campus)
    }
  }

  evidence_is_old(later, earlier, campus)
}

// What an old receipt shows now, it showed before, unless its list has just finished.
pub proof fn evidence_is_old(later: Ledger, earlier: Ledger, campus: Campus) {
  require later.keeps(earlier)
  require every receipt, arrival in later.receipts {
    earlier.receipts.has(receipt)
      or every _, first in earlier.receipts { first.batch <= arrival.batch }
  }

  claim every receipt, arrival in later.receipts {
    every second: Second {
      if earlier.receipts.has(receipt) and later.is_evidence(receipt, arrival, campus, second) {
        earlier.vouches_for(campus, second)
          or (later.was_paged(receipt, campus) and not earlier.was_paged(receipt, campus))
      }
    }
  }

  prove every receipt, first in earlier.receipts {
    every before: Int {
      if earlier.fell_back(receipt, first, campus, before) {
        later.fell_back(receipt, later.receipts[receipt], campus, before)
      }
    }
  }

  prove every receipt, first in earlier.receipts {
    if later.is_under_cap(receipt.records, receipt.sent, later.receipts[receipt], campus) {
      earlier.is_under_cap(receipt.records, receipt.sent, first, campus)
    }
  }

  prove every receipt, first in earlier.receipts {
    every second: Second {
      if later.is_evidence(receipt, later.receipts[receipt], campus, second) {
        earlier.is_evidence(receipt, first, campus, second)
          or (later.was_paged(receipt, campus) and not earlier.was_paged(receipt, campus))
      }
    }
  }
}
