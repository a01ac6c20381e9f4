// What it means for a list to have finished, and why nothing but its pages can finish it. None of
// this is run.
part of ledger

// Every page of a list that starts with this reply has been read, and the list hasn't failed.
spec fn Ledger.was_paged(self, receipt: Receipt, campus: Campus) -> Bool {
  opaque

  campus.follow_tokens and any trail: List<Page> { @is_list_for(receipt, trail, campus) }
}

// Each date that has become complete is in the range of a finished list.
pub spec fn Ledger.only_lists_added(self, earlier: Ledger, campus: Campus) -> Bool {
  every second: Second {
    if @vouches_for(campus, second) and not earlier.vouches_for(campus, second) {
      any receipt, _ in @receipts { receipt.asked.has(second) and @was_paged(receipt, campus) }
    }
  }
}

// Each list that had finished still has.
pub spec fn Ledger.keeps_lists(self, earlier: Ledger, campus: Campus) -> Bool {
  every receipt: Receipt {
    if earlier.was_paged(receipt, campus) { @was_paged(receipt, campus) }
  }
}

spec fn Ledger.is_list_for(self, receipt: Receipt, trail: [Page], campus: Campus) -> Bool {
  trail.first() is some(first)
    and is_first_for(first, receipt)
    and @holds(first, campus)
    and @is_trail(trail, campus)
    and @is_whole(trail, campus)
}

spec fn Ledger.is_trail(self, pages: [Page], campus: Campus) -> Bool {
  every at in 1..pages.size {
    @is_next(pages[at], pages[at - 1], pages[0].file.range, campus)
  }
}

spec fn Ledger.is_next(self, page: Page, previous: Page, range: Span, campus: Campus) -> Bool {
  @holds(page, campus) and page.continues(previous, range) and every other: Page {
    if @holds(other, campus) and other.continues(previous, range) { not other.is_before(page) }
  }
}

spec fn Ledger.is_whole(self, trail: [Page], campus: Campus) -> Bool {
  page.has_ended(trail)
    and page.is_intact(trail)
    and trail.last() is some(last)
    and (last.offers is not none
      or (@page_arrival(last) is some(arrival)
        and @is_under_cap(last.identifiers.size, last.sent, arrival, campus)))
}

spec fn Ledger.holds(self, page: Page, campus: Campus) -> Bool {
  @page_arrival(page) is some(arrival) and arrival.is_from(campus) and page.set == campus.set
}

pub spec fn Ledger.page_arrival(self, page: Page) -> Arrival? {
  (try @pages.get(page.file.in_days())).get(page)
}

// No page is forgotten, and only this reply's may have been added.
pub spec fn Ledger.has_entered_page(
  self,
  earlier: Ledger,
  reply: Reply,
  campus: Campus,
  arrival: Arrival,
) -> Bool {
  every page: Page {
    @page_arrival(page) == earlier.page_arrival(page)
      or (earlier.page_arrival(page) is none
        and @page_arrival(page) == arrival
        and page.describes(reply, campus))
  }
}

// A page 1 leads to just one list.
proof fn trails_agree(ledger: Ledger, longest: [Page], other: [Page], campus: Campus) {
  require not longest.is_empty() and ledger.is_trail(longest, campus)
  require every next: Page {
    not ledger.is_next(next, longest[longest.size - 1], longest[0].file.range, campus)
  }

  claim if other.first() == longest[0] and ledger.is_trail(other, campus) {
    other.size <= longest.size and other == longest[..other.size]
  }

  claim if other.first() == longest[0]
      and ledger.is_trail(other, campus)
      and page.has_ended(other) {
    other == longest
  }

  if other.size > 1 and other[0] == longest[0] and ledger.is_trail(other, campus) {
    at = other.size - 1
    trails_agree(ledger, longest, other[..at], campus)
    page.one_is_before(other[at], longest[at], longest[at - 1], longest[0].file.range)
  }
}

// A run's start finishes no list, and no other cap would finish more than this run's.
pub proof fn runs_finish_nothing(later: Ledger, earlier: Ledger, run: Arrival, campus: Campus) {
  require later.has_begun(earlier, run), run.cap == campus.cap, run.url == campus.url

  claim every receipt: Receipt {
    if later.was_paged(receipt, campus) { earlier.was_paged(receipt, campus) }
  }

  claim every cap: Cap {
    every receipt: Receipt {
      if later.was_paged(receipt, Campus { ..campus, cap }) { later.was_paged(receipt, campus) }
    }
  }

  prove every page: Page { later.holds(page, campus) == earlier.holds(page, campus) }
  prove every trail: List<Page> {
    if later.is_trail(trail, campus) { earlier.is_trail(trail, campus) }
  }

  prove every trail: List<Page> {
    if later.is_whole(trail, campus) { earlier.is_whole(trail, campus) }
  }

  prove every receipt: Receipt {
    every trail: List<Page> {
      if later.is_list_for(receipt, trail, campus) { earlier.is_list_for(receipt, trail, campus) }
    }
  }

  prove every cap: Cap {
    every receipt: Receipt {
      every trail: List<Page> {
        if later.is_list_for(receipt, trail, Campus { ..campus, cap }) {
          later.is_list_for(receipt, trail, campus)
        }
      }
    }
  }
}

// A reply only finishes a list by being one of its pages.
pub proof fn only_pages_finish(
  later: Ledger,
  earlier: Ledger,
  reply: Reply,
  campus: Campus,
  arrival: Arrival,
  other: Campus,
) {
  require earlier.is_latest(arrival), arrival.url == campus.url
  require later.has_entered(earlier, reply, arrival)
  require later.has_entered_page(earlier, reply, campus, arrival)

  claim every receipt: Receipt {
    if later.was_paged(receipt, other) {
      other.follow_tokens
        and receipt.ending is :partial
        and (earlier.was_paged(receipt, other)
          or (other.has_address(campus.url)
            and other.set == campus.set
            and page.may_be_page(reply)))
    }
  }

  if not (other.has_address(campus.url) and other.set == campus.set and page.may_be_page(reply)) {
    prove every page: Page { later.holds(page, other) == earlier.holds(page, other) }
    prove every page: Page {
      if earlier.page_arrival(page) is some(first)
          and later.had_room(page.identifiers.size, page.sent, first, other) {
        earlier.had_room(page.identifiers.size, page.sent, first, other)
      }
    }

    prove every trail: List<Page> {
      if later.is_trail(trail, other) { earlier.is_trail(trail, other) }
    }

    prove every trail: List<Page> {
      if later.is_whole(trail, other) and trail.last() is some(last) and later.holds(last, other) {
        earlier.is_whole(trail, other)
      }
    }

    prove every receipt: Receipt {
      every trail: List<Page> {
        if later.is_list_for(receipt, trail, other) { earlier.is_list_for(receipt, trail, other) }
      }
    }
  }
}
