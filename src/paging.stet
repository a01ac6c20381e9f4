// Joins the pages that have been read into lists, and decides how far each list has come.
part of ledger

// Reading a page again mustn't make it look fresher.
pub fn Ledger.enter_page(edit self, campus: Campus, reply: Reply, arrival: Arrival) {
  page = Page.of(reply, campus) else return
  edit shelf = @pages.get_or_insert(page.file.in_days(), Map())
  if not shelf.has(page) { shelf[page] = arrival }
}

// The campus's pages with this number, for any range in the same days.
fn Ledger.pages_near(self, range: Span, number: PageNumber, campus: Campus) -> List<Page> {
  shelf = @pages.get(FileName(range, :day, number)) else return []
  var pages = List<Page>()
  for page, arrival in shelf {
    if page.set == campus.set and arrival.is_from(campus) { pages.push(page) }
  }

  pages
}

fn Ledger.arrival_of(self, page: Page) -> Arrival { @pages[page.file.in_days()][page] }

fn is_first_for(page: Page, receipt: Receipt) -> Bool {
  receipt.ending is :partial
    and page.file.page == 1
    and page.file.range == receipt.asked
    and page.sent == receipt.sent
    and page.identifiers.size == receipt.records
}

// A reply starts one list at most, but two replies may have the same receipt.
fn Ledger.first_pages(self, receipt: Receipt, campus: Campus) -> List<Page> {
  if not campus.follow_tokens { return [] }
  @pages_near(receipt.asked, 1, campus).filter(page => is_first_for(page, receipt))
}

// The list's pages in order, up to its end or the first one that's missing.
fn Ledger.trail(self, first: Page, campus: Campus) -> List<Page> {
  range = first.file.range
  var pages: List<Page> = [first]
  loop {
    last = pages[pages.size - 1]
    candidates =
      @pages_near(range, last.file.page + 1, campus).filter(page => page.may_follow(last, range))
    next = candidates.min_by(page => page.rank()) else return pages
    pages.push(next)
  }
}

type Progress = finished | waiting(token: Text) | failed(Cause)

// How far these pages take their list.
fn Ledger.progress(self, receipt: Receipt, trail: [Page], campus: Campus) -> Progress {
  if page.flaw_in(trail) is some(cause) { return :failed(cause) }
  last = trail[trail.size - 1]
  if last.next_token() is some(token) { return :waiting(token) }

  // With no token at all, the last page may have stopped at a cap in silence, as any reply may.
  as_reply = Receipt { ..receipt, sent: last.sent, records: last.identifiers.size, ending: :whole }
  if last.offers is none and @is_capped(as_reply, @arrival_of(last), campus) {
    return :failed(:full_last_page)
  }

  :finished
}

fn Ledger.starts_finished_list(self, receipt: Receipt, campus: Campus) -> Bool {
  @first_pages(receipt, campus)
    .any(first => @progress(receipt, @trail(first, campus), campus) is :finished)
}
