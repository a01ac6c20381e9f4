// Joins the pages that have been read into lists, and decides how far each list has come.
part of ledger

// Reading a page again mustn't make it look fresher.
pub fn Ledger.enter_page(edit self, campus: Campus, reply: Reply, arrival: Arrival) {
  page = Page.of(reply, campus) else return
  edit shelf = @pages.get_or_insert(page.file.in_days(), Map())
  if not shelf.has(page) { shelf[page] = arrival }
}

// The campus's pages with this number, for any range in the same days.
fn Ledger.pages_near(self, range: Span, number: PageNumber, campus: Campus) -> List<Page> {
  shelf = @pages.get(FileName(range, :day, number)) else return []
  var pages = List<Page>()
  for page, arrival in shelf {
    if page.set == campus.set and arrival.is_from(campus) { pages.push(page) }
  }

  pages
}

fn Ledger.arrival_of(self, page: Page) -> Arrival { @pages[page.file.in_days()][page] }

fn is_first_for(page: Page, receipt: Receipt) -> Bool {
  receipt.ending is :partial
    and page.file.page == 1
    and page.file.range == receipt.asked
    and page.sent == receipt.sent
    and page.identifiers.size == receipt.records
}

// A reply starts one list at most, but two replies may have the same receipt.
fn Ledger.first_pages(self, receipt: Receipt, campus: Campus) -> List<Page> {
  if not campus.follow_tokens { return [] }
  @pages_near(receipt.asked, 1, campus).filter(page => is_first_for(page, receipt))
}

// The list's pages in order, up to its end or the first one that's missing.
fn Ledger.trail(self, first: Page, campus: Campus) -> List<Page> {
  range = first.file.range
  var pages: List<Page> = [first]
  loop {
    last = pages[pages.size - 1]
    candidates =
      @pages_near(range, last.file.page + 1, campus).filter(page => page.may_follow(last, range))
    next = candidates.min_by(page => page.rank()) else return pages
    pages.push(next)
  }
}

type Progress = finished | waiting(token: Text) | failed(Cause)

// How far these pages take their list.
fn Ledger.progress(self, receipt: Receipt, trail: [Page], campus: Campus) -> Progress {
  if page.flaw_in(trail) is some(cause) { return :failed(cause) }
  last = trail[trail.size - 1]
  if last.next_token() is some(token) { return :waiting(token) }

  // With no token at all, the last page may have stopped at a cap in silence, as any reply may.
  as_reply = Receipt { ..receipt, sent: last.sent, records: last.identifiers.size, ending: :whole }
  if last.offers is none and @is_capped(as_reply, @arrival_of(last), campus) {
    return :failed(:full_last_page)
  }

  :finished
}

fn Ledger.starts_finished_list(self, receipt: Receipt, campus: Campus) -> Bool {
  @first_pages(receipt, campus)
    .any(first => @progress(receipt, @trail(first, campus), campus) is :finished)
}

// What tells one list from another: its page 1's receipt, and the token that this offered.
pub data ListId { receipt: Receipt, token: Text }

pub data NextPage { list: ListId, number: PageNumber, token: Text }

data PagedList {
  id: ListId,
  began: Int,
  dates: Span?,  // Those that it could complete.
  pages: Size,
  progress: Progress,
}

// The campus's lists, starting with the one that began last.
fn Ledger.lists(self, campus: Campus) -> List<PagedList> {
  if not campus.follow_tokens { return [] }
  setbacks = @setbacks(campus)
  var lists = List<PagedList>()
  for receipt, arrival in @receipts {
    if not counts_for(receipt, arrival, campus) { continue }
    for first in @first_pages(receipt, campus) {
      trail = @trail(first, campus)
      lists.push(PagedList {
        id: ListId { receipt, token: first.offers else panic("page 1 offers a token") },
        // Or a reply that's dated years ahead would stay the last until then.
        began: min(receipt.sent, arrival.read_at + campus.clock_error()),
        dates: settled_part(receipt, earliest_clock(receipt, arrival, setbacks, campus), campus),
        pages: trail.size,
        progress: @progress(receipt, trail, campus),
      })
    }
  }

  lists.sort_by(list => {
    (asked, sent) = (list.id.receipt.asked, list.id.receipt.sent)
    (-list.began, -sent, asked.length(), -asked.start, list.id.token)
  })

  lists
}

pub data Followed { dates: Span, next: NextPage }

pub data Paging {
  followed: List<Followed> = [],   // No date is in two of these.
  uncapped: Set<Receipt> = Set(),  // Each page 1 that doesn't count as a capped reply.
}

pub fn Paging.page_for(self, gap: Span) -> NextPage? {
  @followed.first_where(list => list.dates.contains(gap))?.next
}

pub fn Ledger.paging(self, campus: Campus) -> Paging {
  lists = @lists(campus)
  var followed = List<Followed>(), taken = List<Span>(), capped = Set<Receipt>()
  for list in lists {
    if list.progress is :failed(_) { capped.add(list.id.receipt) }
    dates = list.dates else continue
    if list.progress is :waiting(token) {
      next = NextPage { list: list.id, number: list.pages + 1, token }
      for left in dates.without(taken.filter_map(other => other.intersection(dates))) {
        followed.push(Followed { dates: left, next })
      }
    }

    taken.push(dates)
  }

  Paging { followed, uncapped: Set.of(lists.map(list => list.id.receipt)).difference(capped) }
}
