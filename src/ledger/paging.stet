// Joins the pages that have been read into lists, and decides how far each list has come.
part of ledger

// Returns whether the reply gave a new page. Reading it again mustn't make it look fresher.
pub fn Ledger.enter_page(edit self, campus: Campus, reply: Reply, arrival: Arrival) -> Bool {
  proved require @is_latest(arrival)
  claim identical(self, Ledger { ..old self, pages: @pages })
  claim @has_entered_page(old self, reply, campus, arrival)
  claim @is_latest(arrival)

  page = Page.of(reply, campus) else return false
  edit shelf = @pages.get_or_insert(page.file.in_days(), Map())
  if shelf.has(page) { return false }
  shelf[page] = arrival
  true
}

// Returns whether this is a new fault in a later page's file.
pub fn Ledger.note_fault(edit self, campus: Campus, heading: Heading, kind: FaultKind) -> Bool {
  claim identical(self, Ledger { ..old self, faults: @faults })

  fault = Fault.of(heading, kind, campus) else return false
  if @faults.has(fault) { return false }
  @faults.add(fault)
  true
}

// Whether the reply answers a token. If that fails its list, the list's warning says so.
pub fn Ledger.is_answer(self, heading: Heading, campus: Campus) -> Bool {
  file = page.page_file_of(heading, campus) else return false
  previous = PageNumber.of(file.page - 1) else return false
  campus.follow_tokens
    and @pages_near(file.range, previous, campus)
      .any(page => page.next_token() is not none and page.sent <= heading.sent)
}

// The campus's pages with this number, for any range in the same days.
fn Ledger.pages_near(self, range: Span, number: PageNumber, campus: Campus) -> List<read Page> {
  from self
  claim every page: Page {
    if page.file.in_days() == FileName(range, :day, number) {
      result.has(page) == @holds(page, campus)
    }
  }

  shelf = @pages.get(FileName(range, :day, number)) else return []
  var pages = List<read Page>()
  for page, arrival in shelf {
    if arrival.counts_for(page.set, campus) { pages.push(page) }
  }

  pages
}

fn Ledger.arrival_of(self, page: Page) -> Arrival {
  claim if @page_arrival(page) is some(arrival) { result == arrival }

  @pages[page.file.in_days()][page]
}

fn is_first_for(page: Page, receipt: Receipt) -> Bool {
  receipt.ending is :partial
    and page.file.page == 1
    and page.file.range == receipt.asked
    and page.sent == receipt.sent
    and page.identifiers.size == receipt.records
}

// A reply starts one list at most, but two replies may have the same receipt.
fn Ledger.first_pages(self, receipt: Receipt, campus: Campus) -> List<read Page> {
  from self
  claim every page: Page {
    result.has(page)
      == (campus.follow_tokens and is_first_for(page, receipt) and @holds(page, campus))
  }

  if not campus.follow_tokens { return [] }
  @pages_near(receipt.asked, 1, campus).filter(page => is_first_for(page, receipt))
}

// The list's pages in order, up to its end or the first one that's missing.
fn Ledger.trail(self, first: Page, campus: Campus) -> List<Page> {
  claim result.first() == first and @is_trail(result, campus)
  claim every next: Page {
    not @is_next(next, result[result.size - 1], first.file.range, campus)
  }

  var pages: List<Page> = [first]
  loop {
    next = @page_after(pages[pages.size - 1], first.file.range, campus) else return pages
    pages.push(next)
  }
}

// A day that's stuck for a year leaves 365 of each page, so the quick tests come first.
fn Ledger.page_after(self, last: Page, range: Span, campus: Campus) -> Page? {
  claim match result {
    some(page) => @is_next(page, last, range, campus)
    none => every page: Page { not (@holds(page, campus) and page.continues(last, range)) }
  }

  prove every page: Page {
    if page.continues(last, range) {
      page.file.in_days() == FileName(range, :day, last.file.page + 1)
    }
  }

  shelf = try @pages.get(FileName(range, :day, last.file.page + 1))
  var earliest: read Page? = none
  for page, arrival in shelf {
    invariant if earliest is some(best) { @holds(best, campus) and best.continues(last, range) }
    invariant every done, _ in shelf {
      if not _rest.has(done) and @holds(done, campus) and done.continues(last, range) {
        earliest is some(best) and not done.is_before(best)
      }
    }

    if earliest is some(best) and not page.is_before(best) { continue }
    if page.may_follow(last, range) and arrival.counts_for(page.set, campus) {
      prove every done: Page {
        if earliest is some(best) and done.is_before(page) { done.is_before(best) }
      } by {
        if earliest is some(best) { order_holds(done, page, best) }
      }

      earliest = page
    }
  }

  earliest
}

type Progress = finished | waiting(NextPage) | failed(Cause)

// How far these pages take their list.
fn Ledger.progress(self, receipt: Receipt, trail: [Page], campus: Campus) -> Progress {
  claim if result is :waiting(next) { next.list.receipt == receipt }
  claim if trail.last() is some(last) and @holds(last, campus) {
    (result is :finished) == @is_whole(trail, campus)
  }

  if page.flaw_in(trail) is some(cause) { return :failed(cause) }
  last = trail[trail.size - 1]
  if last.next_token() is some(token) {
    if page.cause_among(@faults_after(last, receipt, campus)) is some(cause) {
      return :failed(cause)
    }

    next = NextPage { list: ListId(receipt, trail[0]), number: last.file.page + 1, token }
    return if @overdue.has(next) { :failed(:overdue) } else { :waiting(next) }
  }

  // With no token at all, the last page may have stopped at a cap in silence, as any reply may.
  if last.offers is none and @is_full(last.identifiers.size, last.sent, @arrival_of(last), campus) {
    return :failed(:full_last_page)
  }

  :finished
}

// What has come in place of the page after `last`, which is missing.
fn Ledger.faults_after(self, last: Page, receipt: Receipt, campus: Campus) -> List<FaultKind> {
  (range, number) = (receipt.asked, last.file.page + 1)
  var answers = List<(Second, FaultKind)>()
  for fault in @faults {
    if fault.file.is_for(range, number) and campus.has_source(fault.set, fault.url) {
      answers.push((fault.sent, fault.kind))
    }
  }

  for page in @pages_near(range, number, campus) {
    if page.file.is_for(range, number) { answers.push((page.sent, :no_token)) }
  }

  // A later list for the same range takes over these files.
  replaced_at = @pages_near(range, 1, campus)
    .filter(first => first.file.range == range and first.sent > receipt.sent)
    .map(first => first.sent)
    .min()
  answers.retain(
    ((sent, _)) => sent >= last.sent and not (replaced_at is some(end) and sent >= end)
  )

  // One reply may have been saved under both of a page's names.
  Set.of(answers).keys().map(answer => answer.1)
}

fn Ledger.starts_finished_list(self, receipt: Receipt, campus: Campus) -> Bool {
  claim result == @was_paged(receipt, campus)

  for first in @first_pages(receipt, campus) {
    trail = @trail(first, campus)
    if @progress(receipt, trail, campus) is :finished {
      prove @is_list_for(receipt, trail, campus)
      return true
    }

    prove every other: List<Page> {
      not (other.first() == first and @is_list_for(receipt, other, campus))
    } by {
      trails_agree(self, trail, other, campus)
    }
  }

  false
}

// What tells one list from another: its page 1's receipt, and the token that this offered.
pub data ListId { receipt: Receipt, token: Text }

fn ListId.new(receipt: Receipt, first: Page) -> ListId {
  ListId { receipt, token: first.offers else panic("page 1 offers a token") }
}

pub data NextPage { list: ListId, number: PageNumber, token: Text }

data PagedList {
  id: ListId,
  began: Int,
  dates: Span?,     // Those that it could complete.
  read_at: Second,  // When a run last read a new page of it.
  progress: Progress,
  has_trouble: Bool,  // Its page 1 has one, so if it fails, its dates are stuck and not halved.
}

// Whether this list left its dates stuck, on the day that `other` began or a later one.
fn PagedList.holds_back(self, other: PagedList) -> Bool {
  @progress is :failed(_) and @has_trouble and other.began.floor_div(day) <= @began.floor_div(day)
}

// A stuck request that's longer than a step has an overlap, and grows as more days fall due.
fn PagedList.is_retry_of(self, stuck: Span, campus: Campus) -> Bool {
  asked = @id.receipt.asked
  margin = if stuck.length() == campus.step() { 0 } else { campus.overlap() }
  stuck.intersection(asked) is not none
    and stuck.start - margin <= asked.start
    and asked.end <= stuck.end + margin
}

// The campus's lists, starting with the one that began last.
fn Ledger.lists(self, campus: Campus) -> List<PagedList> {
  claim every list in result {
    campus.follow_tokens
      and (if list.dates is some(dates) { list.id.receipt.asked.contains(dates) })
      and if list.progress is :waiting(next) { next.list.receipt == list.id.receipt }
  }

  if not campus.follow_tokens { return [] }
  setbacks = @setbacks(campus)
  sightings = @sightings(campus)
  var lists = List<PagedList>()
  for receipt, arrival in @receipts {
    if not @counts_for(receipt, arrival, campus) { continue }
    for first in @first_pages(receipt, campus) {
      trail = @trail(first, campus)
      lists.push(PagedList {
        id: ListId(receipt, first),
        // Or a reply that's dated years ahead would stay the last until then.
        began: min(receipt.sent, arrival.read_at + campus.clock_error()),
        dates: settled_part(receipt, earliest_clock(receipt, arrival, setbacks, campus), campus),
        read_at: trail.map(page => @arrival_of(page).read_at).max() else panic("it has page 1"),
        progress: @progress(receipt, trail, campus),
        has_trouble: Trouble.all.any(
          trouble => @has_trouble(trouble, receipt, arrival, sightings, campus)
        ),
      })
    }
  }

  lists.sort_by(list => {
    (asked, sent) = (list.id.receipt.asked, list.id.receipt.sent)
    (-list.began, -sent, asked.length(), -asked.start, list.id.token)
  })

  lists
}

pub data Followed { dates: Span, next: NextPage }

pub data Paging {
  followed: List<Followed> = [],   // No date is in two of these.
  uncapped: Set<Receipt> = Set(),  // Each page 1 that doesn't count as a capped reply.
}

pub fn Paging.page_for(self, gap: Span) -> NextPage? {
  @followed.first_where(list => list.dates.contains(gap))?.next
}

pub fn Ledger.paging(self, campus: Campus) -> Paging {
  claim every list in result.followed {
    campus.follow_tokens and list.next.list.receipt.asked.contains(list.dates)
  }

  lists = @lists(campus)
  var followed = List<Followed>(), taken = List<Span>(), capped = Set<Receipt>()
  for list in lists {
    if list.progress is :failed(_) { capped.add(list.id.receipt) }
    if list.progress is :waiting(next) {
      stuck = lists.filter(other => other.holds_back(list)).map(other => other.id.receipt.asked)
      if stuck.any(range => list.is_retry_of(range, campus)) {
        capped.add(list.id.receipt)
        continue
      }

      dates = list.dates else continue
      excluded = taken.filter_map(other => other.intersection(dates)) + stuck
      for left in dates.without(excluded) { followed.push(Followed { dates: left, next }) }
    }

    if list.dates is some(dates) { taken.push(dates) }
  }

  Paging { followed, uncapped: Set.of(lists.map(list => list.id.receipt)).difference(capped) }
}

pub data Failure { range: Span, cause: Cause }

const longest_wait = 7 * day

// Gives up on the `followed` pages that are overdue, and returns the failures that are news.
pub fn Ledger.review_lists(
  edit self,
  campus: Campus,
  followed: [NextPage],
  now: Second,
) -> List<Failure> {
  claim identical(self, Ledger { ..old self, overdue: @overdue, reported: @reported })

  for list in @lists(campus) {
    if list.progress is :waiting(next) and followed.has(next) {
      _ = @reported.swap_remove(list.id)  // A good page may have revived it.
      if now - list.read_at >= longest_wait { @overdue.add(next) }
    }
  }

  var news = List<Failure>()
  for list in @lists(campus) {
    if list.progress is :failed(cause) and not @reported.has(list.id) {
      @reported.add(list.id)
      news.push_unique(Failure { range: list.id.receipt.asked, cause })
    }
  }

  news
}
