// Plans a campus's next requests: one for each piece of what's due and isn't complete.
import ./campus { Campus }
import ./ledger { Ledger, NextPage, Trouble, is_clock_behind }
import ./span { Second, Span, covers }

// Why a gap is still open.
pub type Reason = unanswered | paging | capped | interrupted | stuck(Trouble)

// Its word in requests.tsv.
pub fn Reason.listed_as(self) -> Str {
  match self {
    :unanswered => "unanswered"
    :paging => "paging"
    :capped => "capped"
    :interrupted => "interrupted"
    :stuck(_) => "stuck"
  }
}

// `range` is what to ask for: the gap, and an overlap at each edge. If the gap's list is being
// followed, `page` is asked for instead, and several gaps may share it.
pub data Request { gap: Span, range: Span, reason: Reason, page: NextPage? = none }

pub fn next_requests(ledger: Ledger, campus: Campus, now: Second) -> List<Request> {
  claim every second: Second {
    is_open(result, second)
      == (campus.due(now) is some(due)
        and due.has(second)
        and not ledger.vouches_for(campus, second))
  }

  claim every request in result { request.range.contains(request.gap) }

  // A page only stands for dates in its list's range, and only while tokens are followed.
  claim every request in result {
    (request.reason is :paging) == (request.page is not none)
      and if request.page is some(next) {
        campus.follow_tokens and next.list.receipt.asked.contains(request.gap)
      }
  }

  // No date is in two gaps, so none is counted or drawn twice.
  claim span.are_apart(result.map(request => request.gap))

  // No request makes a clock look as if it fell back, while it's within its error.
  claim every request in result {
    every sent: Second {
      if sent >= now - campus.clock_error_hours * 3600 {
        not is_clock_behind(request.range, sent, campus)
      }
    }
  }

  due = campus.due(now) else return []
  paging = ledger.paging(campus)
  findings = ledger.findings(campus, paging)
  timed_out = ledger.timed_out(campus)
  repeated = interrupted_again(findings.interrupted)
  stalls = ledger.stalls(findings.capped, repeated, paging, campus)
  capped = findings.capped.filter(range => not stalls.spares(range))
  oversized = capped + timed_out + repeated.filter(range => not stalls.spares(range))
  interrupted = findings.interrupted + timed_out

  // The cuts come from the failed replies and not from the gaps, so they stay where they are as
  // more days fall due, and no run undoes an earlier one's splitting.
  cuts = oversized.flat_map(range => cuts_for(range, campus.step()))
    + paging.followed.flat_map(list => [Int(list.dates.start), list.dates.end])
  gaps = cut_each(due.without(findings.complete), cuts)
  prove every gap in gaps { covers(gaps, gap.end - 1) }
  gaps.map(gap => {
    page = paging.page_for(gap)
    Request {
      gap,
      range: with_overlap(gap, shortest_around(gap, oversized), campus),
      reason: if page is not none {
        :paging
      } else if ledger.trouble_with(gap, stalls, campus) is some(trouble) {
        :stuck(trouble)
      } else {
        reason_for(gap, capped, interrupted, campus)
      },
      page,
    }
  })
}

pub spec fn is_open(requests: [Request], second: Second) -> Bool {
  any request in requests { request.gap.start <= second < request.gap.end }
}

fn cut_each(gaps: [Span], cuts: [Int]) -> List<Span> {
  claim every second: Second { covers(result, second) == covers(gaps, second) }
  claim if span.are_apart(gaps) { span.are_apart(result) }

  gaps.flat_map(gap => gap.cut_at(cuts))
}

// One interruption is bad luck. A second suggests that the reply is too long for the connection.
// The second request may be longer than the first, since more days may have fallen due.
fn interrupted_again(interrupted: [Span]) -> List<Span> {
  interrupted.filter(range => interrupted.count(other => range.contains(other)) >= 2)
}

// A range is cut in the middle. If it's too short for that, it's cut off from its neighbors.
fn cuts_for(range: Span, step: Int) -> List<Int> {
  if range.length() == step { return [range.start, range.end] }
  [(range.start + range.end).floor_div(2 * step) * step]
}

// The length of the shortest of the ranges that contain the gap.
fn shortest_around(gap: Span, ranges: [Span]) -> Size? {
  ranges.filter(range => range.contains(gap)).map(range => range.length()).min()
}

// The overlap is the campus's clock error. Inside a range that failed, it shrinks along with that
// range, or the overlap alone could keep every smaller request over the cap.
fn with_overlap(gap: Span, failed_length: Size?, campus: Campus) -> Span {
  claim result.contains(gap) and result.end <= gap.end + campus.overlap()
  claim match failed_length {
    none => result.start <= gap.start - campus.clock_error_hours * 3600
      and result.end >= gap.end + campus.clock_error_hours * 3600
    some(length) => result == gap or result.length() < length
  }

  step = campus.step()
  var steps = campus.overlap() / step
  if failed_length is some(length) {
    room = max(length - gap.length() - 1, 0)
    steps = min(steps, min(length.ceil_div(8 * step), room / (2 * step)))
  }

  Span { start: gap.start - steps * step, end: gap.end + steps * step }
}

// The shortest failed reply is the latest word on the gap.
fn reason_for(gap: Span, capped: [Span], interrupted: [Span], campus: Campus) -> Reason {
  match (shortest_around(gap, capped), shortest_around(gap, interrupted)) {
    (some(full), _) if full == campus.step() => :stuck(:full_step)
    (some(full), some(cut)) if cut < full => :interrupted
    (some(_), _) => :capped
    (none, some(_)) => :interrupted
    (none, none) => :unanswered
  }
}
