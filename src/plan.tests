import ./heading { Heading }
import ./ledger { Arrival }
import ./reply { Ending, Reply }
import ./samples { at, jimma, range }

// The first 20 days of January are due.
const now = at("2026-01-22T08:00:00Z")

fn days(first: Int, last: Int) -> Span {
  new_year = at("2026-01-01")
  Span { start: new_year + (first - 1) * 86_400, end: new_year + last * 86_400 }
}

fn plan_after(
  replies: [(Span, Ending)],
  campus: Campus = jimma,
  when: Second = now,
) -> List<Request> {
  var ledger = Ledger.new()
  for index, (asked, ending) in replies {
    heading = Heading { url: campus.url, set: none, sent: now - index, dates: :given(asked) }
    reply = Reply { heading, records: [], ending }
    _ = ledger.enter(reply, Arrival { read_at: now, cap: campus.cap, batch: 0 })
  }

  next_requests(ledger, campus, when)
}

test "the first request is for all that's due, with a day's overlap" {
  expect plan_after([]) == [Request { gap: days(1, 20), range: days(0, 21), reason: :unanswered }]
}

test "nothing is asked for until another day falls due" {
  expect plan_after([(days(0, 21), :whole)]).is_empty()
  expect plan_after([(days(0, 21), :whole)], when: at("2026-01-23"))
    == [Request { gap: days(21, 21), range: days(20, 22), reason: :unanswered }]
  expect plan_after([], when: at("2025-06-01")).is_empty()
}

test "a capped range is split into overlapping halves" {
  expect plan_after([(days(0, 21), :partial)]) == [
    Request { gap: days(1, 10), range: days(0, 11), reason: :capped },
    Request { gap: days(11, 20), range: days(10, 21), reason: :capped },
  ]
}

test "the split stays where it is as time passes" {
  expect plan_after([(days(0, 21), :partial)], when: at("2026-06-01"))[0].gap == days(1, 10)
}

test "an interrupted range is asked for again, and split if that's interrupted too" {
  expect plan_after([(days(0, 21), :broken)])
    == [Request { gap: days(1, 20), range: days(0, 21), reason: :interrupted }]
  twice = plan_after([(days(0, each(20, 21)), :broken), (days(0, 21), :broken)])
  expect twice.map(request => request.gap) == [days(1, 10), days(11, 20)]
}

test "a crowded day loses its overlap, and then is stuck but still asked for" {
  others: List<(Span, Ending)> = [(days(0, 4), :whole), (days(6, 21), :whole)]
  expect plan_after(others + [(days(4, 6), :partial)])
    == [Request { gap: days(5, 5), range: days(5, 5), reason: :capped }]
  expect plan_after(others + [(days(5, 5), :partial)])
    == [Request { gap: days(5, 5), range: days(5, 5), reason: :stuck(:full_step) }]
}

test "a catalog that takes seconds can have a day split" {
  requests = plan_after(
    [(days(0, 4), :whole), (days(6, 21), :whole), (days(5, 5), :partial)],
    Campus { ..jimma, granularity: :second },
  )

  expect requests.map(request => request.range) == [
    range("2026-01-04T21:00:00Z", "2026-01-05T14:59:59Z"),
    range("2026-01-05T09:00:00Z", "2026-01-06T02:59:59Z"),
  ]
}
