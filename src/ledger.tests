import ./reply
import ./samples { at, jimma, list_xml, range, thesis_xml }

const january = range("2026-01-01", "2026-01-31")
const in_february = Arrival { read_at: at("2026-02-10"), cap: 3, batch: 0 }

fn january_reply(records: Int, sent: Str = "2026-02-09") -> Reply {
  body = thesis_xml("oai:1", "2026-01-05", "Teff").repeat(records)
  reply.parse(list_xml("2026-01-01", "2026-01-31", body, sent))
}

fn Reply.answering(self, first: Str, last: Str) -> Reply {
  Reply { ..self, heading: Heading { ..@heading, dates: :given(range(first, last)) } }
}

fn ledger_of(reply: Reply, arrival: Arrival = in_february) -> Ledger {
  var ledger = Ledger.new()
  _ = ledger.enter(reply, arrival)
  ledger
}

test "a reply under the cap completes its range, and a full one doesn't" {
  expect ledger_of(january_reply(each(0, 2))).findings(jimma) == Findings { complete: [january] }
  expect ledger_of(january_reply(each(3, 4))).findings(jimma) == Findings { capped: [january] }
}

test "a partial or broken reply completes nothing" {
  expect ledger_of(Reply { ..january_reply(1), ending: :partial }).findings(jimma)
    == Findings { capped: [january] }
  expect ledger_of(Reply { ..january_reply(1), ending: :broken }).findings(jimma)
    == Findings { interrupted: [january] }
}

test "the days just before a reply was sent stay open" {
  ledger = ledger_of(january_reply(1, sent: "2026-01-31T15:00:00Z"))
  expect ledger.findings(jimma).complete == [range("2026-01-01", "2026-01-29")]
}

test "a clock that's years ahead can't complete the future, even when the file is read again" {
  from_the_future = january_reply(1, sent: "2099-01-01")
  var ledger = ledger_of(from_the_future, Arrival { read_at: at("2026-01-12"), cap: 3, batch: 0 })
  expect not ledger.enter(from_the_future, in_february)
  expect ledger.findings(jimma).complete == [range("2026-01-01", "2026-01-10")]
}

test "lowering the cap reopens a range, and raising it closes none" {
  capped = Findings { capped: [january] }
  expect ledger_of(january_reply(2)).findings(Campus { ..jimma, cap: 2 }) == capped
  expect ledger_of(january_reply(4)).findings(Campus { ..jimma, cap: 9 }) == capped
}

test "a reply that filled the old cap is capped, though it arrives under the new one" {
  var ledger = Ledger.new()
  _ = ledger.begin_run(jimma, at("2026-02-09"))
  arrival = ledger.begin_run(Campus { ..jimma, cap: 9 }, at("2026-02-10"))
  _ = ledger.enter(january_reply(3), arrival)
  expect ledger.findings(Campus { ..jimma, cap: 9 }) == Findings { capped: [january] }
}

test "an old cap holds until it has been raised and this catalog has sent more" {
  (url, longest, sent, is_complete) = each(
    (samples.url, 4, "2026-02-11", true),
    (samples.url, 4, "2026-02-10T23:59:59Z", false),
    (samples.url, 3, "2026-02-11", false),
    ("https://other.example/oai", 4, "2026-02-11", false),
  )

  raised = Campus { ..jimma, cap: 9 }
  var ledger = Ledger.new()
  first = ledger.begin_run(Campus { ..jimma, url }, at("2026-02-09"))
  _ = ledger.enter(january_reply(longest), first)
  second = ledger.begin_run(raised, at("2026-02-10"))
  _ = ledger.enter(january_reply(3, sent: "2026-02-10"), second)
  third = ledger.begin_run(raised, at("2026-03-01"))
  _ = ledger.enter(january_reply(3, sent), third)
  expect ledger.findings(raised).complete.has(january) == is_complete
}

test "replies about one set say nothing about another" {
  expect ledger_of(january_reply(1)).findings(Campus { ..jimma, set: "theses" }) == Findings {}
}

test "a clock that falls far back reopens the dates after it, until they're fetched again" {
  var ledger = ledger_of(january_reply(1))
  fell_back = january_reply(0, sent: "2026-01-12").answering("2026-02-01", "2026-02-19")
  _ = ledger.enter(fell_back, Arrival { read_at: at("2026-02-20"), cap: 3, batch: 1 })
  expect ledger.findings(jimma).complete.is_empty()  // It went unseen for eleven days.

  _ = ledger.enter(january_reply(2, sent: "2026-02-21"), Arrival {
    read_at: at("2026-02-21"),
    cap: 3,
    batch: 2,
  })

  expect ledger.findings(jimma).complete.has(january)
}

test "an old reply that's merely late reopens nothing" {
  var ledger = ledger_of(january_reply(1))
  late = january_reply(0, sent: "2026-01-12").answering("2026-01-01", "2026-01-11")
  _ = ledger.enter(late, Arrival { read_at: at("2026-02-20"), cap: 3, batch: 1 })
  expect ledger.findings(jimma).complete.has(january)
}

test "a late reply from before the clock fell doesn't close the dates that were reopened" {
  fell_back = january_reply(0, sent: "2026-01-01").answering("2026-02-01", "2026-02-19")
  var ledger = ledger_of(fell_back, Arrival { read_at: at("2026-02-20"), cap: 3, batch: 0 })
  _ = ledger.enter(january_reply(1), Arrival { read_at: at("2026-02-21"), cap: 3, batch: 1 })
  expect ledger.findings(jimma).complete.is_empty()
}

test "a clock may have been behind ever since it was last seen to be right" {
  (last_seen, last_complete) = each(("2026-02-10", "2026-01-11"), ("2026-02-19", "2026-01-20"))
  var ledger = ledger_of(january_reply(1))
  timely = Reply { ..january_reply(0, sent: last_seen), ending: :broken }
  _ = ledger.enter(timely, Arrival { read_at: at(last_seen), cap: 3, batch: 1 })

  // It's four weeks behind.
  fell_back = january_reply(0, sent: "2026-01-23").answering("2026-02-01", "2026-02-19")
  _ = ledger.enter(fell_back, Arrival { read_at: at("2026-02-20"), cap: 3, batch: 2 })
  expect ledger.findings(jimma).complete == [range("2026-01-01", last_complete)]
}

// No range would be halved here, so only a firm stall can hold the gap.
fn Ledger.is_ignored(self, gap: Span, campus: Campus) -> Bool {
  @trouble_with(gap, @stalls([], [], Paging {}, campus), campus) == :dates_ignored
}

type Place = Int where 0 <= it < 6

test "a capped range is split unless over half of its records are outside by over the clock error" (
  places: List<Place>,
) {
  near = ["2025-12-31T00:00:00Z", "2026-01-15T00:00:00Z", "2026-02-01T23:59:59Z"]
  far = ["2025-12-30T23:59:59Z", "2019-07-15T00:00:00Z", "2026-02-02T00:00:00Z"]
  records = places.map(
    place => thesis_xml("oai:1", if place < 3 { near[place] } else { far[place - 3] }, "Teff")
  )
  body = records.join("") + "<resumptionToken>2</resumptionToken>"
  ledger = ledger_of(reply.parse(list_xml("2026-01-01", "2026-01-31", body)))
  is_mostly_far = 2 * places.count(place => place >= 3) > places.size
  expect ledger.is_ignored(january, jimma) == is_mostly_far
  expect ledger.findings(jimma) == Findings { capped: if is_mostly_far { [] } else { [january] } }
}

fn stray_reply(records: Int, sent: Str = "2026-02-05") -> Reply {
  body = thesis_xml("oai:1", "2025-12-01", "Teff").repeat(records)
  reply.parse(list_xml("2026-01-01", "2026-01-31", body, sent))
}

test "a reply under the cap completes its range, wherever its records lie" {
  expect ledger_of(stray_reply(2)).findings(jimma) == Findings { complete: [january] }
  expect not ledger_of(stray_reply(2)).is_ignored(january, jimma)
}

test "whether dates were ignored goes by today's settings" {
  campus = each(
    Campus { ..jimma, clock_error_hours: 31 * 24 },
    Campus { ..jimma, set: "theses" },
    Campus { ..jimma, url: "https://other.example/oai" },
  )

  ledger = ledger_of(stray_reply(3), Arrival { ..in_february, url: jimma.url })
  expect ledger.is_ignored(january, jimma) and not ledger.is_ignored(january, campus)
}

test "an ignored gap stays so as it shrinks or grows, and its neighbor isn't" {
  (gap, is_ignored) = each(
    (range("2026-01-31", "2026-01-31"), true),
    (range("2026-01-30", "2027-01-01"), true),
    (range("2026-01-31", "2026-02-28"), false),
    (range("2026-03-01", "2026-03-31"), false),
  )

  expect ledger_of(stray_reply(3)).is_ignored(gap, jimma) == is_ignored
}

test "dates are ignored until a later reply heeds them all, and isn't cut short" {
  (other, is_ignored) = each(
    (january_reply(3, sent: "2026-02-06"), false),
    (january_reply(3, sent: "2026-02-06").answering("2026-01-01", "2026-02-05"), false),
    (january_reply(3, sent: "2026-02-04"), true),
    (january_reply(3).answering("2026-01-01", "2026-01-15"), true),
    (january_reply(3, sent: "2026-02-05").answering("2025-12-01", "2026-01-31"), true),
    (Reply { ..january_reply(0, sent: "2026-02-06"), ending: :broken }, true),
  )

  var ledger = ledger_of(stray_reply(3))
  _ = ledger.enter(other, in_february)
  expect ledger.is_ignored(january, jimma) == is_ignored
}

test "a name in days doesn't make a reply in an older memory look fresher" {
  var ledger = ledger_of(january_reply(0), Arrival { ..in_february, read_at: at("2026-01-12") })
  name = FileName { range: january, granularity: :day }
  named = reply.parse(samples.undated_empty_xml(sent: "2026-02-09"), name)
  expect named.is_named_in_days() and not ledger.enter(named, in_february)
  expect ledger.findings(jimma).complete == [range("2026-01-01", "2026-01-10")]
}
