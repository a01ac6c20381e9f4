// Follows README.md's loop against catalogs whose faults come back in every reply.
import ./campus { Campus }
import ./chart
import ./datestamp { Granularity, day }
import ./fake_catalog { FakeCatalog }
import ./harvest { Harvest }
import ./plan { Reason }
import ./reports { Standing }
import ./runs { deliver, deliver_all }
import ./samples { DayOfYear, SecondOfDay, at, jimma, noons }
import ./span { Second, Span }

data Fetcher {
  campus: Campus,
  harvest: Harvest = Harvest.new(),
  now: Second = at("2027-01-08T09:00:00Z"),
}

fn Fetcher.standing(self) -> Standing {
  from self

  Standing(@campus, @harvest, @now)
}

fn Fetcher.fetch_round(edit self, catalog: FakeCatalog) {
  @now += 60
  urls = @standing().requests.map(request => @campus.request_url(request.range))
  expect urls.size < 100
  sent = datestamp.format(@now, :second)
  deliver_all(edit @harvest, @campus, @now, urls.map(url => catalog.answer(url, sent)))
}

// Fetches until every request is stuck, and returns how many there are. Each has to be warned of.
fn Fetcher.finish(edit self, catalog: FakeCatalog) -> Int {
  for _ in 0..80 {
    @fetch_round(catalog)
    standing = @standing()
    if standing.requests.all(request => request.reason.listed_as() == "stuck") {
      expect standing.warnings().size == standing.requests.size
      return standing.requests.size
    }
  }

  panic("the loop doesn't end")
}

type Position = Int where 0 <= it <= 2

type Damage = cut_after_one | cut_after_two | bad_record(Position) | trailer

fn FakeCatalog.damaged_by(self, damage: Damage) -> FakeCatalog {
  match damage {
    :cut_after_one => FakeCatalog { ..self, cut_after: 1 }
    :cut_after_two => FakeCatalog { ..self, cut_after: 2 }
    :bad_record(number) => FakeCatalog { ..self, bad_record: number }
    :trailer => FakeCatalog { ..self, trailer: "<b>Warning</b>" }
  }
}

test "damage never floods a catalog or keeps the loop going, and a mended one is harvested" (
  days: [DayOfYear; 5],
  damage: Damage,
  ignores_dates: Bool,
) {
  sound = FakeCatalog { stamps: noons(days) }
  catalog = FakeCatalog { ..sound, ignores_dates }.damaged_by(damage)

  // If no reply has a record, nothing shows that the dates are ignored. README.md names this flood.
  if ignores_dates and damage is :bad_record(0) { return }

  var fetcher = Fetcher { campus: jimma }
  stuck = fetcher.finish(catalog)

  // Once it has come to rest, it stays so.
  for _ in 0..3 { expect fetcher.finish(catalog) == stuck }

  expect fetcher.finish(sound) == 0
  expect fetcher.harvest.catalog.versions.size == sound.stamps.size
}

test "halving still collects all that it can from a catalog that heeds dates" (
  days: [DayOfYear; 5],
  damage: Damage,
  granularity: Granularity,
) {
  catalog = FakeCatalog { stamps: noons(days) }.damaged_by(damage)
  lost = (if damage is :bad_record(number) { catalog.stamps.get(number) } else { none })
  var fetcher = Fetcher { campus: Campus { ..jimma, granularity } }
  stuck = fetcher.finish(catalog)
  expect fetcher.harvest.catalog.versions.size
    == catalog.stamps.size - if lost is none { 0 } else { 1 }
  if lost is some(stamp) {
    expect fetcher.standing().requests is [request]
      and request.range.has(stamp)
      and request.range.length() == granularity.seconds
  } else {
    expect (stuck == 0) == (damage is not :trailer)
  }
}

type BatchSize = Int where 3 <= it <= 6
type Spacing = Int where 1 <= it <= 3600
type Search = by_second | by_day | not_at_all

const by_second = Campus { ..jimma, granularity: :second }

test "under second, a batch of theses never floods a catalog, and a mended one is harvested" (
  start: SecondOfDay,
  size: BatchSize,
  spacing: Spacing,
  search: Search,
  cut_after_two: Bool,
) {
  stamps = List.filled_by(size, number => Second(at("2026-07-15") + start + number * spacing))
  sound = FakeCatalog { stamps }
  catalog = FakeCatalog {
    stamps,
    ignores_dates: search is :not_at_all,
    searches_whole_days: search is :by_day,
    cut_after: if cut_after_two { 2 } else { none },
  }

  var fetcher = Fetcher { campus: by_second }
  stuck = fetcher.finish(catalog)
  if search is :by_second { expect stuck == 0 }
  for _ in 0..3 { expect fetcher.finish(catalog) == stuck }

  expect fetcher.finish(sound) == 0
  expect fetcher.harvest.catalog.versions.size == size
}

const year = samples.range("2025-12-31", "2027-01-07")

// Reads one reply, in a run of its own. It has a thesis for each stamp, and is sent a minute on.
fn Fetcher.read(edit self, range: Span, stamps: [Str], ending: Str) {
  @now += 60
  (first, last) = datestamp.bounds(range, :second)
  records = stamps.map(stamp => samples.thesis_xml("oai:{stamp}", stamp, "Teff")).join("")
  text = samples.list_xml(first, last, " {records}", datestamp.format(@now, :second))
  _ = deliver(edit @harvest, @campus, @now, text.replace(whole, ending))
}

const whole = "</ListRecords></OAI-PMH>"
const cut = "<record>"
const trailed = "</ListRecords></OAI-PMH>Warning"

fn Fetcher.reasons(self) -> List<Reason> { @standing().requests.map(request => request.reason) }

const halved: List<Reason> = [:interrupted, :interrupted]

test "only a reply that would be whole without its trailer is stuck for it" {
  (ending, expected) = each<(Text, List<Reason>)>(
    (trailed, [:stuck(:trailing_text)]),
    ("{whole}\0", [:stuck(:trailing_text)]),
    ("{whole}<!-- It's cut here", [:stuck(:trailing_text)]),
    ("<resumptionToken/>{trailed}", [:stuck(:trailing_text)]),
    ("<resumptionToken>t</resumptionToken>{trailed}", halved),
    ("<resumptionToken completeListSize='9'/>{trailed}", halved),
    ("<record/>{trailed}", halved),
    ("</ListRecords>Warning</OAI-PMH>", halved),
    ("</ListRecords></OAI-PMH", halved),
  )

  var fetcher = Fetcher { campus: jimma }
  fetcher.read(year, ["2026-03-01"], ending)
  expect fetcher.reasons() == [:interrupted]
  fetcher.read(year, ["2026-03-01"], ending)
  expect fetcher.reasons() == expected
}

test "the latest reply decides, and the ordinary rules apply once it has no such trouble" {
  (stamp, ending, reason) = each(
    ("2019-07-15", cut, Reason.stuck(:dates_ignored)),
    ("2026-03-01", trailed, Reason.stuck(:trailing_text)),
  )
  (stamps, later, expected) = each<(List<Str>, Text, List<Reason>)>(
    (["2026-03-01"], whole, []),
    (["2026-03-01"], cut, halved),
    (["2026-03-01", "2026-03-02", "2026-03-03"], whole, [:capped, :capped]),
  )

  var fetcher = Fetcher { campus: jimma }
  fetcher.read(year, ["2026-03-01"], cut)
  fetcher.read(year, [stamp], ending)
  expect fetcher.reasons() == [reason]
  fetcher.read(year, stamps, later)
  expect fetcher.reasons() == expected
}

test "a stuck request grows as days fall due, and is halved just once when its trouble passes" {
  var fetcher = Fetcher { campus: jimma }
  for _ in 0..2 { fetcher.read(year, [], trailed) }
  for _ in 0..10 {
    fetcher.now += day
    expect fetcher.reasons() == [:stuck(:trailing_text)]
    fetcher.read(fetcher.standing().requests[0].range, [], trailed)
    expect fetcher.reasons() == [:stuck(:trailing_text)]
  }

  fetcher.read(fetcher.standing().requests[0].range, [], cut)
  expect fetcher.reasons() == halved
}

test "what's left of a stuck range stays so, until its own reply has no such trouble" {
  var fetcher = Fetcher { campus: jimma }
  for _ in 0..2 { fetcher.read(year, [], trailed) }
  fetcher.read(samples.range("2025-12-31", "2026-05-31"), [], whole)
  for (ending, reason) in [(trailed, Reason.stuck(:trailing_text)), (cut, Reason.interrupted)] {
    expect fetcher.reasons() == [:stuck(:trailing_text)]
    fetcher.read(fetcher.standing().requests[0].range, [], ending)
    expect fetcher.reasons().all(each => each == reason)
  }
}

test "a stuck range is still halved for a timeout, and says nothing of another set" {
  var fetcher = Fetcher { campus: jimma }
  for _ in 0..2 { fetcher.read(year, [], trailed) }
  fetcher.campus.set = "maps"
  expect fetcher.reasons() == [:unanswered]

  fetcher.campus = jimma
  fetcher.harvest.note_timeout(jimma, year)
  expect fetcher.reasons() == halved
}

test "a range that's stuck for its damage has its own shade" {
  var fetcher = Fetcher { campus: jimma }
  for is_stuck in [false, true] {
    fetcher.read(year, [], trailed)
    image = chart.svg([fetcher.standing()], fetcher.now)
    expect image.contains("<title>Interrupted, stuck: 2026-01-01 to 2027-01-06<") == is_stuck
    expect image.contains(">Interrupted, stuck</text>") == is_stuck
  }
}

const morning = samples.range("2026-07-15T00:00:00Z", "2026-07-15T11:59:59Z")
const afternoon = samples.range("2026-07-15T12:00:00Z", "2026-07-15T23:59:59Z")
const batch: List<Str> = ["2026-07-15T10:00:00Z", "2026-07-15T10:00:01Z"]
const capped = "<resumptionToken>t</resumptionToken></ListRecords></OAI-PMH>"

fn Fetcher.reason_at(self, second: Second) -> Reason? {
  @standing().requests.first_where(request => request.gap.has(second))?.reason
}

test "only a day or less, under second, is stuck for the records of a range apart from it" {
  one_day = Span { start: afternoon.start, end: afternoon.start + day }
  (range, campus, is_stuck) = each(
    (afternoon, by_second, true),
    (one_day, by_second, true),
    (Span { ..one_day, end: one_day.end + 1 }, by_second, false),
    (Span { ..afternoon, start: afternoon.start - 1 }, by_second, false),
    (samples.range("2026-07-16", "2026-07-16"), jimma, false),
  )

  var fetcher = Fetcher { campus }
  fetcher.read(morning, batch, each(whole, capped, cut))
  fetcher.read(range, batch, capped)
  expect (fetcher.reason_at(range.end - 1) == :stuck(:same_records)) == is_stuck
}

test "the same records are at least one, with the same identifiers and datestamps, in any order" {
  (first, second, is_stuck) = each<(List<Str>, List<Str>, Bool)>(
    (batch, batch.reversed(), true),
    (batch, [batch[0]], false),
    ([], [], false),
  )

  var fetcher = Fetcher { campus: by_second }
  fetcher.read(morning, first, capped)
  fetcher.read(afternoon, second, capped)
  expect fetcher.reasons().has(:stuck(:same_records)) == is_stuck
}

test "a record with another identifier or datestamp isn't the same" {
  (identifier, stamp) = each(("oai:1", batch[0]), ("oai:1", batch[1]), ("oai:2", batch[0]))
  var fetcher = Fetcher { campus: by_second }
  fetcher.read(morning, [], samples.thesis_xml("oai:1", batch[0], "Teff") + capped)
  fetcher.read(afternoon, [], samples.withdrawal_xml(identifier, stamp) + capped)
  expect fetcher.reasons().has(:stuck(:same_records))
    == (identifier == "oai:1" and stamp == batch[0])
}

// Only one day is due, and both of its halves were answered with the batch.
fn stuck_halves() -> Fetcher {
  var fetcher = Fetcher {
    campus: Campus { ..by_second, since: datestamp.date_of(morning.start) },
    now: at("2026-07-17T09:00:00Z"),
  }

  for range in [Span { ..morning, end: afternoon.end }, morning, afternoon] {
    fetcher.read(range, batch, capped)
  }

  expect fetcher.reasons() == [:stuck(:same_records), :stuck(:same_records)]
  fetcher
}

test "each range stays stuck for the same records until its own reply is free of that trouble" {
  var fetcher = stuck_halves()
  fetcher.read(afternoon, ["2026-07-15T14:00:00Z"], capped)
  expect fetcher.reasons() == [:stuck(:same_records), :capped, :capped]

  // The afternoon's first reply is out of date by now.
  fetcher.read(morning, batch, capped)
  expect fetcher.reasons() == [:capped, :capped, :capped, :capped]
}

test "a range that was stuck for the same records is only halved by a second cut" {
  var fetcher = stuck_halves()
  fetcher.read(afternoon, [batch[0]], cut)
  expect fetcher.reasons() == [:stuck(:same_records), :interrupted]
  fetcher.read(afternoon, [batch[0]], cut)
  expect fetcher.reasons() == [:stuck(:same_records), :capped, :capped]
}

test "a reply that's cut just after all that another range holds is still halved" {
  first = at("2026-07-15T10:00:00Z") + each(0..5) * day
  stamps: List<Second> = [first, first + day]
  var fetcher = Fetcher { campus: by_second }
  expect fetcher.finish(FakeCatalog { stamps, searches_whole_days: true, cut_after: 1 }) == 0
}
