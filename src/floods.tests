// Follows README.md's loop against catalogs whose faults come back in every reply.
import ./campus { Campus }
import ./datestamp { Granularity, day }
import ./fake_catalog { FakeCatalog }
import ./harvest { Harvest }
import ./reply
import ./reports { Standing }
import ./samples { at, jimma }
import ./span { Second }

data Fetcher {
  campus: Campus,
  harvest: Harvest = Harvest.new(),
  now: Second = at("2027-01-08T09:00:00Z"),
}

fn Fetcher.standing(self) -> Standing {
  from self

  Standing(@campus, @harvest, @now)
}

fn Fetcher.fetch_round(edit self, catalog: FakeCatalog) {
  @now += 60
  urls = @standing().requests.map(request => @campus.request_url(request.range))
  expect urls.size < 100
  arrival = @harvest.begin_run(@campus, @now)
  for url in urls {
    text = catalog.answer(url, datestamp.format(@now, :second))
    _ = @harvest.absorb(@campus, reply.parse(text), arrival)
  }
}

// Fetches until every request is stuck, and returns how many there are. Each has to be warned of.
fn Fetcher.finish(edit self, catalog: FakeCatalog) -> Int {
  for _ in 0..80 {
    @fetch_round(catalog)
    standing = @standing()
    if standing.requests.all(request => request.reason.listed_as == "stuck") {
      expect standing.warnings().size == standing.requests.size
      return standing.requests.size
    }
  }

  panic("the loop doesn't end")
}

type DayOfYear = Int where 0 <= it < 365
type Position = Int where 0 <= it <= 2

// No two theses share a day, so a catalog with no faults can be harvested.
fn noons(days: [DayOfYear]) -> List<Second> {
  Set.of(days).keys().map(number => Second(at("2026-01-01T12:00:00Z") + number * day))
}

type Damage = cut_after_one | cut_after_two | bad_record(Position) | trailer

fn FakeCatalog.damaged_by(self, damage: Damage) -> FakeCatalog {
  match damage {
    :cut_after_one => FakeCatalog { ..self, cut_after: 1 }
    :cut_after_two => FakeCatalog { ..self, cut_after: 2 }
    :bad_record(number) => FakeCatalog { ..self, bad_record: number }
    :trailer => FakeCatalog { ..self, trailer: "<b>Warning</b>" }
  }
}

test "damage never floods a catalog or keeps the loop going, and a mended one is harvested" (
  days: [DayOfYear; 5],
  damage: Damage,
  ignores_dates: Bool,
) {
  sound = FakeCatalog { stamps: noons(days) }
  catalog = FakeCatalog { ..sound, ignores_dates }.damaged_by(damage)

  // If no reply has a record, nothing shows that the dates are ignored. README.md names this flood.
  if ignores_dates and damage is :bad_record(0) { return }

  var fetcher = Fetcher { campus: jimma }
  stuck = fetcher.finish(catalog)

  // Once it has come to rest, it stays so.
  for _ in 0..3 { expect fetcher.finish(catalog) == stuck }

  expect fetcher.finish(sound) == 0
  expect fetcher.harvest.catalog.versions.size == sound.stamps.size
}

test "halving still collects all that it can from a catalog that heeds dates" (
  days: [DayOfYear; 5],
  damage: Damage,
  granularity: Granularity,
) {
  catalog = FakeCatalog { stamps: noons(days) }.damaged_by(damage)
  lost = (if damage is :bad_record(number) { catalog.stamps.get(number) } else { none })
  var fetcher = Fetcher { campus: Campus { ..jimma, granularity } }
  stuck = fetcher.finish(catalog)
  expect fetcher.harvest.catalog.versions.size
    == catalog.stamps.size - if lost is none { 0 } else { 1 }
  if lost is some(stamp) {
    expect fetcher.standing().requests is [request]
      and request.range.has(stamp)
      and request.range.length() == granularity.seconds
  } else {
    expect (stuck == 0) == (damage is not :trailer)
  }
}
