import ./reply
import ./samples { at, jimma, list_xml }

// The first 30 days of January are due.
const now = at("2026-02-01T12:00:00Z")

const by_second = Campus { ..jimma, granularity: :second }

fn harvest_until(last: Str) -> Harvest {
  var harvest = Harvest.new()
  arrival = harvest.begin_run(by_second, now)
  _ = harvest.absorb(by_second, reply.parse(list_xml("2026-01-01", last, "")), arrival)
  harvest
}

test "the share is rounded down, so one missing second keeps it under 100%" {
  (last, share) = each(
    ("2026-01-30T23:59:59Z", "100.0%"),
    ("2026-01-30T23:59:58Z", "99.9%"),
    ("2026-01-20T23:59:59Z", "66.6%"),
    ("2026-01-01T00:00:00Z", "0.0%"),
  )

  harvest = harvest_until(last)
  expect Standing(by_second, harvest, now).share_complete() == share
  expect Standing(by_second, harvest, at("2025-01-01")).share_complete() == "not due"
}
