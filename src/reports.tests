import ./runs { deliver }
import ./samples { at, jimma, list_xml, thesis_xml }

// The first 30 days of January are due.
const now = at("2026-02-01T12:00:00Z")

const by_second = Campus { ..jimma, granularity: :second }

fn harvest_until(last: Str) -> Harvest {
  var harvest = Harvest.new()
  _ = deliver(edit harvest, by_second, now, list_xml("2026-01-01", last, ""))
  harvest
}

test "the share is rounded down, so one missing second keeps it under 100%" {
  (last, share) = each(
    ("2026-01-30T23:59:59Z", "100.0%"),
    ("2026-01-30T23:59:58Z", "99.9%"),
    ("2026-01-20T23:59:59Z", "66.6%"),
    ("2026-01-01T00:00:00Z", "0.0%"),
  )

  harvest = harvest_until(last)
  expect Standing(by_second, harvest, now).share_complete() == share
  expect Standing(by_second, harvest, at("2025-01-01")).share_complete() == "not due"
}

test "every request has a line, with its overlap, under a name that a flash drive takes" {
  var harvest = harvest_until("2026-01-10")
  _ = deliver(edit harvest, by_second, now, list_xml("2026-01-12", "2026-01-20", ""))
  query = "{samples.url}?verb=ListRecords&metadataPrefix=oai_dc"
  expect requests_tsv([Standing(by_second, harvest, now)]).lines() == [
    "replies/jimma/2026-01-10T000000Z_2026-01-12T235959Z.xml"
      + "\t{query}&from=2026-01-10T00:00:00Z&until=2026-01-12T23:59:59Z\tunanswered",
    "replies/jimma/2026-01-20T000000Z_2026-01-31T235959Z.xml"
      + "\t{query}&from=2026-01-20T00:00:00Z&until=2026-01-31T23:59:59Z\tunanswered",
  ]
}

test "each field of a reply reaches its own column" {
  fields = [
    "identifier", "language", "subject", "date", "contributor", "creator", "description",
  ].map(name => "<dc:{name}>its {name}</dc:{name}>")
  record = thesis_xml("oai:1", "2026-01-05T09:30:00Z", "Teff&apos;s &quot;pH &gt; 7&quot;")
    .replace("</dc:title>", "</dc:title>{fields.join("")}")
  var harvest = Harvest.new()
  _ = deliver(edit harvest, by_second, now, list_xml("2026-01-01", "2026-01-31", record))
  expect catalog_csv([Standing(by_second, harvest, now)]).lines()[1]
    == `jimma,oai:1,2026-01-05T09:30:00Z,"Teff's ""pH > 7""",its creator,its contributor,`
      + "its date,its subject,its language,its identifier"
}
