import ./datestamp { Granularity }
import ./runs { Skipped, deliver }
import ./samples { at, jimma, list_xml, thesis_xml, withdrawal_xml }

const refused = "it's from {samples.url} with no set, which isn't what campuses.json gives"

test "another catalog's reply is refused" {
  var harvest = Harvest.new()
  stray = list_xml("2026-01-01", "2026-01-31", "")
  mekelle = Campus { ..jimma, url: "https://mekelle.example.edu.et/oai" }
  expect deliver(edit harvest, mekelle, at("2026-02-10"), stray) fails Skipped { reason: refused }
}

test "a wrong clock is reported once" {
  (sent, expected) = each(("2000-01-01", Concern.clock_behind), ("2030-01-01", Concern.clock_ahead))
  var harvest = Harvest.new()
  arrived = list_xml("2026-01-01", "2026-01-31", "", sent)
  expect deliver(edit harvest, jimma, at("2026-02-10"), arrived) == [expected]
  expect deliver(edit harvest, jimma, at("2026-02-11"), arrived).is_empty()
}

test "a withdrawal that's stamped before the copy that it follows is reported, in either order" {
  listed =
    list_xml("2026-01-01", "2026-01-06", thesis_xml("oai:1", "2026-01-06", "Teff"), "2026-01-07")
  withdrawn = list_xml("2026-01-01", "2026-01-31", withdrawal_xml("oai:1", "2026-01-05"))
  (first, second) = each((listed, withdrawn), (withdrawn, listed))
  var harvest = Harvest.new()
  expect deliver(edit harvest, jimma, at("2026-02-10"), first).is_empty()
  expect deliver(edit harvest, jimma, at("2026-02-10"), second) == [:stamp_went_back("oai:1")]
}

test "a catalog that sends bad XML or ignores dates is reported, and a mere cut isn't" {
  text = list_xml("2026-01-01", "2026-01-31", thesis_xml("oai:1", "2026-01-05", "Teff"))
  (arrived, expected) = each<(Text, List<Concern>)>(
    (text.replace("Teff", "pH < 7"), [:malformed(3)]),
    (text.replace("2026-01-05", "2020-01-05"), [:range_ignored]),
    (text.replace("</OAI-PMH>", ""), []),
  )

  var harvest = Harvest.new()
  expect deliver(edit harvest, jimma, at("2026-02-10"), arrived) == expected
}

test "a later page is only reported if it has a fault, and then on every run" {
  var harvest = Harvest.new()
  listed =
    list_xml("2026-01-01", "2026-01-06", thesis_xml("oai:1", "2026-01-06", "Teff"), "2026-01-07")
  _ = deliver(edit harvest, jimma, at("2026-02-10"), listed)
  (stamp, expected) =
    each<(Text, List<Concern>)>(("2026-01-08", []), ("2026-01-05", [:stamp_went_back("oai:1")]))
  list = "<ListRecords>{withdrawal_xml("oai:1", stamp)}</ListRecords>"
  page = samples.envelope_xml("resumptionToken='2'", list)
  for _ in 0..2 {
    expect deliver(edit harvest, jimma, at("2026-02-10"), page) == expected
  }
}

test "only an until that stops inside a day, at a campus that takes days, is reported" {
  noon = "2026-01-31T12:00:00Z"
  (text, granularity, expected) = each<(Text, Granularity, List<Concern>)>(
    (list_xml("2026-01-01", "2026-01-31T23:59:58Z", ""), :day, [:day_ends_early]),
    (list_xml("2026-01-01T12:00:00Z", "2026-01-31T23:59:59Z", ""), :day, []),
    (list_xml("2026-01-01", noon, ""), :second, []),
    (samples.undated_empty_xml(sent: "2026-02-09"), :day, []),
  )

  var harvest = Harvest.new()
  name = "2026-01-01T000000Z_2026-01-31T120000Z.xml"
  campus = Campus { ..jimma, granularity }
  expect deliver(edit harvest, campus, at("2026-02-10"), text, name) == expected
}
