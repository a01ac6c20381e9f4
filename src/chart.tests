import ./campus { Campus }
import ./harvest { Harvest }
import ./partial_xml
import ./reply
import ./samples { at, jimma, list_xml, range }

test "one missing day in twenty years can be seen" {
  campus = Campus { ..jimma, since: datestamp.date_of(at("2006-01-01")) }
  now = at("2026-02-01T12:00:00Z")
  var harvest = Harvest.new()
  arrival = harvest.begin_run(campus, now)
  for (first, last) in [("2006-01-01", "2016-03-04"), ("2016-03-06", "2026-01-31")] {
    _ = harvest.absorb(campus, reply.parse(list_xml(first, last, "")), arrival)
  }

  document = partial_xml.parse(svg([Standing(campus, harvest, now)], now))
  expect document.broken_at is none
  bars = document.root?.child("g") else panic("the campus has a bar")
  expect bars.children.map(bar => bar.children[0].text) == [
    "Complete: 2006-01-01 to 2016-03-04",
    "Complete: 2016-03-06 to 2026-01-30",
    "No reply yet: 2016-03-05 to 2016-03-05",
  ]
  expect bars.children[2].attributes["width"] == "3.0"
}

test "there's a chart even with no campus, or nothing due" {
  now = at("2020-01-01")
  harvest = Harvest.new()
  expect partial_xml.parse(svg([], now)).broken_at is none
  expect svg([Standing(jimma, harvest, now)], now).contains("0 theses, nothing is due yet")
}

test "the axis marks months or years" {
  expect ticks(range("2026-01-15", "2026-03-10")).map(mark => mark.1) == ["2026-02", "2026-03"]
  expect ticks(range("2023-01-01", "2026-03-10")).map(mark => mark.1)
    == ["2023", "2024", "2025", "2026"]
}
