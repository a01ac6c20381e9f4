import ./campus { Campus }
import ./harvest { Harvest }
import ./partial_xml
import ./runs { deliver, deliver_all }
import ./samples { at, jimma, list_xml, range }

test "one missing day in twenty years can be seen" {
  campus = Campus { ..jimma, since: datestamp.date_of(at("2006-01-01")) }
  now = at("2026-02-01T12:00:00Z")
  var harvest = Harvest.new()
  deliver_all(edit harvest, campus, now, [
    list_xml("2006-01-01", "2016-03-04", ""),
    list_xml("2016-03-06", "2026-01-31", ""),
  ])

  document = partial_xml.parse(svg([Standing(campus, harvest, now)], now))
  expect document.broken_at is none
  bars = document.root?.child("g") else panic("the campus has a bar")
  expect bars.children.map(bar => bar.children[0].text) == [
    "Complete: 2006-01-01 to 2016-03-04",
    "Complete: 2016-03-06 to 2026-01-30",
    "No reply yet: 2016-03-05 to 2016-03-05",
  ]
  expect bars.children[2].attributes["width"] == "3.0"
}

test "every campus has a bar, and each gap is drawn in its place with its reason" {
  now = at("2026-01-11")  // The axis has ten days, so each is 94 wide.
  token = "<resumptionToken>2</resumptionToken>"
  var harvest = Harvest.new()
  deliver_all(edit harvest, jimma, now, [
    list_xml("2026-01-01", "2026-01-02", ""),
    list_xml("2026-01-03", "2026-01-03", token),
    list_xml("2026-01-04", "2026-01-05", token),
    list_xml("2026-01-06", "2026-01-06", ""),
    list_xml("2026-01-07", "2026-01-09", "<record>"),
  ])

  silent = Harvest.new()
  gondar = Campus { ..jimma, name: "gondar" }
  document =
    partial_xml.parse(svg([Standing(jimma, harvest, now), Standing(gondar, silent, now)], now))
  root = document.root else panic("it has a root")
  bars = root.children.filter(child => child.name == "g").flat_map(group => group.children)
  drawn = bars.map(bar => {
    look = ["x", "width", "fill"].map(name => bar.attributes[name]).join(" ")
    "{look} {bar.children[0].text}"
  })

  expect drawn == [
    "30.0 188.0 #0072b2 Complete: 2026-01-01 to 2026-01-02",
    "500.0 94.0 #0072b2 Complete: 2026-01-06 to 2026-01-06",
    "594.0 282.0 #cc79a7 Interrupted: 2026-01-07 to 2026-01-09",
    "312.0 94.0 #f0b429 Capped, being split: 2026-01-04 to 2026-01-04",
    "406.0 94.0 #f0b429 Capped, being split: 2026-01-05 to 2026-01-05",
    "218.0 94.0 #a31515 Capped, too short to split: 2026-01-03 to 2026-01-03",
    "30.0 846.0 #d4d4d4 No reply yet: 2026-01-01 to 2026-01-09",
  ]
}

test "there's a chart even with no campus, or nothing due" {
  now = at("2020-01-01")
  harvest = Harvest.new()
  expect partial_xml.parse(svg([], now)).broken_at is none
  expect svg([Standing(jimma, harvest, now)], now).contains("0 theses, nothing is due yet")
}

test "the axis marks months or years" {
  expect ticks(range("2026-01-15", "2026-03-10")).map(mark => mark.1) == ["2026-02", "2026-03"]
  expect ticks(range("2023-01-01", "2026-03-10")).map(mark => mark.1)
    == ["2023", "2024", "2025", "2026"]
}

test "a range whose dates were ignored has its own shade, which is then in the legend" {
  now = at("2026-01-11")
  var harvest = Harvest.new()
  expect not svg([Standing(jimma, harvest, now)], now).contains("dates ignored")

  records = samples.thesis_xml("oai:1", "2019-07-15", "Teff").repeat(3)
  _ = deliver(edit harvest, jimma, now, list_xml("2025-12-31", "2026-01-10", records))
  image = svg([Standing(jimma, harvest, now)], now)
  expect image.contains("<title>Capped, dates ignored: 2026-01-01 to 2026-01-09</title>")
  expect image.contains(">Capped, dates ignored</text>")
}

test "a list that's being followed has its own shade, and a full legend takes two lines" {
  now = at("2026-01-11")
  follower = Campus { ..jimma, follow_tokens: true }
  var harvest = Harvest.new()
  expect not svg([Standing(follower, harvest, now)], now).contains("Paging")

  records =
    samples.thesis_xml("oai:1", "2019-07-15", "Teff") + "<resumptionToken>2</resumptionToken>"
  _ = deliver(edit harvest, follower, now, list_xml("2025-12-31", "2026-01-10", records))
  expect svg([Standing(jimma, harvest, now)], now).contains("y='74'>Capped, dates ignored<")

  image = svg([Standing(follower, harvest, now), Standing(jimma, harvest, now)], now)
  expect image.contains(`fill="#56b4e9"><title>Paging: 2026-01-01 to 2026-01-09</title>`)
  expect image.contains("y='74'>Paging<")
  expect image.contains("<text x='50' y='94'>Capped, dates ignored<")
}
