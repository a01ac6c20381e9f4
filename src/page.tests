// Lists of pages, as a campus's harvest sees them from run to run.
import ./file_name
import ./harvest { Harvest }
import ./reply
import ./samples { PageXml, at, jimma }

const follower = Campus { ..jimma, follow_tokens: true }
const now = at("2027-01-08T09:00:00Z")

const one = PageXml { theses: [1, 2, 3], offers: "t/2" }

const two = PageXml {
  theses: [4, 5, 6],
  repeats: "t/2",
  offers: "t/3",
  sent: "2027-01-08T06:02:00Z",
}

const three = PageXml {
  theses: [7, 8, 9],
  repeats: "t/3",
  offers: "",
  sent: "2027-01-08T06:03:00Z",
}

fn name_of(number: Int) -> Text {
  if number == 1 { "2025-12-31_2027-01-07.xml" } else { "2025-12-31_2027-01-07_page{number}.xml" }
}

// Reads one file, in a run of its own.
fn Harvest.read(edit self, name: Str, text: Str, campus: Campus = follower, when: Second = now) {
  arrival = @begin_run(campus, when)
  _ = @absorb(campus, reply.parse(text, file_name.parse(name)), arrival)
}

fn harvest_of(pages: [PageXml], campus: Campus = follower) -> Harvest {
  var harvest = Harvest.new()
  for at, page in pages { harvest.read(name_of(at + 1), page.text(), campus) }
  harvest
}

fn Harvest.complete(self, campus: Campus = follower) -> List<Span> {
  @ledger.findings(campus).complete
}

const settled = samples.range("2025-12-31", "2027-01-06")

test "a list completes its range with its last missing page, in any order" {
  pages = [one, two, three]
  var harvest = Harvest.new()
  for number in each([1, 2, 3], [1, 3, 2], [2, 1, 3], [2, 3, 1], [3, 1, 2], [3, 2, 1]) {
    expect harvest.complete().is_empty()
    harvest.read(name_of(number), pages[number - 1].text())
  }

  expect harvest.complete() == [settled]
}

test "pages count only while tokens are followed, whenever they were read" {
  harvest = harvest_of([one, two, three], each(jimma, follower))
  expect harvest.complete() == [settled]
  expect harvest.ledger.findings(jimma) == harvest_of([one], jimma).ledger.findings(jimma)
}

test "a list completes only what was settled when its page 1 was sent and read" {
  (sent, read_at) = each(("2027-01-07T23:59:59Z", now), ("2027-01-08", at("2027-01-07T23:59:59Z")))
  var harvest = Harvest.new()
  harvest.read(name_of(1), PageXml { ..one, sent }.text(), when: read_at)
  harvest.read(
    name_of(2),
    PageXml { ..two, offers: "", sent: "2027-01-12" }.text(),
    when: at("2027-01-12"),
  )
  expect harvest.complete() == [samples.range("2025-12-31", "2027-01-05")]
}

test "a page counts only in its file, if it's sound, repeats the token and wasn't sent too early" {
  last = PageXml { ..two, offers: "" }
  (name, text, is_complete) = each<(Text, Text, Bool)>(
    (name_of(2), PageXml { ..last, sent: one.sent }.text(), true),
    ("2025-12-31T000000Z_2027-01-07T235959Z_page2.xml", last.text(), true),
    ("2025-12-31T000001Z_2027-01-07T235959Z_page2.xml", last.text(), false),
    ("2026-01-01_2027-01-07_page2.xml", last.text(), false),
    ("more.xml", last.text(), false),
    (name_of(1), last.text(), false),
    (name_of(3), last.text(), false),
    (name_of(2), PageXml { ..last, sent: "2027-01-08T05:59:59Z" }.text(), false),
    (name_of(2), PageXml { ..last, repeats: "t/3" }.text(), false),
    (name_of(2), last.text().replace("</OAI-PMH>", ""), false),
    (name_of(2), last.text().replace("</ListRecords>", "<record/></ListRecords>"), false),
    (name_of(2), samples.undated_empty_xml("resumptionToken='t/2'"), false),
  )

  var harvest = harvest_of([one])
  harvest.read(name, text)
  expect harvest.complete().has(settled) == is_complete
}

test "a page that was read for another set or address isn't the list's" {
  other =
    each(Campus { ..follower, set: "maps" }, Campus { ..follower, url: "https://other.example" })
  var harvest = harvest_of([one, two])
  harvest.read(name_of(3), three.text().replace(samples.url, other.url), other)
  expect harvest.complete().is_empty() and harvest.complete(other).is_empty()
}

test "of two pages the earlier counts, and a tie doesn't depend on which is read first" {
  (sent, is_complete) = each(("2027-01-08T06:01:00Z", true), (two.sent, true), (three.sent, false))
  last = PageXml { ..two, offers: "", sent }
  var harvest = harvest_of([one])
  for page in each([two, last], [last, two]) { harvest.read(name_of(2), page.text()) }
  expect harvest.complete().has(settled) == is_complete
}

test "a last page with no token is capped as any reply would be" {
  (theses, caps, is_complete) = each<(List<Int>, List<Int>, Bool)>(
    ([4, 5], [3], true),
    ([], [3], true),
    ([4, 5, 6], [3], false),
    ([4, 5, 6], [3, 9], false),
    ([4, 5], [3, 2, 9], false),
  )

  var harvest = harvest_of([one, PageXml { ..two, theses, offers: none }]), campus = follower
  for cap in caps {
    campus.cap = cap
    _ = harvest.begin_run(campus, now)
  }

  expect harvest.complete(campus).has(settled) == is_complete
}

test "a list that repeats itself or falls short completes nothing" {
  pages = each(
    [one, PageXml { ..two, offers: "t/2" }, PageXml { ..three, repeats: "t/2" }],
    [one, two, PageXml { ..three, theses: [7, 1] }],
    [PageXml { ..one, theses: [1, 1] }, two, three],
    [one, PageXml { ..two, list_size: 10 }, PageXml { ..three, list_size: 9 }],
  )

  expect harvest_of(pages).complete().is_empty()
  expect harvest_of([PageXml { ..one, list_size: each(8, 9) }, two, three]).complete() == [settled]
}
