// Lists of pages, as a campus's harvest sees them from run to run.
import ../datestamp
import ../harvest { Harvest }
import ../reports { Standing }
import ../runs { deliver }
import ../samples { PageXml, at, jimma }

const follower = Campus { ..jimma, follow_tokens: true }
const now = at("2027-01-08T09:00:00Z")

const one = PageXml { theses: [1, 2, 3], offers: "t/2" }

const two = PageXml {
  theses: [4, 5, 6],
  repeats: "t/2",
  offers: "t/3",
  sent: "2027-01-08T06:02:00Z",
}

const three = PageXml {
  theses: [7, 8, 9],
  repeats: "t/3",
  offers: "",
  sent: "2027-01-08T06:03:00Z",
}

fn name_of(number: Int) -> Text {
  if number == 1 { "2025-12-31_2027-01-07.xml" } else { "2025-12-31_2027-01-07_page{number}.xml" }
}

fn Harvest.read(edit self, name: Str, text: Str, campus: Campus = follower, when: Second = now) {
  _ = deliver(edit self, campus, when, text, name)
}

fn harvest_of(pages: [PageXml], campus: Campus = follower) -> Harvest {
  var harvest = Harvest.new()
  for at, page in pages { harvest.read(name_of(at + 1), page.text(), campus) }
  harvest
}

fn Harvest.complete(self, campus: Campus = follower) -> List<Span> {
  @ledger.findings(campus).complete
}

const settled = samples.range("2025-12-31", "2027-01-06")

test "a list completes its range with its last missing page, in any order" {
  pages = [one, two, three]
  var harvest = Harvest.new()
  for number in each([1, 2, 3], [1, 3, 2], [2, 1, 3], [2, 3, 1], [3, 1, 2], [3, 2, 1]) {
    expect harvest.complete().is_empty()
    harvest.read(name_of(number), pages[number - 1].text())
  }

  expect harvest.complete() == [settled]
}

test "pages count only while tokens are followed, whenever they were read" {
  harvest = harvest_of([one, two, three], each(jimma, follower))
  expect harvest.complete() == [settled]
  expect harvest.ledger.findings(jimma) == harvest_of([one], jimma).ledger.findings(jimma)
}

test "a list completes only what was settled when its page 1 was sent and read" {
  (sent, read_at) = each(("2027-01-07T23:59:59Z", now), ("2027-01-08", at("2027-01-07T23:59:59Z")))
  var harvest = Harvest.new()
  harvest.read(name_of(1), PageXml { ..one, sent }.text(), when: read_at)
  harvest.read(
    name_of(2),
    PageXml { ..two, offers: "", sent: "2027-01-12" }.text(),
    when: at("2027-01-12"),
  )
  expect harvest.complete() == [samples.range("2025-12-31", "2027-01-05")]
}

test "a page counts only in its file, if it's sound, repeats the token and wasn't sent too early" {
  last = PageXml { ..two, offers: "" }
  (name, text, is_complete) = each<(Text, Text, Bool)>(
    (name_of(2), PageXml { ..last, sent: one.sent }.text(), true),
    ("2025-12-31T000000Z_2027-01-07T235959Z_page2.xml", last.text(), true),
    ("2025-12-31T000001Z_2027-01-07T235959Z_page2.xml", last.text(), false),
    ("2026-01-01_2027-01-07_page2.xml", last.text(), false),
    ("more.xml", last.text(), false),
    (name_of(1), last.text(), false),
    (name_of(3), last.text(), false),
    (name_of(2), PageXml { ..last, sent: "2027-01-08T05:59:59Z" }.text(), false),
    (name_of(2), PageXml { ..last, repeats: "t/3" }.text(), false),
    (name_of(2), last.text().replace("</OAI-PMH>", ""), false),
    (name_of(2), last.text().replace("</ListRecords>", "<record/></ListRecords>"), false),
    (name_of(2), samples.undated_empty_xml("resumptionToken='t/2'"), false),
  )

  var harvest = harvest_of([one])
  harvest.read(name, text)
  expect harvest.complete().has(settled) == is_complete
}

test "a page that was read for another set or address isn't the list's" {
  other =
    each(Campus { ..follower, set: "maps" }, Campus { ..follower, url: "https://other.example" })
  var harvest = harvest_of([one, two])
  harvest.read(name_of(3), three.text().replace(samples.url, other.url), other)
  expect harvest.complete().is_empty() and harvest.complete(other).is_empty()
}

test "of two pages the earlier counts, and a tie doesn't depend on which is read first" {
  (sent, is_complete) = each(("2027-01-08T06:01:00Z", true), (two.sent, true), (three.sent, false))
  last = PageXml { ..two, offers: "", sent }
  var harvest = harvest_of([one])
  for page in each([two, last], [last, two]) { harvest.read(name_of(2), page.text()) }
  expect harvest.complete().has(settled) == is_complete
}

test "an earlier page that comes late reopens its list, if it leads elsewhere" {
  var harvest = harvest_of([one, PageXml { ..two, offers: "" }])
  harvest.read(name_of(2), PageXml { ..two, sent: one.sent }.text())
  expect harvest.complete().is_empty()
}

test "a last page with no token is capped as any reply would be" {
  (theses, caps, is_complete) = each<(List<Int>, List<Int>, Bool)>(
    ([4, 5], [3], true),
    ([], [3], true),
    ([4, 5, 6], [3], false),
    ([4, 5, 6], [3, 9], false),
    ([4, 5], [3, 2, 9], false),
  )

  var harvest = harvest_of([one, PageXml { ..two, theses, offers: none }]), campus = follower
  for cap in caps {
    campus.cap = cap
    _ = harvest.begin_run(campus, now)
  }

  expect harvest.complete(campus).has(settled) == is_complete
}

test "a list that repeats itself or falls short completes nothing" {
  pages = each(
    [one, PageXml { ..two, offers: "t/2" }, PageXml { ..three, repeats: "t/2" }],
    [one, two, PageXml { ..three, theses: [7, 1] }],
    [PageXml { ..one, theses: [1, 1] }, two, three],
    [one, PageXml { ..two, list_size: 10 }, PageXml { ..three, list_size: 9 }],
  )

  expect harvest_of(pages).complete().is_empty()
  expect harvest_of([PageXml { ..one, list_size: each(8, 9) }, two, three]).complete() == [settled]
}

fn Harvest.requests_tsv(self, campus: Campus = follower, when: Second = now) -> Text {
  reports.requests_tsv([Standing(campus, self, when)])
}

// Each request's file and reason.
fn Harvest.asks(self, campus: Campus = follower, when: Second = now) -> List<Text> {
  @requests_tsv(campus, when).lines().map(line => {
    [file, _, reason] = line.split('\t').list() else panic("a request has three cells")
    "{file.trim_prefix("replies/jimma/")} {reason}"
  })
}

test "the next page is asked for by its token, with no dates and no set" {
  campus = Campus { ..follower, set: "theses" }
  var harvest = Harvest.new()
  first =
    PageXml { ..one, offers: "a b/ጤ&amp;=+" }.text().replace("<request", "<request set='theses'")
  harvest.read("any.xml", first, campus)
  expect harvest.requests_tsv(campus)
    == "replies/jimma/2025-12-31_2027-01-07_page2.xml\t{samples.url}?verb=ListRecords"
      + "&resumptionToken=a%20b%2F%E1%8C%A4%26%3D%2B\tpaging\n"

  harvest.read(name_of(2), PageXml { ..two, repeats: "a b/ጤ&amp;=+" }.text(), campus)
  expect harvest.asks(campus) == ["{name_of(3)} paging"]
}

const halves: List<Text> = ["2025-12-31_2026-07-05.xml capped", "2026-07-04_2027-01-07.xml capped"]

test "a range is halved as before, unless a sound reply offers a token that's followed" {
  expect harvest_of([one]).asks(jimma) == halves
  expect harvest_of([PageXml { ..one, offers: each<Text?>(none, ""), list_size: 9 }]).asks()
    == halves

  var harvest = Harvest.new()
  harvest.read(name_of(1), PageXml { ..one, theses: [1] }.text().replace("</OAI-PMH>", ""))
  expect harvest.asks() == ["{name_of(1)} interrupted"]
}

test "one request stands for all of a list's open dates, and other dates get their own" {
  var harvest = harvest_of([PageXml { ..one, stamp: each("2026-03-01", "2019-07-15") }])
  harvest.read("a.xml", samples.list_xml("2026-05-01", "2026-05-31", "", one.sent))
  expect harvest.asks(when: now + 86_400)
    == ["{name_of(2)} paging", "2027-01-06_2027-01-08.xml unanswered"]
}

test "a list that could complete no open date isn't followed" {
  var harvest = harvest_of([one])
  harvest.read("a.xml", samples.list_xml("2025-12-31", "2027-01-07", "", one.sent))
  expect harvest.asks().is_empty()
}

test "each date follows the list that began last, in either order" {
  later = PageXml { ..one, offers: "u/2", sent: "2027-01-08T07:00:00Z" }
  (range, expected) = each<((Text, Text), List<Text>)>(
    (one.range, ["u%2F2"]),
    (("2026-05-01", "2026-05-31"), ["t%2F2", "u%2F2"]),
  )

  var harvest = Harvest.new()
  pages = [one, PageXml { ..later, range }]
  for at in each([0, 1], [1, 0]) { harvest.read("a.xml", pages[at].text()) }
  expect harvest.requests_tsv().lines().map(line => Text(line.split('=').list()[2].cut('\t').0))
    == expected
}

test "a page 1 that's dated years ahead doesn't outrank the lists that come after it" {
  var harvest = harvest_of([PageXml { ..one, sent: "2099-01-01" }])
  when = at("2027-01-10")
  harvest.read("a.xml", PageXml { ..one, offers: "u", sent: "2027-01-10" }.text(), when: when)
  expect harvest.requests_tsv().contains("resumptionToken=u\t")
}

test "a range that stops inside a day is followed under its name in days, or in seconds" {
  var harvest = harvest_of([PageXml { ..one, range: ("2025-12-31", "2027-01-07T00:00:00Z") }])
  expect harvest.asks() == ["{name_of(2)} paging"]

  by_second = Campus { ..follower, granularity: :second }
  harvest.read(name_of(2), two.text())
  expect harvest.asks(by_second) == ["2025-12-31T000000Z_2027-01-07T000000Z_page3.xml paging"]
}

test "an earlier list isn't followed for the dates of a later one that has failed" {
  var harvest = harvest_of([one])
  range = ("2026-05-01", "2026-05-31")
  harvest.read(
    "a.xml",
    PageXml { ..one, theses: [1, 1], range, stamp: range.0, sent: two.sent }.text(),
  )
  expect harvest.asks() == [
    "{name_of(2)} paging",
    "2026-04-30_2026-05-16.xml capped",
    "2026-05-15_2026-06-01.xml capped",
  ]
}

test "an earlier list still completes the dates of a later one that has failed" {
  var harvest = harvest_of([one])
  harvest.read("a.xml", PageXml { ..one, theses: [1, 1], offers: "u/2", sent: three.sent }.text())
  expect harvest.asks() == halves

  harvest.read(name_of(2), PageXml { ..two, offers: "" }.text())
  expect harvest.complete() == [settled]
}

test "a late page of an earlier list fails the current one, until its own page comes" {
  var harvest = harvest_of([one])
  harvest.read(name_of(1), PageXml { ..one, offers: "u/2", sent: "2027-01-08T06:01:00Z" }.text())
  harvest.read(name_of(2), two.text())
  expect harvest.causes(now).map(cause => "{cause}")
    == ["the answer to its token doesn't repeat that token"]
  expect harvest.asks() == halves

  harvest.read(name_of(2), PageXml { ..two, repeats: "u/2", offers: "u/3" }.text())
  expect harvest.requests_tsv().contains("resumptionToken=u%2F3\t")
}

const week = 7 * 86_400

fn Harvest.causes(edit self, when: Second, campus: Campus = follower) -> List<Cause> {
  @review_lists(campus, when).map(failure => failure.cause)
}

test "a list fails seven days after the run that read its latest page, until that page comes" {
  var harvest = harvest_of([one])
  harvest.read(name_of(1), one.text(), when: now + week - 1)
  expect harvest.causes(now + week - 1).is_empty()
  expect harvest.causes(now + week, jimma).is_empty()
  expect harvest.causes(now + week) == [:overdue]
  expect harvest.causes(now + week).is_empty()
  expect harvest.asks() == halves

  harvest.read(name_of(2), two.text(), when: now + 2 * week)
  expect harvest.causes(now + 3 * week - 1).is_empty()
  expect harvest.asks() == ["{name_of(3)} paging"]
  expect harvest.causes(now + 3 * week) == [:overdue]

  harvest.read(name_of(3), three.text(), when: now + 4 * week)
  expect harvest.complete() == [settled]
}

test "a page that fills a hole in a list starts its seven days again" {
  var harvest = harvest_of([one])
  harvest.read(name_of(3), PageXml { ..three, offers: "t/4" }.text())
  harvest.read(name_of(2), two.text(), when: now + week)
  expect harvest.causes(now + week).is_empty()
  expect harvest.asks() == ["{name_of(4)} paging"]
}

test "a list that's no longer followed doesn't fail by waiting" {
  other = each(
    samples.list_xml("2025-12-31", "2027-01-07", "", one.sent),
    PageXml { ..one, offers: "u/2", sent: "2027-01-15" }.text(),
  )

  var harvest = harvest_of([one])
  harvest.read("a.xml", other, when: now + week)
  expect harvest.causes(now + week).is_empty()
}

const one_day = Campus { ..follower, since: datestamp.date_of(at("2027-01-06")) }
const crowded = PageXml { ..one, range: ("2027-01-06", "2027-01-06"), stamp: "2027-01-06" }

// Page 1 has been answered with an error, two minutes later.
fn failed_harvest(first: PageXml, campus: Campus) -> Harvest {
  var harvest = harvest_of([first], campus)
  file = "{first.range.0}_{first.range.1}_page2.xml"
  harvest.read(file, samples.undated_empty_xml(sent: two.sent), campus)
  harvest
}

test "a failed list's stuck dates are only followed again from a page 1 on a later day" {
  (first, campus) = each((crowded, one_day), (PageXml { ..one, stamp: "2019-07-15" }, follower))
  var harvest = failed_harvest(first, campus)
  for (sent, reason) in [("2027-01-08T23:59:59Z", " stuck"), ("2027-01-09T00:00:00Z", " paging")] {
    harvest.read("a.xml", PageXml { ..first, offers: "u/2", sent }.text(), campus, at(sent))
    expect harvest.asks(campus) is [request] and request.ends_with(reason)
  }
}

test "a stuck request that has grown by a day is still the same day's retry" {
  first = PageXml { ..one, stamp: "2019-07-15" }
  var harvest = failed_harvest(first, follower)
  retry = PageXml { ..first, range: ("2025-12-31", "2027-01-08"), sent: "2027-01-08T07:00:00Z" }
  harvest.read("a.xml", retry.text())
  expect harvest.asks() == ["{name_of(1)} stuck"]
}

test "a list that overlaps a stuck day is followed for its other dates, and may complete that day" {
  campus = Campus { ..follower, since: datestamp.date_of(at("2027-01-04")) }
  var harvest = failed_harvest(crowded, campus)
  wider = PageXml { ..crowded, range: ("2027-01-03", "2027-01-06"), sent: two.sent }
  harvest.read("a.xml", wider.text(), campus)
  expect harvest.asks(campus)
    == ["2027-01-03_2027-01-06_page2.xml paging", "2027-01-06_2027-01-06.xml stuck"]

  harvest.read("2027-01-03_2027-01-06_page2.xml", PageXml { ..two, offers: "" }.text(), campus)
  expect harvest.asks(campus).is_empty()
}

test "the halves of a failed list are followed on the same day" {
  var harvest = failed_harvest(one, follower)
  harvest.read(
    "a.xml",
    PageXml { ..one, range: ("2025-12-31", "2026-07-05"), sent: three.sent }.text(),
  )
  expect harvest.asks()[0] == "2025-12-31_2026-07-05_page2.xml paging"
}

test "a stuck day's warning suggests following tokens, unless they're followed already" {
  campus = each(one_day, Campus { ..one_day, follow_tokens: false })
  harvest = failed_harvest(crowded, campus)
  expect Standing(campus, harvest, now).warnings() is [warning]
    and warning.contains("follow_tokens") != campus.follow_tokens
}
