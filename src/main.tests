// Runs the real main on a simulated machine. end_to_end/ has a file of such tests for each rule,
// and they share these helpers.
import json { Json }
import server/scenarios { CommandResult, read_file, remove_file, run_command, write_file }
import ./datestamp
import ./fake_catalog { FakeCatalog }
import ./samples {
  PageXml, SecondOfDay, list_xml, noons, theses_xml, thesis_xml, undated_empty_xml, withdrawal_xml,
  year_xml,
}
import ./span { Second }

pub const command = "etd --now 2026-02-01T12:00:00Z"

// A campus's entry in campuses.json. What's none is left out, so that the program's default
// applies.
pub data Settings {
  name: Text = "jimma",
  url: Text = samples.url,
  since: Text = "2026-01-01",
  cap: Int = 3,
  granularity: Text? = none,
  clock_error_hours: Int? = none,
  set: Text? = none,
  reported_url: Text? = none,
  follow_tokens: Bool? = none,
  renamed: Move? = none,
}

pub data Move { from: Text, to: Text }

Settings is Json

pub const jimma = Settings {}
pub const following = Settings { follow_tokens: true }

// The same settings, for a campus with another name and its own address.
pub fn Settings.named(self, name: Str) -> Settings { Settings { ..self, name, url: url_of(name) } }

fn url_of(name: Str) -> Text {
  if name == jimma.name { jimma.url } else { "https://{name}.example.edu.et/oai" }
}

pub fn write_campuses(campuses: List<Settings>) {
  write_file("etd/campuses.json", json.encode(campuses))
}

pub const heading =
  "\u{feff}campus,identifier,updated,title,authors,contributors,date,subjects,language,links\n"

pub const first_half = list_xml(
  "2025-12-31",
  "2026-01-15",
  thesis_xml("oai:2", "2026-01-06", "Coffee") + thesis_xml("oai:1", "2026-01-05", "Tef"),
)

pub const second_half = list_xml(
  "2026-01-15",
  "2026-01-31",
  thesis_xml("oai:1", "2026-01-20", "ጤፍ, revised") + withdrawal_xml("oai:2", "2026-01-21"),
)

pub const everything =
  list_xml("2025-12-31", "2026-01-31", thesis_xml("oai:1", "2026-01-05", "Teff"))

pub const final_catalog = heading + "jimma,oai:1,2026-01-20,\"ጤፍ, revised\",,,,,,\n"

pub fn with_tool(scene: fn()) {
  scenarios.run(main, autostart: false, files: [("etd/campuses.json", json.encode([jimma]))], scene)
}

// With so few values, copies often tie. A title of none is a withdrawal.
pub type Few = Int where 1 <= it <= 3

// By this time, the first request is for 2025-12-31 to 2027-01-07.
pub const next_year = "etd --now 2027-01-08T09:00:00Z"
pub const year_file = "etd/replies/jimma/2025-12-31_2027-01-07.xml"

pub data Listed { file: Text, url: Text, reason: Text }

pub fn listed_requests() -> List<Listed> {
  text = read_file("etd/requests.tsv") else panic("a run has written it")
  text.lines().map(line => {
    [file, url, reason] = line.split('\t').list() else panic("a request has three cells")
    Listed { file: "etd/{file}", url, reason }
  })
}

pub fn reasons() -> List<Text> { listed_requests().map(request => request.reason) }

// Fetches every request, as README.md's loop does, and runs the tool.
pub fn fetch_round(
  catalog: FakeCatalog,
  now: Str = "2027-01-08T09:00:00Z",
  deletes_files: Bool = false,
) -> CommandResult {
  requests = listed_requests()
  for request in requests { write_file(request.file, catalog.answer(request.url, now)) }
  outcome = run_command("etd --now {now}")
  if deletes_files {
    for request in requests { remove_file(request.file) }
  }

  outcome
}

type DaysFromNewYear = Int where -100 <= it < 365

pub const page2_file = "etd/replies/jimma/2025-12-31_2027-01-07_page2.xml"

pub const page1 = PageXml { theses: [1, 2, 3], offers: "t/2" }
pub const page2 = PageXml { theses: [4], repeats: "t/2", offers: "", sent: "2027-01-08T06:02:00Z" }

pub fn error_xml(code: Str, sent: Str = page2.sent) -> Text {
  samples.envelope_xml("", "<error code='{code}'>No</error>", sent)
}

pub fn write_reply(name: Str, file: Str, text: Str) {
  write_file("etd/replies/{name}/{file}.xml", text.replace(samples.url, url_of(name)))
}

// Runs the tool, and checks each campus's line of the summary. Returns the warnings.
pub fn expect_rows(now: Str, rows: [Str]) -> Text {
  outcome = run_command("etd --now {now}")
  expect outcome.stdout.lines()[1..].map(line => line.words().list().join(" "))
    == rows.map(row => Text(row))
  expect outcome.exit_code == if outcome.stderr.is_empty() { 0 } else { 1 }
  outcome.stderr
}

pub const year = "2025-12-31_2027-01-07"

const next_days = "2027-01-06_2027-01-08"
const next_attributes = samples.range_attributes("2027-01-06", "2027-01-08")
const bad_argument = "<error code='badArgument'/>"

fn complete_campuses(names: [Str], settings: Settings = jimma) {
  write_campuses(names.map(name => settings.named(name)))
  for name in names {
    write_reply(name, year, year_xml(theses_xml(["oai:1"]), "06:00"))
  }

  outcome = run_command(next_year)
  expect outcome.exit_code == 0 and outcome.stdout.count(" 100.0%") == names.size
}

// What a reply may say of its request, and what may follow that.
table Echo     | attributes: Str {
  nothing      | ""
  dates        | "from='2027-01-06' until='2027-01-08'"
  one_date     | "from='2027-01-06'"
  token        | "resumptionToken='t'"
  other_set    | "from='2027-01-06' until='2027-01-08' set='maps'"
  other_format | "metadataPrefix='marc'"
}

table Body   | xml: Str {
  refusal    | "<error code='badArgument'/>"
  no_match   | "<error code='noRecordsMatch'/>"
  empty_list | "<ListRecords/>"
  token      | "<ListRecords><resumptionToken>u</resumptionToken></ListRecords>"
  damaged    | "<ListRecords><record>"
}

type HoursBehind = Int where 1 <= it <= 400 * 24

type DaysBeforeNewYear = Int where -300 <= it <= 10_000

const php_warning = "\n<b>Warning</b>: Cannot modify header information"

fn cut_short(text: Str) -> Text { text.replace("</ListRecords></OAI-PMH>", "<record><hea") }

test "the first run asks for everything" with scenarios {
  with_tool(() => {
    expect run_command(command) == CommandResult {
      stdout: "campus  theses  withdrawn  complete  requests\n"
        + "jimma        0          0      0.0%         1\n",
    }

    expect read_file("etd/catalog.csv") == heading
    expect read_file("etd/requests.tsv")
      == "replies/jimma/2025-12-31_2026-01-31.xml\t{samples.url}?verb=ListRecords"
        + "&metadataPrefix=oai_dc&from=2025-12-31&until=2026-01-31\tunanswered\n"
  })
}

test "a right clock isn't reported, though the clock error is under a day" with scenarios {
  with_tool(() => {
    write_campuses([Settings { clock_error_hours: 6 }])
    expect run_command(command).exit_code == 0
    expect scenarios.holds(read_file("etd/requests.tsv"), "from=2025-12-31&until=2026-02-01")

    write_file("etd/replies/jimma/a.xml", list_xml("2025-12-31", "2026-02-01", ""))
    expect run_command(command).stderr == ""
  })
}

test "a wrong command line exits with 2" with scenarios {
  arguments = each("", "missing", "etd --now yesterday", "etd --now 0000-01-01T00:00:00Z")
  with_tool(() => { expect run_command(arguments).exit_code == 2 })
}

test "a capped reply that's mostly outside its range is stuck, and each run warns" with scenarios {
  stamps = ["2019-07-15", "2019-07-16", "2026-03-01"]
  records = stamps.map(stamp => thesis_xml("oai:{stamp}", stamp, "Teff")).join("")
  with_tool(() => {
    write_file(year_file, year_xml(records))
    for now in ["2027-01-08", "2027-01-08", "2027-03-01"] {
      outcome = run_command("etd --now {now}T09:00:00Z")
      expect outcome.stdout.ends_with("jimma        3          0      0.0%         1\n")
      expect outcome.exit_code == 1
      expect outcome.stderr.contains("the catalog sends records from outside the range")
      expect reasons() == ["stuck"]
      remove_file(year_file)
    }
  })
}

test "a catalog that ignores dates isn't flooded, wherever its records lie" (
  days: [DaysFromNewYear; 3],
) with scenarios {
  stamps = days.map(day => Second(samples.at("2026-01-01") + day * datestamp.day))
  with_tool(() => {
    _ = run_command(next_year)
    for _ in 0..15 {
      before = listed_requests().size
      outcome = fetch_round(FakeCatalog { stamps, ignores_dates: true })

      // Only a gap within two days of the middle record has most of the records near its request.
      expect listed_requests().size <= before + 5
      expect outcome.stdout.contains("jimma        3          0      0.0%")
      if reasons().all(reason => reason == "stuck") { break }
    }

    expect reasons().all(reason => reason == "stuck")
  })
}

test "a harvest ends once its catalog stops ignoring dates" with scenarios {
  catalog = FakeCatalog { stamps: List.filled(3, samples.at("2019-07-15")) + noons([1, 2, 300]) }
  with_tool(() => {
    _ = run_command(next_year)
    expect fetch_round(FakeCatalog { ..catalog, ignores_dates: true }).exit_code == 1
    expect run_command("etd --now 2027-01-20T09:00:00Z").exit_code == 1

    expect fetch_round(catalog, "2027-01-20T10:00:00Z").stderr == ""
    expect reasons() == ["capped", "capped"]
    expect fetch_round(catalog, "2027-01-20T11:00:00Z").stdout.contains(" 100.0%")
  })
}

test "a later page or an error shows a fallen clock, by its dates or its name" with scenarios {
  sent = "2026-06-01T12:00:00Z"
  with_tool(() => {
    complete_campuses(["jimma", "gondar", "hawassa", "mekelle"], following)
    write_reply("jimma", "{next_days}_page2", PageXml { ..page2, sent }.text())
    write_reply("gondar", next_days, samples.envelope_xml(next_attributes, bad_argument, sent))
    write_reply("hawassa", next_days, error_xml("badArgument", sent))
    write_reply("mekelle", next_days, error_xml("badArgument", "2027-01-09T06:00:00Z"))
    rows = ["jimma 2 0 40.0% 1", "gondar 1 0 40.0% 1", "hawassa 1 0 40.0% 1", "mekelle 1 0 99.7% 1"]
    for warnings in [3, 0] {
      expect expect_rows("2027-01-09T09:00:00Z", rows).count("clock is far behind") == warnings
      expect reasons().all(reason => reason == "unanswered")
    }
  })
}

// Gondar gets an ordinary reply with the same date and range, which is cut short.
test "every kind of reply reports a fallen clock once, and reopens the same dates" (
  echo: Echo,
  body: Body,
  page: Few,
  hours: HoursBehind,
) with scenarios {
  sent = datestamp.format(samples.at("2027-01-08") - hours * datestamp.hour, :second)
  suffix: Text = if page == 1 { "" } else { "_page{page}" }
  with_tool(() => {
    complete_campuses(["jimma", "gondar"])
    write_reply("jimma", next_days + suffix, samples.envelope_xml(echo.attributes, body.xml, sent))
    write_reply("gondar", next_days, samples.envelope_xml(next_attributes, "<ListRecords>", sent))
    for warnings in [2, 0] {
      outcome = run_command("etd --now 2027-01-09T09:00:00Z")
      expect outcome.stderr.count("clock is far behind") == warnings
      expect outcome.stdout.lines() is [_, jimma_row, gondar_row]
        and jimma_row.words().get(3) == gondar_row.words().get(3)
    }

    // The next run's reply completes them again.
    mended = list_xml("2025-12-31", "2027-01-09", "", sent: "2027-01-10T09:00:00Z")
    for name in ["jimma", "gondar"] { write_reply(name, "mended", mended) }
    expect run_command("etd --now 2027-01-10T09:00:00Z").stdout.count(" 100.0%") == 2
  })
}

test "a reply's own dates come before its name, and another catalog's clock isn't the campus's"
    with scenarios {
  january = samples.range_attributes("2026-01-01", "2026-01-31")
  old_error = samples.envelope_xml(january, bad_argument, "2026-06-01")
  (file, text, is_sign) = each<(Text, Text, Bool)>(
    (next_days, old_error, false),
    ("{next_days}_page2", old_error, true),
    ("any", samples.envelope_xml(next_attributes, bad_argument, "2026-06-01"), true),
    ("any", samples.envelope_xml(next_attributes + " resumptionToken='t'", "", "2026-06-01"), true),
    ("any", error_xml("badArgument", "2026-06-01"), false),
    (next_days, error_xml("badArgument", "2027-01-08T00:00:00Z"), false),
    (next_days, error_xml("badArgument", "2026-06-01").replace("etd.", "other."), false),
  )

  with_tool(() => {
    complete_campuses(["jimma"])
    write_reply("jimma", file, text)
    outcome = run_command("etd --now 2027-01-09T09:00:00Z")
    expect outcome.stderr.contains("clock is far behind") == is_sign
    expect outcome.stdout.contains(" 99.7%") != is_sign
  })
}

test "errors that show a fallen clock never halve their range" with scenarios {
  with_tool(() => {
    for minute in 1..=3 {
      write_file(year_file, error_xml("badArgument", "2026-06-01T06:0{minute}:00Z"))
      expect run_command(next_year).stderr.contains("clock is far behind")
      expect reasons() == ["unanswered"]
    }
  })
}

test "a clock that fell to before since warns on every run, until since is lowered" with scenarios {
  advice = "harvest: jimma: its clock fell to 2000-02-03, and what it stamped then isn't asked for,"
    + " so lower since to 2000-01-01\n"
  with_tool(() => {
    write_file(year_file, list_xml("2025-12-31", "2027-01-07", "", sent: "2000-02-03T05:00:00Z"))
    expect expect_rows("2027-01-08T09:00:00Z", ["jimma 0 0 0.0% 1"]).ends_with(advice)

    mended = list_xml("2025-12-31", "2027-01-10", theses_xml(["oai:1"]), "2027-01-11T06:00:00Z")
    write_file(year_file, mended)
    expect expect_rows("2027-01-11T09:00:00Z", ["jimma 1 0 100.0% 0"]) == advice

    for (since, warnings) in [("2000-02-04", advice), ("2000-02-03", "")] {
      write_campuses([Settings { since }])
      expect expect_rows("2027-01-11T10:00:00Z", ["jimma 1 0 3.8% 1"]) == warnings
    }

    write_campuses([Settings { since: "2000-01-01" }])
    expect expect_rows("2027-01-11T10:00:00Z", ["jimma 1 0 3.7% 1"]) == ""
  })
}

// A thesis is saved each time that the clock has fallen, just as a reply is sent.
test "what a fallen clock stamped is collected, or each run gives advice that collects it" (
  falls: [(DaysBeforeNewYear, SecondOfDay); 2],
  is_error: Bool,
) with scenarios {
  stamps =
    falls.map(((days, second)) => Second(samples.at("2026-01-01") - days * datestamp.day + second))

  catalog = FakeCatalog { stamps }
  with_tool(() => {
    for stamp in stamps {
      sent = datestamp.format(stamp, :second)
      write_file(
        year_file,
        if is_error { error_xml("badArgument", sent) } else { undated_empty_xml(sent: sent) },
      )
      _ = run_command(next_year)
    }

    remove_file(year_file)
    _ = run_command("etd --now 2027-01-11T09:00:00Z")
    var outcome = fetch_round(catalog, "2027-01-11T09:00:00Z")
    expect (outcome.exit_code == 0) == stamps.all(stamp => stamp >= samples.at("2026-01-01"))
    if outcome.stderr.cut_text("lower since to ").1 is some(since) {
      write_campuses([Settings { since: since.trim() }])
      _ = run_command("etd --now 2027-01-11T10:00:00Z")
      outcome = fetch_round(catalog, "2027-01-11T10:00:00Z")
    }

    expect outcome.stdout.ends_with(" 2          0    100.0%         0\n") and outcome.stderr == ""
  })
}

test "a range that's interrupted twice is stuck, if halving can't help" with scenarios {
  names = ["jimma", "gondar", "hawassa", "mekelle"]
  with_tool(() => {
    write_campuses(names.map(name => jimma.named(name)))
    for (file, time) in [("first", "06:00"), (year, "07:00")] {
      two = year_xml(theses_xml(["oai:1", "oai:2"]), time)
      write_reply("jimma", file, cut_short(two.replace("2026-03-01", "2019-07-15")))
      write_reply("gondar", file, two + php_warning)
      write_reply("hawassa", file, cut_short(two))
      write_reply(
        "mekelle",
        file,
        year_xml(theses_xml(["oai:1", "oai:2", "oai:3"]), time) + php_warning,
      )
    }

    rows = ["jimma 2 0 0.0% 1", "gondar 2 0 0.0% 1", "hawassa 2 0 0.0% 2", "mekelle 3 0 0.0% 2"]
    warnings = "harvest: jimma: 2026-01-01 to 2027-01-06 is stuck: "
      + "the catalog sends records from outside the range; try setting follow_tokens to true\n"
      + "harvest: gondar: 2026-01-01 to 2027-01-06 is stuck: "
      + "the catalog prints something after each reply's closing tag\n"
    expect expect_rows("2027-01-08T09:00:00Z", rows).ends_with(warnings)

    for name in names {
      for file in ["first", year] { remove_file("etd/replies/{name}/{file}.xml") }
    }

    expect expect_rows("2027-01-08T09:00:00Z", rows) == warnings
    expect reasons() == ["stuck", "stuck", "interrupted", "interrupted", "capped", "capped"]
  })
}

test "a day with a Latin-1 byte is stuck once it's been interrupted twice" with scenarios {
  day = "2027-01-06"
  with_tool(() => {
    write_campuses([Settings { since: day }])
    for (hour, reason) in [(6, "interrupted"), (7, "stuck")] {
      text = list_xml(day, day, theses_xml(["oai:1"], day), sent: "2027-01-08T0{hour}:00:00Z")
      write_file("etd/replies/jimma/{day}_{day}.xml", text.bytes.replace("Teff", [0xe9]))
      warnings = expect_rows("2027-01-08T09:00:00Z", ["jimma 0 0 0.0% 1"])
      expect warnings.ends_with(
        "can't be split further, and its replies are cut short or damaged, so it's stuck\n"
      ) == (reason == "stuck")
      expect reasons() == [reason]
    }
  })
}

test "under second, a short range with another range's records is stuck" with scenarios {
  halves: List<(Text, Text)> = [
    ("00:00:00", "23:59:59"),
    ("00:00:00", "11:59:59"),
    ("12:00:00", "23:59:59"),
  ]
  names = ["jimma", "gondar"]
  by_second = Settings { since: "2027-01-06", granularity: "second" }
  with_tool(() => {
    write_campuses(names.map(name => by_second.named(name)))
    for (start, end) in halves {
      range: (Text, Text) = ("2027-01-06T{start}Z", "2027-01-06T{end}Z")
      file = "{range.0}_{range.1}".replace(":", "")
      morning = PageXml { ..page1, range, stamp: "2027-01-06T10:00:00Z" }
      afternoon = PageXml { ..morning, theses: [4, 5, 6], stamp: "2027-01-06T14:00:00Z" }
      write_reply("jimma", file, morning.text())
      write_reply("gondar", file, (if start == "12:00:00" { afternoon } else { morning }).text())
    }

    for _ in 0..2 {
      warnings = expect_rows("2027-01-08T09:00:00Z", ["jimma 3 0 0.0% 2", "gondar 6 0 0.0% 4"])
      expect warnings.lines().size == 2
        and warnings.starts_with(
          "harvest: jimma: 2027-01-06T00:00:00Z to 2027-01-06T11:59:59Z is stuck: "
            + "the catalog sends the same records for another range; try setting follow_tokens to true\n"
        )

      expect reasons() == ["stuck", "stuck", "capped", "capped", "capped", "capped"]
    }
  })
}
