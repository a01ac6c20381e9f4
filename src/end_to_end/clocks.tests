// A campus's clock that falls back.
import server/scenarios { read_file, remove_file, run_command, write_file }
import ../datestamp
import ../fake_catalog { FakeCatalog }
import ../main {
  Few, Settings, command, error_xml, expect_rows, fetch_round, following, jimma, next_year, page2,
  reasons, with_tool, write_campuses, write_reply, year, year_file,
}
import ../samples { PageXml, SecondOfDay, list_xml, theses_xml, undated_empty_xml, year_xml }
import ../span { Second }

test "a right clock isn't reported, though the clock error is under a day" with scenarios {
  with_tool(() => {
    write_campuses([Settings { clock_error_hours: 6 }])
    expect run_command(command).exit_code == 0
    expect scenarios.holds(read_file("etd/requests.tsv"), "from=2025-12-31&until=2026-02-01")

    write_file("etd/replies/jimma/a.xml", list_xml("2025-12-31", "2026-02-01", ""))
    expect run_command(command).stderr == ""
  })
}

const next_days = "2027-01-06_2027-01-08"
const next_attributes = samples.range_attributes("2027-01-06", "2027-01-08")
const bad_argument = "<error code='badArgument'/>"

fn complete_campuses(names: [Str], settings: Settings = jimma) {
  write_campuses(names.map(name => settings.named(name)))
  for name in names {
    write_reply(name, year, year_xml(theses_xml(["oai:1"]), "06:00"))
  }

  outcome = run_command(next_year)
  expect outcome.exit_code == 0 and outcome.stdout.count(" 100.0%") == names.size
}

test "a later page or an error shows a fallen clock, by its dates or its name" with scenarios {
  sent = "2026-06-01T12:00:00Z"
  with_tool(() => {
    complete_campuses(["jimma", "gondar", "hawassa", "mekelle"], following)
    write_reply("jimma", "{next_days}_page2", PageXml { ..page2, sent }.text())
    write_reply("gondar", next_days, samples.envelope_xml(next_attributes, bad_argument, sent))
    write_reply("hawassa", next_days, error_xml("badArgument", sent))
    write_reply("mekelle", next_days, error_xml("badArgument", "2027-01-09T06:00:00Z"))
    rows = ["jimma 2 0 40.0% 1", "gondar 1 0 40.0% 1", "hawassa 1 0 40.0% 1", "mekelle 1 0 99.7% 1"]
    for warnings in [3, 0] {
      expect expect_rows("2027-01-09T09:00:00Z", rows).count("clock is far behind") == warnings
      expect reasons().all(reason => reason == "unanswered")
    }
  })
}

// What a reply may say of its request, and what may follow that.
table Echo     | attributes: Str {
  nothing      | ""
  dates        | "from='2027-01-06' until='2027-01-08'"
  one_date     | "from='2027-01-06'"
  token        | "resumptionToken='t'"
  other_set    | "from='2027-01-06' until='2027-01-08' set='maps'"
  other_format | "metadataPrefix='marc'"
}

table Body   | xml: Str {
  refusal    | "<error code='badArgument'/>"
  no_match   | "<error code='noRecordsMatch'/>"
  empty_list | "<ListRecords/>"
  token      | "<ListRecords><resumptionToken>u</resumptionToken></ListRecords>"
  damaged    | "<ListRecords><record>"
}

type HoursBehind = Int where 1 <= it <= 400 * 24

// Gondar gets an ordinary reply with the same date and range, which is cut short.
test "every kind of reply reports a fallen clock once, and reopens the same dates" (
  echo: Echo,
  body: Body,
  page: Few,
  hours: HoursBehind,
) with scenarios {
  sent = datestamp.format(samples.at("2027-01-08") - hours * datestamp.hour, :second)
  suffix: Text = if page == 1 { "" } else { "_page{page}" }
  with_tool(() => {
    complete_campuses(["jimma", "gondar"])
    write_reply("jimma", next_days + suffix, samples.envelope_xml(echo.attributes, body.xml, sent))
    write_reply("gondar", next_days, samples.envelope_xml(next_attributes, "<ListRecords>", sent))
    for warnings in [2, 0] {
      outcome = run_command("etd --now 2027-01-09T09:00:00Z")
      expect outcome.stderr.count("clock is far behind") == warnings
      expect outcome.stdout.lines() is [_, jimma_row, gondar_row]
        and jimma_row.words().get(3) == gondar_row.words().get(3)
    }

    // The next run's reply completes them again.
    mended = list_xml("2025-12-31", "2027-01-09", "", sent: "2027-01-10T09:00:00Z")
    for name in ["jimma", "gondar"] { write_reply(name, "mended", mended) }
    expect run_command("etd --now 2027-01-10T09:00:00Z").stdout.count(" 100.0%") == 2
  })
}

test "a reply's own dates come before its name, and another catalog's clock isn't the campus's"
    with scenarios {
  january = samples.range_attributes("2026-01-01", "2026-01-31")
  old_error = samples.envelope_xml(january, bad_argument, "2026-06-01")
  (file, text, is_sign) = each<(Text, Text, Bool)>(
    (next_days, old_error, false),
    ("{next_days}_page2", old_error, true),
    ("any", samples.envelope_xml(next_attributes, bad_argument, "2026-06-01"), true),
    ("any", samples.envelope_xml(next_attributes + " resumptionToken='t'", "", "2026-06-01"), true),
    ("any", error_xml("badArgument", "2026-06-01"), false),
    (next_days, error_xml("badArgument", "2027-01-08T00:00:00Z"), false),
    (next_days, error_xml("badArgument", "2026-06-01").replace("etd.", "other."), false),
  )

  with_tool(() => {
    complete_campuses(["jimma"])
    write_reply("jimma", file, text)
    outcome = run_command("etd --now 2027-01-09T09:00:00Z")
    expect outcome.stderr.contains("clock is far behind") == is_sign
    expect outcome.stdout.contains(" 99.7%") != is_sign
  })
}

test "a fallen clock is a file's first warning, unless the file answers a range" with scenarios {
  behind = "the campus's clock is far behind, so the dates that it may have stamped are open again"
  damaged = "it has stray text outside its records, so it completes nothing"
  went_back = "the datestamp of oai:1 went back, so the campus should save it again"
  (attributes, expected) = each<(Text, List<Str>)>(
    (next_attributes, [damaged, behind, went_back]),
    ("resumptionToken='t'", [behind, damaged, went_back]),
    ("", [behind, "it doesn't say which dates it answers, so it completes none"]),
  )

  list = "<ListRecords>{theses_xml(["oai:1"], "2027-01-06")}stray</ListRecords>"
  with_tool(() => {
    complete_campuses(["jimma"])
    write_reply("jimma", next_days, samples.envelope_xml(attributes, list, "2026-06-01"))
    expect run_command("etd --now 2027-01-09T09:00:00Z").stderr
      == expected.map(warning => "harvest: etd/replies/jimma/{next_days}.xml: {warning}\n").join("")
  })
}

test "errors that show a fallen clock never halve their range" with scenarios {
  with_tool(() => {
    for minute in 1..=3 {
      write_file(year_file, error_xml("badArgument", "2026-06-01T06:0{minute}:00Z"))
      expect run_command(next_year).stderr.contains("clock is far behind")
      expect reasons() == ["unanswered"]
    }
  })
}

test "a clock that fell to before since warns on every run, until since is lowered" with scenarios {
  advice = "harvest: jimma: its clock fell to 2000-02-03, and what it stamped then isn't asked for,"
    + " so lower since to 2000-01-01\n"
  with_tool(() => {
    write_file(year_file, list_xml("2025-12-31", "2027-01-07", "", sent: "2000-02-03T05:00:00Z"))
    expect expect_rows("2027-01-08T09:00:00Z", ["jimma 0 0 0.0% 1"]).ends_with(advice)

    mended = list_xml("2025-12-31", "2027-01-10", theses_xml(["oai:1"]), "2027-01-11T06:00:00Z")
    write_file(year_file, mended)
    expect expect_rows("2027-01-11T09:00:00Z", ["jimma 1 0 100.0% 0"]) == advice

    for (since, warnings) in [("2000-02-04", advice), ("2000-02-03", "")] {
      write_campuses([Settings { since }])
      expect expect_rows("2027-01-11T10:00:00Z", ["jimma 1 0 3.8% 1"]) == warnings
    }

    write_campuses([Settings { since: "2000-01-01" }])
    expect expect_rows("2027-01-11T10:00:00Z", ["jimma 1 0 3.7% 1"]) == ""
  })
}

type DaysBeforeNewYear = Int where -300 <= it <= 10_000

// A thesis is saved each time that the clock has fallen, just as a reply is sent.
test "what a fallen clock stamped is collected, or each run gives advice that collects it" (
  falls: [(DaysBeforeNewYear, SecondOfDay); 2],
  is_error: Bool,
) with scenarios {
  stamps =
    falls.map(((days, second)) => Second(samples.at("2026-01-01") - days * datestamp.day + second))

  catalog = FakeCatalog { stamps }
  with_tool(() => {
    for stamp in stamps {
      sent = datestamp.format(stamp, :second)
      write_file(
        year_file,
        if is_error { error_xml("badArgument", sent) } else { undated_empty_xml(sent: sent) },
      )
      _ = run_command(next_year)
    }

    remove_file(year_file)
    _ = run_command("etd --now 2027-01-11T09:00:00Z")
    var outcome = fetch_round(catalog, "2027-01-11T09:00:00Z")
    expect (outcome.exit_code == 0) == stamps.all(stamp => stamp >= samples.at("2026-01-01"))
    if outcome.stderr.cut_text("lower since to ").1 is some(since) {
      write_campuses([Settings { since: since.trim() }])
      _ = run_command("etd --now 2027-01-11T10:00:00Z")
      outcome = fetch_round(catalog, "2027-01-11T10:00:00Z")
    }

    expect outcome.stdout.ends_with(" 2          0    100.0%         0\n") and outcome.stderr == ""
  })
}
