// Ranges that halving can't help. floods.tests follows such catalogs from round to round.
import server/scenarios { remove_file, run_command, write_file }
import ../datestamp
import ../fake_catalog { FakeCatalog }
import ../main {
  Settings, expect_rows, fetch_round, jimma, listed_requests, next_year, page1, reasons, with_tool,
  write_campuses, write_reply, year, year_file,
}
import ../samples { PageXml, list_xml, noons, theses_xml, thesis_xml, year_xml }
import ../span { Second }

test "a capped reply that's mostly outside its range is stuck, and each run warns" with scenarios {
  stamps = ["2019-07-15", "2019-07-16", "2026-03-01"]
  records = stamps.map(stamp => thesis_xml("oai:{stamp}", stamp, "Teff")).join("")
  with_tool(() => {
    write_file(year_file, year_xml(records))
    for now in ["2027-01-08", "2027-01-08", "2027-03-01"] {
      outcome = run_command("etd --now {now}T09:00:00Z")
      expect outcome.stdout.ends_with("jimma        3          0      0.0%         1\n")
      expect outcome.exit_code == 1
      expect outcome.stderr.contains("the catalog sends records from outside the range")
      expect reasons() == ["stuck"]
      remove_file(year_file)
    }
  })
}

type DaysFromNewYear = Int where -100 <= it < 365

test "a catalog that ignores dates isn't flooded, wherever its records lie" (
  days: [DaysFromNewYear; 3],
) with scenarios {
  stamps = days.map(day => Second(samples.at("2026-01-01") + day * datestamp.day))
  with_tool(() => {
    _ = run_command(next_year)
    for _ in 0..15 {
      before = listed_requests().size
      outcome = fetch_round(FakeCatalog { stamps, ignores_dates: true })

      // Only a gap within two days of the middle record has most of the records near its request.
      expect listed_requests().size <= before + 5
      expect outcome.stdout.contains("jimma        3          0      0.0%")
      if reasons().all(reason => reason == "stuck") { break }
    }

    expect reasons().all(reason => reason == "stuck")
  })
}

test "a harvest ends once its catalog stops ignoring dates" with scenarios {
  catalog = FakeCatalog { stamps: List.filled(3, samples.at("2019-07-15")) + noons([1, 2, 300]) }
  with_tool(() => {
    _ = run_command(next_year)
    expect fetch_round(FakeCatalog { ..catalog, ignores_dates: true }).exit_code == 1
    expect run_command("etd --now 2027-01-20T09:00:00Z").exit_code == 1

    expect fetch_round(catalog, "2027-01-20T10:00:00Z").stderr == ""
    expect reasons() == ["capped", "capped"]
    expect fetch_round(catalog, "2027-01-20T11:00:00Z").stdout.contains(" 100.0%")
  })
}

const php_warning = "\n<b>Warning</b>: Cannot modify header information"

fn cut_short(text: Str) -> Text { text.replace("</ListRecords></OAI-PMH>", "<record><hea") }

test "a range that's interrupted twice is stuck, if halving can't help" with scenarios {
  names = ["jimma", "gondar", "hawassa", "mekelle"]
  with_tool(() => {
    write_campuses(names.map(name => jimma.named(name)))
    for (file, time) in [("first", "06:00"), (year, "07:00")] {
      two = year_xml(theses_xml(["oai:1", "oai:2"]), time)
      write_reply("jimma", file, cut_short(two.replace("2026-03-01", "2019-07-15")))
      write_reply("gondar", file, two + php_warning)
      write_reply("hawassa", file, cut_short(two))
      write_reply(
        "mekelle",
        file,
        year_xml(theses_xml(["oai:1", "oai:2", "oai:3"]), time) + php_warning,
      )
    }

    rows = ["jimma 2 0 0.0% 1", "gondar 2 0 0.0% 1", "hawassa 2 0 0.0% 2", "mekelle 3 0 0.0% 2"]
    warnings = "harvest: jimma: 2026-01-01 to 2027-01-06 is stuck: "
      + "the catalog sends records from outside the range; try setting follow_tokens to true\n"
      + "harvest: gondar: 2026-01-01 to 2027-01-06 is stuck: "
      + "the catalog prints something after each reply's closing tag\n"
    expect expect_rows("2027-01-08T09:00:00Z", rows).ends_with(warnings)

    for name in names {
      for file in ["first", year] { remove_file("etd/replies/{name}/{file}.xml") }
    }

    expect expect_rows("2027-01-08T09:00:00Z", rows) == warnings
    expect reasons() == ["stuck", "stuck", "interrupted", "interrupted", "capped", "capped"]
  })
}

test "a later cut reply frees a range that's stuck for its cuts, but not for a capped reply"
    with scenarios {
  capped_strays = year_xml(theses_xml(["a", "b", "c"], "2019-07-15"))
  cut_strays =
    ["06:00", "07:00"].map(time => cut_short(year_xml(theses_xml(["a", "b"], "2019-07-15"), time)))

  trailed = ["06:00", "07:00"].map(time => year_xml(theses_xml(["a", "b"]), time) + php_warning)
  later_cut = cut_short(year_xml(theses_xml(["d"]), "08:00"))
  campuses: List<(Text, List<Text>)> = [
    ("jimma", [capped_strays, later_cut]),
    ("gondar", cut_strays + [later_cut]),
    ("hawassa", [capped_strays, year_xml(theses_xml(["d", "e", "f"]), "08:00")]),
    ("mekelle", trailed + [year_xml(theses_xml(["a", "b"]), "08:00")]),
  ]

  with_tool(() => {
    write_campuses(campuses.map(((name, _)) => jimma.named(name)))
    for (name, replies) in campuses {
      for at, text in replies { write_reply(name, "{at}", text) }
    }

    rows = ["jimma 4 0 0.0% 1", "gondar 3 0 0.0% 2", "hawassa 6 0 0.0% 2", "mekelle 2 0 100.0% 0"]
    expect expect_rows("2027-01-08T09:00:00Z", rows).count("is stuck") == 1
    expect reasons() == ["stuck", "interrupted", "interrupted", "capped", "capped"]
  })
}

test "a day with a Latin-1 byte is stuck once it's been interrupted twice" with scenarios {
  day = "2027-01-06"
  with_tool(() => {
    write_campuses([Settings { since: day }])
    for (hour, reason) in [(6, "interrupted"), (7, "stuck")] {
      text = list_xml(day, day, theses_xml(["oai:1"], day), sent: "2027-01-08T0{hour}:00:00Z")
      write_file("etd/replies/jimma/{day}_{day}.xml", text.bytes.replace("Teff", [0xe9]))
      warnings = expect_rows("2027-01-08T09:00:00Z", ["jimma 0 0 0.0% 1"])
      expect warnings.ends_with(
        "can't be split further, and its replies are cut short or damaged, so it's stuck\n"
      ) == (reason == "stuck")
      expect reasons() == [reason]
    }
  })
}

test "under second, a short range with another range's records is stuck" with scenarios {
  halves: List<(Text, Text)> = [
    ("00:00:00", "23:59:59"),
    ("00:00:00", "11:59:59"),
    ("12:00:00", "23:59:59"),
  ]
  names = ["jimma", "gondar"]
  by_second = Settings { since: "2027-01-06", granularity: "second" }
  with_tool(() => {
    write_campuses(names.map(name => by_second.named(name)))
    for (start, end) in halves {
      range: (Text, Text) = ("2027-01-06T{start}Z", "2027-01-06T{end}Z")
      file = "{range.0}_{range.1}".replace(":", "")
      morning = PageXml { ..page1, range, stamp: "2027-01-06T10:00:00Z" }
      afternoon = PageXml { ..morning, theses: [4, 5, 6], stamp: "2027-01-06T14:00:00Z" }
      write_reply("jimma", file, morning.text())
      write_reply("gondar", file, (if start == "12:00:00" { afternoon } else { morning }).text())
    }

    for _ in 0..2 {
      warnings = expect_rows("2027-01-08T09:00:00Z", ["jimma 3 0 0.0% 2", "gondar 6 0 0.0% 4"])
      expect warnings.lines().size == 2
        and warnings.starts_with(
          "harvest: jimma: 2027-01-06T00:00:00Z to 2027-01-06T11:59:59Z is stuck: "
            + "the catalog sends the same records for another range; try setting follow_tokens to true\n"
        )

      expect reasons() == ["stuck", "stuck", "capped", "capped", "capped", "capped"]
    }
  })
}

fn part_of_day_xml(start: Str, end: Str, records: Str, sent: Str) -> Text {
  list_xml("2027-01-06T{start}Z", "2027-01-06T{end}Z", records, "2027-01-08T{sent}:00Z")
}

test "the records of a whole reply leave another range stuck, unless its reply is cut after them"
    with scenarios {
  names = ["jimma", "gondar"]
  by_second = Settings { since: "2027-01-06", granularity: "second" }
  token = "<resumptionToken>t</resumptionToken>"
  one = theses_xml(["a"], "2027-01-06T10:00:00Z")
  three = theses_xml(["a", "b", "c"], "2027-01-06T10:00:00Z")
  with_tool(() => {
    write_campuses(names.map(name => by_second.named(name)))
    for name in names {
      write_reply(name, "day", part_of_day_xml("00:00:00", "23:59:59", three + token, "06:00"))
      write_reply(name, "morning", part_of_day_xml("00:00:00", "11:59:59", one, "06:00"))
    }

    for at, sent in ["07:00", "08:00"] {
      write_reply("jimma", "{at}", cut_short(part_of_day_xml("12:00:00", "23:59:59", one, sent)))
    }

    write_reply("gondar", "0", part_of_day_xml("12:00:00", "23:59:59", one + token, "07:00"))
    warnings = expect_rows("2027-01-08T09:00:00Z", ["jimma 3 0 50.0% 2", "gondar 3 0 50.0% 1"])
    expect warnings.starts_with("harvest: gondar: ") and warnings.contains("the same records")
    expect reasons() == ["interrupted", "interrupted", "stuck"]
  })
}
