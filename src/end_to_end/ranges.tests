// Which range a reply answers, if it repeats no dates or ends its last day early.
import server/scenarios { CommandResult, remove_file, run_command, write_file }
import ../fake_catalog { FakeCatalog }
import ../main {
  Settings, fetch_round, jimma, listed_requests, next_year, with_tool, write_campuses, year_file,
}
import ../samples { DayOfYear, SecondOfDay, list_xml, noons, undated_empty_xml }

test "noRecordsMatch without dates completes the range in its file's name" with scenarios {
  settings = each(
    Settings { granularity: "day" },
    Settings { granularity: "second" },
    Settings { set: "theses" },
  )

  with_tool(() => {
    write_campuses([settings])
    _ = run_command(next_year)
    write_file(listed_requests()[0].file, undated_empty_xml())
    outcome = run_command(next_year)
    expect outcome.stdout.ends_with("jimma        0          0    100.0%         0\n")
    expect outcome.exit_code == 0
  })
}

test "a harvest ends with no warning, however little noRecordsMatch repeats" (
  days: [DayOfYear; 4],
  has_set: Bool,
  repeats_verb: Bool,
  repeats_set: Bool,
) with scenarios {
  var empty_echo = ""
  if repeats_verb { empty_echo.add("verb='ListRecords' metadataPrefix='oai_dc'") }
  if has_set and repeats_set { empty_echo.add(" set='theses'") }
  catalog = FakeCatalog { stamps: noons(days), empty_echo }
  with_tool(() => {
    if has_set { write_campuses([Settings { set: "theses" }]) }
    var outcome = run_command(next_year)
    for _ in 0..20 {
      if listed_requests().is_empty() { break }
      outcome = fetch_round(catalog)
      expect outcome.stderr == ""
    }

    expect outcome.stdout.ends_with(" {catalog.stamps.size}          0    100.0%         0\n")
  })
}

test "noRecordsMatch with no set counts only for the one that it was first read under"
    with scenarios {
  with_set = Settings { set: "thessis" }
  (first, second) =
    each((with_set, Settings { set: "theses" }), (with_set, jimma), (jimma, with_set))

  with_tool(() => {
    write_file(year_file, undated_empty_xml())
    for (current, share) in [(first, " 100.0%"), (second, " 0.0%"), (first, " 100.0%")] {
      write_campuses([current])
      outcome = run_command(next_year)
      expect outcome.stdout.contains(share) and outcome.exit_code == 0
    }

    write_campuses([second])
    write_file(year_file, undated_empty_xml(sent: "2027-01-08T07:00:00Z"))
    expect run_command(next_year).stdout.contains(" 100.0%")
  })
}

test "noRecordsMatch keeps its first set, though its address was refused then" with scenarios {
  with_tool(() => {
    write_campuses([Settings { set: "thessis" }])
    write_file(year_file, undated_empty_xml().replace(samples.url, "http://localhost/oai"))
    expect run_command(next_year).stderr.contains("it's from http://localhost/oai")

    write_campuses([Settings { reported_url: "http://localhost/oai" }])
    outcome = run_command(next_year)
    expect outcome.stdout.contains(" 0.0%") and outcome.exit_code == 0
  })
}

test "a range from a name is under the usual rules for sets and clocks" with scenarios {
  (text, warning) = each(
    (undated_empty_xml("set='maps'"), "with the set maps"),
    (undated_empty_xml(sent: "2000-01-01"), "clock is far behind"),
  )

  with_tool(() => {
    write_file(year_file, text)
    outcome = run_command(next_year)
    expect outcome.stdout.contains(" 0.0%") and outcome.stderr.contains(warning)
  })
}

test "an until that's repeated as midnight leaves its day open, and warns once" with scenarios {
  text = list_xml("2025-12-31T00:00:00Z", "2026-06-30T00:00:00Z", "", sent: "2027-01-08")
  with_tool(() => {
    write_file("etd/replies/jimma/2025-12-31_2026-06-30.xml", text)
    outcome = run_command(next_year)
    expect outcome.stdout.ends_with(" 48.5%         1\n")
    expect outcome.exit_code == 1
    expect outcome.stderr
      == "harvest: etd/replies/jimma/2025-12-31_2026-06-30.xml: "
        + "its range stops before the end of its last day, so set granularity to second\n"
    expect run_command(next_year) == CommandResult { stdout: outcome.stdout }
  })
}

test "a catalog that ends a day early gets advice, which ends its harvest" (
  days: [DayOfYear; 2],
  day_ends_at: SecondOfDay,
) with scenarios {
  catalog = FakeCatalog { stamps: noons(days), day_ends_at }

  // No overlap hides the last day.
  exact = Settings { clock_error_hours: 0 }
  with_tool(() => {
    write_campuses([exact])
    _ = run_command(next_year)
    is_advised = fetch_round(catalog).stderr.contains("set granularity to second")
    expect is_advised == not listed_requests().is_empty()

    write_campuses([Settings { ..exact, granularity: "second" }])
    _ = run_command(next_year)
    outcome = fetch_round(catalog)
    expect outcome.stdout.ends_with(" {catalog.stamps.size}          0    100.0%         0\n")
    expect outcome.stderr == ""
  })
}

test "while a campus takes seconds, a name in days leaves its last day open" with scenarios {
  in_days = "etd/replies/jimma/2025-12-31_2026-06-30.xml"
  with_tool(() => {
    write_file(in_days, undated_empty_xml())
    for (granularity, share) in [("day", " 48.7%"), ("second", " 48.5%"), ("day", " 48.7%")] {
      write_campuses([Settings { granularity }])
      outcome = run_command(next_year)
      expect outcome.stdout.contains(share) and outcome.exit_code == 0
      remove_file(in_days)
    }

    write_campuses([Settings { granularity: "second" }])
    write_file("etd/replies/jimma/2025-12-31T000000Z_2026-06-30T235959Z.xml", undated_empty_xml())
    expect run_command(next_year).stdout.contains(" 48.7%")
  })
}

test "a catalog that ends a day early and repeats no dates loses nothing, once it takes seconds" (
  day_ends_at: SecondOfDay,
) with scenarios {
  catalog = FakeCatalog {
    stamps: [samples.at("2027-01-07T23:59:59Z")],
    day_ends_at,
    empty_echo: "",
  }

  exact = Settings { clock_error_hours: 0 }
  with_tool(() => {
    for current in [exact, Settings { ..exact, granularity: "second" }] {
      write_campuses([current])
      _ = run_command(next_year)
      _ = fetch_round(catalog)
    }

    expect run_command(next_year).stdout.ends_with(" 1          0    100.0%         0\n")
  })
}
