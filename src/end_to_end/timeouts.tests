// Files with no heading, which may halve the range in their names.
import server/scenarios { CommandResult, remove_file, run_command, write_file }
import ../datestamp { Granularity }
import ../fake_catalog { FakeCatalog }
import ../main {
  Few, Settings, command, everything, fetch_round, listed_requests, next_year, reasons, with_tool,
  write_campuses, year_file,
}
import ../samples { DayOfYear, noons, undated_empty_xml }

const headless_replies: List<Text> = [
  "",
  "<html><body>504 Gateway Time-out</body></html>",
  "<OAI-PMH><responseDate>2027-01",
]

test "a request that timed out is halved just once, and stays so without its file" with scenarios {
  contents = each(headless_replies)
  with_tool(() => {
    write_file(year_file, contents)
    first = run_command(next_year)
    expect first.exit_code == 1
    expect first.stderr.starts_with("harvest: skipped {year_file}: ")
    expect first.stdout.ends_with("jimma        0          0      0.0%         2\n")
    expect run_command(next_year) == first

    remove_file(year_file)
    expect run_command(next_year) == CommandResult { stdout: first.stdout }
    expect reasons() == ["interrupted", "interrupted"]
  })
}

type DaysInTime = Int where 90 <= it <= 400

test "a catalog that can answer 90 days in time is harvested, however it fails on more" (
  days: [DayOfYear; 4],
  max_days: DaysInTime,
  failure: Few,
  granularity: Granularity,
  deletes_files: Bool,
) with scenarios {
  catalog = FakeCatalog { stamps: noons(days), max_days, error_page: headless_replies[failure - 1] }
  with_tool(() => {
    write_campuses([Settings { granularity: granularity.name }])
    var outcome = run_command(next_year)
    for _ in 0..20 {
      if listed_requests().is_empty() { break }
      outcome = fetch_round(catalog, deletes_files: deletes_files)
    }

    expect outcome.stdout.ends_with(" {catalog.stamps.size}          0    100.0%         0\n")
  })
}

test "only a file with no heading, that's named for over 90 days, is halved at once"
    with scenarios {
  refusal = samples.envelope_xml("", "<error code='badArgument'/>")
  (name, contents, expected) = each<(Text, Text, List<Text>)>(
    ("2026-10-09_2027-01-07.xml", "", ["interrupted", "interrupted"]),
    ("2026-10-09T235959Z_2027-01-07T235959Z.xml", "", ["interrupted", "interrupted"]),
    ("2026-10-10_2027-01-07.xml", "", ["unanswered"]),
    ("reply.xml", "", ["unanswered"]),
    ("2026-10-09_2027-01-07_page2.xml", "", ["unanswered"]),
    ("2026-10-09_2027-01-07_page2.xml", undated_empty_xml(), ["unanswered"]),
    ("2026-10-09_2027-01-07.xml", refusal, ["unanswered"]),
    ("2026-10-09_2027-01-07.xml", everything.replace("'oai_dc'", "'marc'"), ["unanswered"]),
    ("2026-10-09_2027-01-07.xml", everything.replace("etd.", "other."), ["unanswered"]),
  )

  with_tool(() => {
    write_campuses([Settings { since: "2026-10-11" }])
    write_file("etd/replies/jimma/{name}", contents)
    expect run_command(next_year).exit_code == 1
    expect reasons() == expected
  })
}

test "a timeout reopens nothing, though its name reaches far past the clock" with scenarios {
  file = "etd/replies/jimma/2025-12-31_2099-01-01.xml"
  with_tool(() => {
    write_file("etd/replies/jimma/a.xml", everything)
    before = run_command(command)
    write_file(file, "")
    expect run_command(command) == CommandResult {
      exit_code: 1,
      stdout: before.stdout,
      stderr: "harvest: skipped {file}: it isn't an OAI-PMH reply\n",
    }
  })
}

test "a timeout says nothing about another address or set" with scenarios {
  changed = each(Settings { url: "https://new.example.edu.et/oai" }, Settings { set: "msc" })
  with_tool(() => {
    write_file(year_file, "")
    _ = run_command(next_year)
    remove_file(year_file)
    write_campuses([changed])
    _ = run_command(next_year)
    expect reasons() == ["unanswered"]

    write_file(year_file, "")
    _ = run_command(next_year)
    expect reasons() == ["interrupted", "interrupted"]
  })
}
