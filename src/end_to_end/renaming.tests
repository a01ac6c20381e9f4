// The setting `renamed`, for a catalog that has moved.
import json
import server/scenarios { read_file, remove_file, run_command, write_file }
import ../main {
  Move, Settings, command, expect_rows, following, heading, jimma, listed_requests, next_year,
  page1, page2, with_tool, write_campuses, write_reply, year,
}
import ../samples { PageXml, theses_xml, thesis_xml, withdrawal_xml, year_xml }
import ./records { Delivery, plain_catalog }

test "a bad renamed stops the run, is named, and nothing is written" with scenarios {
  value = each(
    `{"from":"oai:etd","to":"oai:etd.example.edu.et:"}`,
    `{"from":"oai:etd.example.edu.et:","to":"oai:etd"}`,
    `{"from":"oai:etd","to":"oai:etd"}`,
    `{"from":"oai:192.0.2.7:","to":""}`,
    `{"from":"","to":"oai:etd"}`,
    `{"from":"a"}`,
    `{"to":"b"}`,
    `{"from":"a","to":null}`,
    `{"from":"a","to":"b","too":"c"}`,
    `{"from":"a","to":"b","to":"c"}`,
    `[{"from":"a","to":"b"}]`,
    `"a"`,
  )

  with_tool(() => {
    write_file("etd/campuses.json", json.encode([jimma]).replace("}", ",\"renamed\":{value}}"))
    outcome = run_command(next_year)
    expect outcome.exit_code == 2 and outcome.stdout == ""
    expect outcome.stderr.starts_with("harvest: etd/campuses.json: ")
    expect outcome.stderr.contains("renamed")
    expect read_file("etd/memory.json") is none and read_file("etd/catalog.csv") is none
  })
}

const old_prefix = "oai:192.0.2.7:"
const new_prefix = "oai:etd.example.edu.et:"

fn renamed_to(to: Str) -> Move? { Move { from: old_prefix, to } }

// The identifiers in a campus's rows of catalog.csv.
fn listed_identifiers(name: Str) -> List<Text> {
  text = read_file("etd/catalog.csv") else panic("a run has written it")
  text.lines()
    .filter_map(line => (try line.strip_prefix("{name},")).cut(',').0)
    .map(identifier => Text(identifier))
}

// Runs the tool for a campus that has moved, with this setting, and checks its line of the summary.
fn expect_moved_row(renamed: Move?, row: Str) {
  write_campuses([Settings { cap: 10, reported_url: "http://192.0.2.7/oai", renamed }])
  expect expect_rows("2027-01-08T09:00:00Z", [row]) == ""
}

fn write_old_reply(text: Str) {
  write_reply("jimma", "before", text.replace(samples.url, "http://192.0.2.7/oai"))
}

test "renamed gives each thesis one row, with its files gone, and a typo leaves no trace"
    with scenarios {
  with_tool(() => {
    write_old_reply(year_xml(theses_xml(["{old_prefix}1", "{old_prefix}2"]), "06:00"))
    moved = theses_xml(["{new_prefix}1", "{new_prefix}2", "{new_prefix}3"])
    write_reply("jimma", "after", year_xml(moved, "07:00"))
    expect_moved_row(none, "jimma 5 0 100.0% 0")

    for file in ["before", "after"] { remove_file("etd/replies/jimma/{file}.xml") }
    expect_moved_row(renamed_to(new_prefix), "jimma 3 0 100.0% 0")
    expect scenarios.holds(read_file("etd/coverage.svg"), ">3 theses, 100.0% complete")

    late = theses_xml(["{old_prefix}4"]) + withdrawal_xml("{old_prefix}5", "2026-03-01")
    write_old_reply(year_xml(late, "06:30"))
    write_reply("jimma", "after", year_xml(withdrawal_xml("{new_prefix}5", "2026-03-01"), "07:30"))
    expect_moved_row(renamed_to(new_prefix), "jimma 4 1 100.0% 0")
    expect listed_identifiers("jimma") == [1, 2, 3, 4].map(number => "{new_prefix}{number}")
    corrected = read_file("etd/catalog.csv")

    expect_moved_row(renamed_to("oai:edt.example.edu.et:"), "jimma 6 2 100.0% 0")
    expect_moved_row(none, "jimma 6 2 100.0% 0")
    expect listed_identifiers("jimma")
      == [1, 2, 4].map(number => "{old_prefix}{number}")
        + [1, 2, 3].map(number => "{new_prefix}{number}")

    expect_moved_row(renamed_to(new_prefix), "jimma 4 1 100.0% 0")
    expect read_file("etd/catalog.csv") == corrected
  })
}

test "renamed goes by the exact start of an identifier, and only for its own campus"
    with scenarios {
  both: List<Text> = ["{old_prefix}1", "{new_prefix}1"]
  others: List<Text> = ["OAI:192.0.2.7:1", "x:{old_prefix}1", "x:{new_prefix}1"]
  with_tool(() => {
    write_campuses([
      Settings { cap: 10, renamed: renamed_to(new_prefix) },
      Settings { ..jimma.named("gondar"), cap: 10 },
    ])
    write_reply("jimma", "a", year_xml(theses_xml(both + others), "06:00", "2026-06-30"))
    write_reply("gondar", "a", year_xml(theses_xml(both), "06:00"))
    expect expect_rows("2027-01-08T09:00:00Z", ["jimma 4 0 48.7% 1", "gondar 2 0 100.0% 0"]) == ""
    expect listed_identifiers("jimma") == [others[0], both[1], others[1], others[2]]
    expect listed_identifiers("gondar") == both
  })
}

test "renamed changes no warning, list of pages or request, and nothing in the memory"
    with scenarios {
  // The list has thesis 1 under both identifiers, and its datestamp goes back between them.
  first = page1.text().replace(">oai:", ">{old_prefix}")
  second =
    PageXml { ..page2, theses: [1], stamp: "2026-02-01" }.text().replace(">oai:", ">{new_prefix}")
  backdated = year_xml(thesis_xml("{old_prefix}2", "2026-02-01", "Teff"), "07:00", "2026-02-28")
  with_tool(() => {
    write_reply("jimma", year, first)
    write_reply("jimma", "{year}_page2", second)
    write_reply("jimma", "backdated", backdated)
    var memories = List<Text?>()
    for (renamed, theses) in [(renamed_to(new_prefix), 3), (none, 4)] {
      write_campuses([Settings { ..following, renamed }])
      expect expect_rows("2027-01-09T09:00:00Z", ["jimma {theses} 0 99.7% 1"])
        == "harvest: etd/replies/jimma/backdated.xml: the datestamp of {old_prefix}2 went back,"
          + " so the campus should save it again\n"
      expect listed_requests().map(request => request.file)
        == ["etd/replies/jimma/2027-01-06_2027-01-08.xml"]
      memories.push(read_file("etd/memory.json"))
      remove_file("etd/memory.json")
    }

    expect memories[0] == memories[1]
  })
}

// The first prefix is the catalog's own now, and the last is a typo for it.
table Prefix | text: Str {
  current    | "oai:"
  former     | "ip:"
  mistyped   | "oia:"
}

data MovedDelivery { delivery: Delivery, prefix: Prefix }

// The replies that come to share a prefix are ranked as if they'd always had it.
fn plain_renamed_catalog(seen: [MovedDelivery], to: Prefix) -> Text {
  var text: Text = heading
  for prefix in Prefix.all.sorted_by(prefix => prefix.text) {
    sharing =
      seen.filter(moved => prefix == if moved.prefix is :former { to } else { moved.prefix })
    rows = plain_catalog(sharing.map(moved => moved.delivery))
    text.add(rows.trim_prefix(heading).replace(",oai:", ",{prefix.text}"))
  }

  text
}

// A target of :former leaves the setting out.
test "each run gives the plain model's catalog, whatever renamed was in the runs before" (
  deliveries: [MovedDelivery; 5],
  targets: [Prefix; 3],
) with scenarios {
  with_tool(() => {
    var seen = List<MovedDelivery>()
    for index, to in targets {
      renamed = if to is :former { none } else { Move { from: "ip:", to: to.text } }
      write_campuses([Settings { renamed }])
      arrived = deliveries.filter(moved => moved.delivery.runs.any(run => run == index + 1))
      for at, moved in arrived {
        text = moved.delivery.xml().replace(">oai:", ">{moved.prefix.text}")
        write_file("etd/replies/jimma/{at}.xml", text)
      }

      _ = run_command(command)
      for at in 0..arrived.size { remove_file("etd/replies/jimma/{at}.xml") }
      seen += arrived
      expect read_file("etd/catalog.csv") == plain_renamed_catalog(seen, to)
    }
  })
}
