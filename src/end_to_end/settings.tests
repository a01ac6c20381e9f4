// What a change to a campus's cap or address reopens.
import server/scenarios { read_file, remove_file, run_command, write_file }
import ../main {
  Settings, command, everything, expect_rows, jimma, with_tool, write_campuses, write_reply, year,
}
import ../samples { list_xml, theses_xml, thesis_xml, year_xml }

test "a range that a lower cap reopened stays open when the cap is raised" with scenarios {
  records = [1, 2, 3, 4].map(number => thesis_xml("oai:{number}", "2026-01-05", "Teff"))
  with_tool(() => {
    write_file("etd/replies/jimma/a.xml", list_xml("2025-12-31", "2026-01-31", records.join("")))
    for (cap, share) in [(5, " 100.0%"), (3, " 0.0%"), (9, " 0.0%")] {
      write_campuses([Settings { cap }])
      expect run_command(command).stdout.contains(share)
    }
  })
}

test "a day that's just as long as a low guess completes once the cap is raised" with scenarios {
  teff = thesis_xml("oai:1", "2026-01-05", "Teff").repeat(3)
  coffee = thesis_xml("oai:2", "2026-01-06", "Coffee")
  with_tool(() => {
    write_file("etd/replies/jimma/a.xml", list_xml("2026-01-05", "2026-01-06", teff + coffee))
    for (cap, day, is_stuck) in [(3, 1, true), (9, 2, true), (9, 3, false)] {
      now = "2026-02-0{day}T12:00:00Z"
      write_campuses([Settings { cap }])
      write_file("etd/replies/jimma/b.xml", list_xml("2026-01-05", "2026-01-05", teff, sent: now))
      expect run_command("etd --now {now}").stderr.contains("alone fills a reply") == is_stuck
    }

    expect scenarios.holds(read_file("etd/coverage.svg"), "Complete: 2026-01-05 to 2026-01-05")
  })
}

test "correcting a campus's url opens its dates, and keeps its records" with scenarios {
  with_tool(() => {
    write_campuses([Settings { url: "https://etd.example.edu.et/journals/oai" }])
    write_file("etd/replies/jimma/a.xml", everything.replace("/oai<", "/journals/oai<"))
    expect run_command(command).stdout.ends_with("jimma        1          0    100.0%         0\n")

    write_campuses([jimma])
    remove_file("etd/replies/jimma/a.xml")
    expect run_command(command).stdout.ends_with("jimma        1          0      0.0%         1\n")
  })
}

test "a lower cap reopens dates for good, and a new url only until the old one is given"
    with scenarios {
  now = "2027-01-08T09:00:00Z"
  (gondar, hawassa) = (jimma.named("gondar"), jimma.named("hawassa"))
  mekelle = Settings { ..jimma.named("mekelle"), since: "2027-01-07" }
  raised = Settings { ..gondar, cap: 9 }
  moved = Settings { ..hawassa, url: "https://etd.hawassa.example.edu.et/oai" }
  with_tool(() => {
    write_reply("jimma", year, year_xml(theses_xml(["a", "b", "c", "d"])))
    write_reply("gondar", year, year_xml(theses_xml(["a", "b", "c"])))
    write_reply("hawassa", year, year_xml(theses_xml(["a"])))
    write_campuses([Settings { cap: 5 }, gondar, hawassa, mekelle])
    expect expect_rows(now, [
      "jimma 4 0 100.0% 0",
      "gondar 3 0 0.0% 2",
      "hawassa 1 0 100.0% 0",
      "mekelle 0 0 not due 0",
    ]) == ""

    write_campuses([jimma, raised, moved, mekelle])
    expect expect_rows(now, [
      "jimma 4 0 0.0% 2",
      "gondar 3 0 0.0% 2",
      "hawassa 1 0 0.0% 1",
      "mekelle 0 0 not due 0",
    ]).starts_with("harvest: skipped etd/replies/hawassa/")

    reported = Settings { ..moved, reported_url: hawassa.url }
    write_campuses([Settings { cap: 9 }, raised, reported, mekelle])
    expect expect_rows(now, [
      "jimma 4 0 0.0% 2",
      "gondar 3 0 0.0% 2",
      "hawassa 1 0 100.0% 0",
      "mekelle 0 0 not due 0",
    ]) == ""
  })
}
