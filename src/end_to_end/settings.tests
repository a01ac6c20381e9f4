// What a change to a campus's cap or address reopens.
import server/scenarios { read_file, remove_file, run_command, write_file }
import ../main { Settings, command, everything, jimma, with_tool, write_campuses }
import ../samples { list_xml, thesis_xml }

test "a range that a lower cap reopened stays open when the cap is raised" with scenarios {
  records = [1, 2, 3, 4].map(number => thesis_xml("oai:{number}", "2026-01-05", "Teff"))
  with_tool(() => {
    write_file("etd/replies/jimma/a.xml", list_xml("2025-12-31", "2026-01-31", records.join("")))
    for (cap, share) in [(5, " 100.0%"), (3, " 0.0%"), (9, " 0.0%")] {
      write_campuses([Settings { cap }])
      expect run_command(command).stdout.contains(share)
    }
  })
}

test "a day that's just as long as a low guess completes once the cap is raised" with scenarios {
  teff = thesis_xml("oai:1", "2026-01-05", "Teff").repeat(3)
  coffee = thesis_xml("oai:2", "2026-01-06", "Coffee")
  with_tool(() => {
    write_file("etd/replies/jimma/a.xml", list_xml("2026-01-05", "2026-01-06", teff + coffee))
    for (cap, day, is_stuck) in [(3, 1, true), (9, 2, true), (9, 3, false)] {
      now = "2026-02-0{day}T12:00:00Z"
      write_campuses([Settings { cap }])
      write_file("etd/replies/jimma/b.xml", list_xml("2026-01-05", "2026-01-05", teff, sent: now))
      expect run_command("etd --now {now}").stderr.contains("alone fills a reply") == is_stuck
    }

    expect scenarios.holds(read_file("etd/coverage.svg"), "Complete: 2026-01-05 to 2026-01-05")
  })
}

test "correcting a campus's url opens its dates, and keeps its records" with scenarios {
  with_tool(() => {
    write_campuses([Settings { url: "https://etd.example.edu.et/journals/oai" }])
    write_file("etd/replies/jimma/a.xml", everything.replace("/oai<", "/journals/oai<"))
    expect run_command(command).stdout.ends_with("jimma        1          0    100.0%         0\n")

    write_campuses([jimma])
    remove_file("etd/replies/jimma/a.xml")
    expect run_command(command).stdout.ends_with("jimma        1          0      0.0%         1\n")
  })
}
