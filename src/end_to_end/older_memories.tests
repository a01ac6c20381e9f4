// Memories that earlier versions wrote.
import server/scenarios { read_file, run_command, write_file }
import ../main {
  Settings, command, everything, expect_rows, following, jimma, next_year, page2, page2_file,
  reasons, with_tool, write_campuses, write_reply, year, year_file,
}
import ../samples { PageXml, withdrawal_xml, year_xml }

test "a memory that has no addresses stays complete, until the campus's changes" with scenarios {
  with_tool(() => {
    write_file("etd/replies/jimma/a.xml", everything)
    expect run_command(command).exit_code == 0
    saved = read_file("etd/memory.json") else panic("a run has saved it")
    older = saved.replace(",\"url\":\"{samples.url}\"", "")
    expect older != saved
    write_file("etd/memory.json", older)

    moved = Settings { url: "https://new.example.edu.et/oai" }
    for (changed, share) in [
      (Settings { url: "http://etd.example.edu.et/oai" }, " 100.0%"),
      (moved, " 0.0%"),
      (Settings { ..moved, reported_url: samples.url }, " 100.0%"),
    ] {
      write_campuses([changed])
      expect run_command(command).stdout.contains(share)
    }
  })
}

test "a memory from before drifts were kept opens, and a file that's left undoes its split"
    with scenarios {
  arrival = `{"read_at":1799398800,"cap":3,"batch":0,"url":"https://etd.example.edu.et/oai"}`
  saved = `{"campuses":{"jimma":{"catalog":{"versions":{"oai:1":{"stamp":1563148800,`
    + `"sent":1799388000}}},"ledger":{"receipts":[[{"asked":{"start":1767139200,"end":1799366400},`
    + `"sent":1799388000,"records":3,"ending":"whole"},ARRIVAL],[{"asked":{"start":1767139200,`
    + `"end":1769904000},"sent":1799384400,"records":0,"ending":"whole"},ARRIVAL]],"caps":[3]}}}}`
  records = withdrawal_xml("oai:1", "2019-07-15").repeat(3)
  with_tool(() => {
    write_file("etd/memory.json", saved.replace("ARRIVAL", arrival))
    expect run_command(next_year).stdout
      .ends_with("jimma        0          1      8.3%         2\n")

    write_file(year_file, year_xml(records))
    expect run_command(next_year).stderr
      == "harvest: jimma: 2026-02-01 to 2027-01-06 is stuck: "
        + "the catalog sends records from outside the range; try setting follow_tokens to true\n"
    expect reasons() == ["stuck"]
  })
}

test "dates that a later page completed in an older memory are open again" with scenarios {
  range = `{"start":1767139200,"end":1799366400}`
  address = `"url":"https://etd.example.edu.et/oai"`
  saved = `{"campuses":{"jimma":{"catalog":{"versions":{}},"ledger":{"receipts":[[{"asked":RANGE,`
    + `"sent":1799389800,"records":0,"ending":"whole"},{"read_at":1799398800,"cap":3,"batch":0,`
    + `URL}]],"caps":[3],"faults":[{"file":{"range":RANGE,"granularity":"day","page":2},URL,`
    + `"sent":SENT,"kind":"no_token"}]}}}}`
  (fault_sent, row) = each(("1799389800", "jimma 0 0 0.0% 1"), ("1799389801", "jimma 0 0 100.0% 0"))
  with_tool(() => {
    write_file(
      "etd/memory.json",
      saved.replace("RANGE", range).replace("URL", address).replace("SENT", fault_sent),
    )

    for _ in 0..2 { expect expect_rows("2027-01-08T09:00:00Z", [row]) == "" }

    // From now on, a whole reply counts though a later page has the same date.
    for file in [year_file, page2_file] { write_file(file, year_xml("", "07:00")) }
    for _ in 0..2 {
      _ = expect_rows("2027-01-08T09:00:00Z", ["jimma 0 0 100.0% 0"])
    }
  })
}

// It holds trailed replies, a page 1, an error from a fallen clock, and digests under `second`.
const sixth_layout: [u8] = embed "memories/0006.json"

test "a memory in the layout of saved/0006 opens, and each campus goes on from it" with scenarios {
  last_page = PageXml { ..page2, repeats: "t", sent: "2027-01-08T09:30:00Z" }
  afternoon = samples.list_xml(
    "2027-01-06T12:00:00Z",
    "2027-01-06T23:59:59Z",
    samples.theses_xml(["a"], "2027-01-06T10:00:00Z") + "<resumptionToken>t</resumptionToken>",
    sent: "2027-01-08T09:00:00Z",
  )

  with_tool(() => {
    write_campuses([
      Settings { url: "https://jimma.example.edu.et/oai" },
      following.named("gondar"),
      jimma.named("hawassa"),
      Settings { ..jimma.named("mekelle"), since: "2027-01-06", granularity: "second" },
    ])

    write_file("etd/memory.json", sixth_layout)
    write_reply("gondar", "{year}_page2", last_page.text())
    write_reply("mekelle", "afternoon", afternoon)
    rows = ["jimma 2 0 0.0% 1", "gondar 4 0 100.0% 0", "hawassa 0 0 0.0% 1", "mekelle 3 0 50.0% 1"]
    expect expect_rows("2027-01-08T10:00:00Z", rows).contains("lower since to 2000-01-01")
    expect reasons() == ["stuck", "unanswered", "stuck"]
  })
}
