// Lists of pages, and why they fail. ../ledger/paging.tests has the finer rules.
import server/scenarios { CommandResult, remove_file, run_command, write_file }
import ../main {
  Settings, error_xml, expect_rows, following, jimma, listed_requests, next_year, page1, page2,
  page2_file, reasons, with_tool, write_campuses, write_reply, year, year_file,
}
import ../samples { PageXml, undated_empty_xml, withdrawal_xml, year_xml }

const middle_page = PageXml { ..page2, theses: [4, 5, 6], offers: "t/3" }

test "a list is followed over several runs, and turning the setting off reopens it" with scenarios {
  others = [jimma.named("gondar"), following.named("hawassa")]
  with_tool(() => {
    write_campuses([following] + others + [jimma.named("dilla")])
    write_reply("jimma", year, PageXml { ..page1, list_size: 9 }.text())
    write_reply("gondar", year, page1.text())
    write_reply("hawassa", year, PageXml { ..page1, offers: none }.text())
    write_reply("dilla", "2025-12-31_2026-06-30", undated_empty_xml())
    expect expect_rows("2027-01-08T09:00:00Z", [
      "jimma 3 0 0.0% 1", "gondar 3 0 0.0% 2", "hawassa 3 0 0.0% 2", "dilla 0 0 48.7% 1",
    ]) == ""

    second = PageXml { ..middle_page, list_size: 9, sent: "2027-01-09T06:00:00Z" }
    write_reply("jimma", "{year}_page2", second.text())
    write_reply("gondar", "{year}_page2", page2.text())
    rest = ["gondar 4 0 0.0% 2", "hawassa 3 0 0.0% 2", "dilla 0 0 48.6% 1"]
    expect expect_rows("2027-01-09T09:00:00Z", ["jimma 6 0 0.0% 2"] + rest) == ""

    third = PageXml {
      theses: [7, 8],
      repeats: "t/3",
      offers: "",
      list_size: 9,
      sent: "2027-01-09T09:30:00Z",
    }

    withdrawal = withdrawal_xml("oai:9", "2026-03-01")
    write_reply(
      "jimma",
      "{year}_page3",
      third.text().replace("<ListRecords>", "<ListRecords>{withdrawal}"),
    )
    expect expect_rows("2027-01-09T10:00:00Z", ["jimma 8 1 99.7% 1"] + rest) == ""

    write_campuses(
      [Settings { follow_tokens: false }]
        + others
        + [Settings { ..jimma.named("dilla"), granularity: "second" }]
    )
    expect expect_rows("2027-01-09T11:00:00Z", [
      "jimma 8 1 0.0% 2",
      rest[0],
      rest[1],
      "dilla 0 0 48.3% 1",
    ]) == ""
  })
}

test "pages complete a crowded day, unless they fail or began before it was settled"
    with scenarios {
  day = "2027-01-06"
  first = PageXml { ..page1, range: (day, day), stamp: day }
  last = PageXml { ..page2, stamp: day }
  lists: List<(Text, PageXml, Text)> = [
    ("jimma", first, PageXml { ..last, theses: [4, 5], offers: none }.text()),
    ("gondar", first, error_xml("badResumptionToken")),
    ("hawassa", PageXml { ..first, stamp: "2019-07-15" }, last.text()),
    ("mekelle", PageXml { ..first, sent: "2027-01-07T23:59:59Z" }, last.text()),
  ]

  with_tool(() => {
    write_campuses(lists.map(list => Settings { ..following.named(list.0), since: day }))
    for (name, opening, answer) in lists {
      write_reply(name, "{day}_{day}", opening.text())
      write_reply(name, "{day}_{day}_page2", answer)
    }

    rows = ["jimma 5 0 100.0% 0", "gondar 3 0 0.0% 1", "hawassa 4 0 100.0% 0", "mekelle 4 0 0.0% 1"]
    expect expect_rows("2027-01-08T09:00:00Z", rows).contains("gondar")
    expect reasons() == ["stuck", "unanswered"]
  })
}

test "a later page that repeats its list's dates, and not its token, completes nothing"
    with scenarios {
  alone = PageXml { theses: [4], sent: "2027-01-08T06:30:00Z" }
  with_tool(() => {
    write_campuses([following, following.named("gondar"), jimma.named("hawassa")])
    for name in ["jimma", "gondar"] { write_reply(name, year, page1.text()) }
    write_reply("jimma", "{year}_page2", alone.text())
    write_reply("gondar", "{year}_page2", year_xml("", "06:30"))
    write_reply("hawassa", "{year}_page3", alone.text())
    rows = ["jimma 4 0 0.0% 2", "gondar 3 0 0.0% 2", "hawassa 1 0 0.0% 1"]
    expect expect_rows("2027-01-08T09:00:00Z", rows).count("has failed") == 2
    expect reasons() == ["capped", "capped", "capped", "capped", "unanswered"]
  })
}

fn failure_of(cause: Str) -> Text {
  "harvest: jimma: the list for 2025-12-31 to 2027-01-07 has failed: {cause}\n"
}

test "a list that fails warns once, keeps its records, and has its range halved" with scenarios {
  ignored = "the answer to its token doesn't repeat that token"
  (text, theses, cause) = each<(Text, Int, Text)>(
    (
      error_xml("badResumptionToken"),
      3,
      "the catalog answered its token with the error badResumptionToken",
    ),
    (
      error_xml("noRecordsMatch"),
      3,
      "the catalog answered its token with the error noRecordsMatch",
    ),
    (PageXml { ..page2, repeats: "u/2" }.text(), 4, ignored),
    (page2.text().replace(" resumptionToken='t/2'", ""), 4, ignored),
    (PageXml { ..page2, offers: "t/2" }.text(), 4, "it offers the same token twice"),
    (PageXml { ..page2, theses: [3, 4] }.text(), 4, "it has oai:3 twice"),
    (PageXml { ..page2, list_size: 5 }.text(), 4, "it has fewer records than its completeListSize"),
    (
      PageXml { ..page2, theses: [4, 5, 6], offers: none }.text(),
      6,
      "its last page fills a reply, and has no token to say that it's the last",
    ),
  )

  with_tool(() => {
    write_campuses([following])
    write_file(year_file, page1.text())
    write_file(page2_file, text)
    outcome = run_command(next_year)
    expect outcome.exit_code == 1 and outcome.stderr == failure_of(cause)
    expect outcome.stdout.ends_with(" {theses}          0      0.0%         2\n")
    expect run_command(next_year) == CommandResult { stdout: outcome.stdout }

    for file in [year_file, page2_file] { remove_file(file) }
    expect run_command(next_year) == CommandResult { stdout: outcome.stdout }
    expect reasons() == ["capped", "capped"]
  })
}

test "each campus's list fails for its own cause" with scenarios {
  answers: List<(Text, Text)> = [
    ("jimma", error_xml("badResumptionToken")),
    ("gondar", error_xml("noRecordsMatch")),
    ("hawassa", PageXml { ..page2, theses: [5, 6], list_size: 5 }.text()),
    ("mekelle", PageXml { ..page2, theses: [3, 4] }.text()),
    ("dilla", PageXml { ..middle_page, offers: none }.text()),
    ("arsi", PageXml { ..middle_page, offers: "t/2" }.text()),
  ]

  with_tool(() => {
    write_campuses(answers.map(((name, _)) => following.named(name)))
    for (name, text) in answers {
      write_reply(
        name,
        year,
        PageXml { ..page1, list_size: if name == "hawassa" { 6 } else { none } }.text(),
      )
      write_reply(name, "{year}_page2", text)
    }

    rows = [
      "jimma 3 0 0.0% 2", "gondar 3 0 0.0% 2", "hawassa 5 0 0.0% 2", "mekelle 4 0 0.0% 2",
      "dilla 6 0 0.0% 2", "arsi 6 0 0.0% 2",
    ]
    warnings = expect_rows("2027-01-08T09:00:00Z", rows)
    expect warnings.lines().map(line => Text(line.split(':').list()[1].trim()))
      == answers.map(answer => answer.0)
  })
}

test "an answer that names no set still fails a list that has one" with scenarios {
  with_tool(() => {
    write_campuses([Settings { ..following, set: "msc" }])
    write_file(year_file, page1.text().replace("<request", "<request set='msc'"))
    write_file(page2_file, error_xml(each("noRecordsMatch", "badResumptionToken")))
    expect run_command(next_year).stderr.starts_with("harvest: jimma: the list for")
    expect reasons() == ["capped", "capped"]
  })
}

test "an error that doesn't answer the token is skipped, and the page is still asked for"
    with scenarios {
  error = error_xml("badResumptionToken")
  (file, text) = each<(Text, Text)>(
    (page2_file, error_xml("badResumptionToken", "2027-01-08T05:59:59Z")),
    (page2_file, error.replace("etd.", "other.")),
    (page2_file, ""),
    (page2_file.replace("page2", "page3"), error),
    (page2_file.replace("12-31", "12-30"), error),
  )

  with_tool(() => {
    write_campuses([following])
    write_file(year_file, page1.text())
    write_file(file, text)
    for _ in 0..3 {
      expect run_command(next_year).stderr.starts_with("harvest: skipped {file}: ")
      expect reasons() == ["paging"]
    }
  })
}

test "a page is asked for until three replies for it are cut short or damaged" with scenarios {
  with_tool(() => {
    write_campuses([following])
    write_file(year_file, page1.text())
    for (minute, tag, warning) in [(1, "</OAI-PMH>", ""), (2, "</ListRecords>", "is damaged")] {
      text = PageXml { ..page2, sent: "2027-01-08T06:0{minute}:00Z" }.text()
      write_file(page2_file, text.replace(tag, ""))
      expect run_command(next_year).stderr.contains(warning)
      expect run_command(next_year).stderr == ""
      expect reasons() == ["paging"]
    }

    write_file(
      page2_file,
      PageXml { ..page2, sent: "2027-01-08T06:03:00Z" }.text().trim_suffix(">"),
    )
    expect run_command(next_year).stderr
      == failure_of("three replies for one page were cut short or damaged")
    expect reasons() == ["capped", "capped"]

    write_file(page2_file, PageXml { ..page2, sent: "2027-01-08T06:04:00Z" }.text())
    expect run_command(next_year).stdout.ends_with(" 100.0%         0\n")
  })
}

test "lists wait seven days for a page that's missing, cut, too early or misnamed" with scenarios {
  names = ["jimma", "gondar", "hawassa", "mekelle", "dilla"]
  with_tool(() => {
    write_campuses(names.map(name => following.named(name)))
    for name in names { write_reply(name, year, page1.text()) }
    third = PageXml { ..page2, theses: [7], repeats: "t/3", sent: "2027-01-08T06:03:00Z" }
    write_reply("jimma", "{year}_page3", third.text())
    write_reply("gondar", "{year}_page2", page2.text().trim_suffix(">"))
    write_reply("hawassa", "{year}_page2", PageXml { ..page2, sent: "2027-01-08T05:59:59Z" }.text())
    write_reply("mekelle", "{year}_page2", "")
    write_reply("dilla", "more", page2.text())
    waiting = [
      "jimma 4 0 0.0% 1", "gondar 4 0 0.0% 1", "hawassa 4 0 0.0% 1", "mekelle 3 0 0.0% 1",
      "dilla 4 0 0.0% 1",
    ]
    expect expect_rows("2027-01-08T09:00:00Z", waiting).contains("mekelle")

    write_reply("jimma", "{year}_page2", middle_page.text())
    failed = [
      "jimma 7 0 98.1% 1", "gondar 4 0 0.0% 2", "hawassa 4 0 0.0% 2", "mekelle 3 0 0.0% 2",
      "dilla 4 0 0.0% 2",
    ]
    warnings = expect_rows("2027-01-15T09:00:00Z", failed)
    expect warnings.contains("hawassa") and warnings.count("hasn't come in seven days") == 4
  })
}

test "a good page outranks an error, whichever is sent or read first" with scenarios {
  error = error_xml("badResumptionToken", each("2027-01-08T06:01:00Z", "2027-01-08T06:03:00Z"))
  texts = each([error, page2.text()], [page2.text(), error])
  with_tool(() => {
    write_campuses([following])
    write_file(year_file, page1.text())
    for text in texts {
      write_file(page2_file, text)
      _ = run_command(next_year)
    }

    outcome = run_command(next_year)
    expect outcome.stdout.ends_with(" 100.0%         0\n") and outcome.exit_code == 0
  })
}

test "a list isn't failed by the pages of a later one for the same range" with scenarios {
  with_tool(() => {
    write_campuses([following])
    write_file(
      "etd/replies/jimma/a.xml",
      PageXml { ..page1, offers: "s/2", sent: "2027-01-08" }.text(),
    )
    write_file(year_file, page1.text())
    write_file(page2_file, PageXml { ..page2, offers: "t/3" }.text())
    expect run_command(next_year).stderr == ""
    expect listed_requests().map(request => request.file) == [page2_file.replace("page2", "page3")]
  })
}
