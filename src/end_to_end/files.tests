// Files that can't be used, and replies that complete nothing.
import server/scenarios { CommandResult, read_file, run_command, write_file }
import ../main {
  command, everything, expect_rows, first_half, next_year, reasons, second_half, with_tool,
  year_file,
}
import ../samples { list_xml, theses_xml, thesis_xml, undated_empty_xml, year_xml }

test "unusable files are named, and the rest are still read" with scenarios {
  with_tool(() => {
    write_file("etd/replies/jimma/.hidden", "")
    write_file("etd/replies/jimma/a.xml", "<html>Sign in to the campus network</html>")
    write_file("etd/replies/jimma/b.xml", first_half.replace("etd.example", "other.example"))
    write_file("etd/replies/jimma/c/d.xml", first_half)
    write_file("etd/replies/jimma/e.xml", second_half)
    write_file("etd/replies/jima/f.xml", first_half)
    outcome = run_command(command)
    expect outcome.exit_code == 1
    expect outcome.stderr.lines() == [
      "harvest: skipped etd/replies/jimma/a.xml: it isn't an OAI-PMH reply",
      "harvest: skipped etd/replies/jimma/b.xml: it's from https://other.example.edu.et/oai"
        + " with no set, which isn't what campuses.json gives",
      "harvest: skipped etd/replies/jimma/c: it's a folder",
      "harvest: skipped etd/replies/jima: no campus has that name",
    ]
    expect outcome.stdout.ends_with("jimma        1          1     53.3%         1\n")
  })
}

test "a reply that says it's unfinished completes nothing, and its records are kept"
    with scenarios {
  (ending, reason, stderr) = each(
    ("</ListRecords><resumptionToken>x</resumptionToken>", "capped", ""),
    ("<resumptionToken/><resumptionToken>x</resumptionToken></ListRecords>", "capped", ""),
    (
      "</ListRecords><error>timeout</error>",
      "interrupted",
      "harvest: etd/replies/jimma/a.xml: it reports an error, so it completes nothing\n",
    ),
  )

  with_tool(() => {
    write_file("etd/replies/jimma/a.xml", everything.replace("</ListRecords>", ending))
    outcome = run_command(command)
    expect outcome.stdout.contains("jimma        1          0      0.0%")
    expect outcome.stderr == stderr
    expect scenarios.holds(read_file("etd/requests.tsv"), "\t{reason}\n")
    expect run_command(command) == CommandResult { stdout: outcome.stdout }
  })
}

test "outside a list, a completeListSize that isn't a number counts as capped" with scenarios {
  token = "<resumptionToken completeListSize='unknown'></resumptionToken>"
  with_tool(() => {
    write_file(year_file, year_xml(theses_xml(["a"]) + token))
    expect expect_rows("2027-01-08T09:00:00Z", ["jimma 1 0 0.0% 2"]) == ""
    expect reasons() == ["capped", "capped"]
  })
}

test "a reply from a catalog below the campus's address is refused" with scenarios {
  text = each(year_xml(""), undated_empty_xml()).replace("/oai<", "/oai/journals<")
  with_tool(() => {
    write_file(year_file, text)
    outcome = run_command(next_year)
    expect outcome.stdout.ends_with("jimma        0          0      0.0%         1\n")
    expect outcome.exit_code == 1 and outcome.stderr.contains("it's from {samples.url}/journals")
  })
}

test "what needs a person is reported" with scenarios {
  teff = thesis_xml("oai:1", "2026-01-05", "Teff")
  with_tool(() => {
    write_file("etd/replies/jimma/a.xml", list_xml("2026-01-05", "2026-01-05", teff.repeat(3)))
    write_file("etd/replies/jimma/b.xml", list_xml("", "", teff))
    for sent in ["2026-01-20", "2026-01-21"] {
      write_file("etd/replies/jimma/{sent}", list_xml("2026-01-09", "2026-01-09", "<a>", sent))
    }

    outcome = run_command(command)
    expect outcome.exit_code == 1
    expect outcome.stderr.lines() == [
      "harvest: etd/replies/jimma/2026-01-20: its XML is damaged at line 3, so it completes nothing",
      "harvest: etd/replies/jimma/2026-01-21: its XML is damaged at line 3, so it completes nothing",
      "harvest: etd/replies/jimma/b.xml: it doesn't say which dates it answers, so it completes none",
      "harvest: jimma: 2026-01-05 alone fills a reply, so it stays open until the campus raises its cap"
        + "; try setting follow_tokens to true",
      "harvest: jimma: 2026-01-09 can't be split further, and its replies are cut short or damaged"
        + ", so it's stuck",
    ]
  })
}
