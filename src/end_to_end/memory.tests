// The memory survives crashes and second runs, and a damaged one is never replaced.
import sim
import server/scenarios { read_file, remove_file, run_command, write_file }
import ../main { command, final_catalog, first_half, heading, second_half, with_tool }
import ../samples { list_xml, withdrawal_xml }

test "damaged settings or memory stop the run, and nothing is written" with scenarios {
  file = each("etd/campuses.json", "etd/memory.json")
  damaged = each(`{}`, `{"campuses":{"jimma":{"catalog":`)
  with_tool(() => {
    write_file(file, damaged)
    outcome = run_command(command)
    expect outcome.exit_code == 2
    expect outcome.stderr.starts_with("harvest: {file}: ")
    expect read_file(file) == damaged
    expect read_file("etd/catalog.csv") is none
  })
}

test "a memory that has lost its records isn't taken for an empty catalog" with scenarios {
  ledger = `{"receipts":[],"caps":[3]}`
  with_tool(() => {
    write_file("etd/memory.json", `{"campuses":{"jimma":{"catalog":{},"ledger":` + ledger + `}}}`)
    expect run_command(command).exit_code == 2
  })
}

// The first half is only in the memory, and the second is waiting to be read.
fn leave_half_read() {
  write_file("etd/replies/jimma/a.xml", first_half)
  expect run_command(command).exit_code == 0
  write_file("etd/replies/jimma/a.xml", second_half)
}

test "a memory that has lost its earlier receipts is refused" with scenarios {
  with_tool(() => {
    leave_half_read()
    saved = read_file("etd/memory.json") else panic("a run has saved it")
    damaged = saved.replace(`"batch":0`, `"batch":1`)
    write_file("etd/memory.json", damaged)
    outcome = run_command(command)
    expect outcome.exit_code == 2
    expect outcome.stderr.starts_with("harvest: etd/memory.json: ")
    expect read_file("etd/memory.json") == damaged
  })
}

test "after a kill, a power cut or a disk fault, the next run has lost nothing" with scenarios {
  with_tool(() => {
    leave_half_read()
    scenarios.check_all_or_nothing(command, reads: [command])
  })
}

test "two runs at once act as if one ran after the other" with scenarios {
  with_tool(() => {
    leave_half_read()
    scenarios.check_concurrent(command, "etd --now 2026-03-01T12:00:00Z")
  })
}

test "a paused run never overwrites what a second one collects meanwhile" with scenarios {
  operation = each(1..=80)
  with_tool(() => {
    write_file("etd/replies/jimma/a.xml", first_half)
    (first, second) = sim.pause_at_file_operation(
      operation,
      4s,  // A minute's pause would time the operation out, as a failing disk does.
      () => run_command(command),
      _ => {
        write_file("etd/replies/jimma/b.xml", second_half)
        run_command(command)
      },
    )

    expect first.exit_code == 0
    if operation == 80 { expect second is none }  // So no operation was left out.
    if second is some(outcome) {
      expect outcome.exit_code == 0
      for name in ["a", "b"] { remove_file("etd/replies/jimma/{name}.xml") }
      expect run_command(command).exit_code == 0
      expect read_file("etd/catalog.csv") == final_catalog
    }
  })
}

test "once a run exits with 0, its replies can be deleted, whatever had failed" with scenarios {
  with_tool(() => {
    leave_half_read()
    outcome = simulate(() => run_command(command))
    remove_file("etd/replies/jimma/a.xml")
    expect run_command(command).exit_code == 0
    if read_file("etd/catalog.csv") != final_catalog {
      expect outcome.exit_code != 0
      expect read_file("etd/catalog.csv")
        == heading + "jimma,oai:1,2026-01-05,Tef,,,,,,\njimma,oai:2,2026-01-06,Coffee,,,,,,\n"
      expect scenarios.holds(read_file("etd/requests.tsv"), "from=2026-01-15&until=2026-01-31")
    }
  })
}

// This withdrawal can't be applied, and one warning is all that says so.
fn leave_backdated_withdrawal() {
  write_file("etd/replies/jimma/a.xml", first_half)
  expect run_command(command).exit_code == 0
  withdrawal = withdrawal_xml("oai:1", "2026-01-04")
  write_file(
    "etd/replies/jimma/a.xml",
    list_xml("2026-01-01", "2026-01-09", withdrawal, sent: "2026-02-01T13:00:00Z"),
  )
}

test "a warning isn't lost when a report can't be written" with scenarios {
  with_tool(() => {
    leave_backdated_withdrawal()
    remove_file("etd/catalog.csv")
    write_file("etd/catalog.csv/in-the-way", "")
    outcome = run_command(command)
    expect outcome.exit_code == 2
    expect outcome.stderr.contains("the datestamp of oai:1 went back")
  })
}

test "whatever fails, this run or the next gives a reply's warning" with scenarios {
  with_tool(() => {
    leave_backdated_withdrawal()
    first = simulate(() => run_command(command))
    second = run_command(command)
    expect (first.stderr + second.stderr).contains("the datestamp of oai:1 went back")
  })
}
