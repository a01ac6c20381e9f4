// Edits and withdrawals, and the catalog that they give in any order.
import server/scenarios { read_file, remove_file, run_command, write_file }
import ../main {
  Few, Settings, command, everything, expect_rows, final_catalog, first_half, heading, jimma,
  second_half, with_tool, write_campuses, write_reply, year,
}
import ../samples { list_xml, theses_xml, thesis_xml, withdrawal_xml, year_xml }

test "edits and withdrawals hold in either order, after their files are gone" with scenarios {
  replies = each([first_half, second_half, first_half], [second_half, first_half, first_half])
  with_tool(() => {
    for text in replies {
      write_file("etd/replies/jimma/a.xml", text)
      expect run_command(command).exit_code == 0
    }

    remove_file("etd/replies/jimma/a.xml")
    expect run_command(command).stdout.ends_with("jimma        1          1    100.0%         0\n")
    expect read_file("etd/catalog.csv") == final_catalog
    expect read_file("etd/requests.tsv") == ""
    expect scenarios.holds(read_file("etd/coverage.svg"), "1 thesis, 100.0% complete")
  })
}

test "a campus's withdrawals are its own, and still hold after it has been away" with scenarios {
  with_tool(() => {
    write_file("etd/replies/jimma/a.xml", second_half)
    expect run_command(command).exit_code == 0

    write_campuses([Settings { name: "gondar" }])
    write_file("etd/replies/gondar/a.xml", first_half)
    expect run_command(command).stdout.ends_with("gondar       2          0     50.0%         1\n")

    write_campuses([jimma])
    write_file("etd/replies/jimma/a.xml", first_half)
    expect run_command(command).exit_code == 0
    expect read_file("etd/catalog.csv") == final_catalog
  })
}

test "a withdrawal wins a tie, but not over a later datestamp" with scenarios {
  first = theses_xml(["a", "b", "c"]) + withdrawal_xml("d", "2026-03-01")
  second = withdrawal_xml("a", "2026-03-01")
    + withdrawal_xml("b", "2026-02-01")
    + theses_xml(["d"], "2026-03-02")
  with_tool(() => {
    write_campuses([Settings { cap: 10 }])
    write_reply("jimma", year, year_xml(first))
    write_reply("jimma", "later", year_xml(second, "08:00"))
    expect expect_rows("2027-01-08T09:00:00Z", ["jimma 3 1 100.0% 0"])
      == "harvest: etd/replies/jimma/later.xml: the datestamp of b went back,"
        + " so the campus should save it again\n"
  })
}

test "a record that broke off with an error doesn't replace a good copy" with scenarios {
  damaged = everything.replace("<dc:title>Teff</dc:title>", "<error>timeout</error>")
  with_tool(() => {
    write_file("etd/replies/jimma/a.xml", everything)
    write_file("etd/replies/jimma/b.xml", damaged.replace("T12:", "T13:"))
    expect run_command(command).stdout.contains("100.0%")
    expect read_file("etd/catalog.csv") == heading + "jimma,oai:1,2026-01-05,Teff,,,,,,\n"
  })
}

test "a title can't run as a spreadsheet formula" with scenarios {
  with_tool(() => {
    write_file("etd/replies/jimma/a.xml", first_half.replace("Coffee", "=1+1"))
    expect run_command(command).exit_code == 0
    expect scenarios.holds(read_file("etd/catalog.csv"), "'=1+1")
  })
}

// With so few values, copies often tie. A title of none is a withdrawal.
pub data Mention { number: Few, day: Few, title: Few? }
pub data Delivery { mentions: [Mention; 2], sent_day: Few, is_cut: Bool, runs: [Few; 2] }

pub fn Delivery.xml(self) -> Text {
  records = @mentions.map(mention => match mention.title {
    some(title) => thesis_xml("oai:{mention.number}", "2026-01-0{mention.day}", "ጤፍ {title}")
    none => withdrawal_xml("oai:{mention.number}", "2026-01-0{mention.day}")
  })

  text = list_xml("2026-01-01", "2026-01-09", records.join(""), sent: "2026-01-2{@sent_day}")
  if @is_cut { text.replace("</OAI-PMH>", "") } else { text }
}

// The rules of README.md and NOTES.md, applied to all of the replies at once.
pub fn plain_catalog(deliveries: [Delivery]) -> Text {
  var text: Text = heading
  for number in 1..=3 {
    ranks = deliveries.flat_map(
      delivery => delivery.mentions
        .filter(mention => mention.number == number)
        .map(
          mention => (mention.day, mention.title is none, delivery.sent_day, mention.title else 1)
        )
    )

    if ranks.max() is some((day, false, _, title)) {
      text.add("jimma,oai:{number},2026-01-0{day},ጤፍ {title},,,,,,\n")
    }
  }

  text
}

test "replies that are spread over runs give the plain model's catalog" (deliveries: [Delivery; 4])
    with scenarios {
  with_tool(() => {
    var seen = List<Delivery>()
    for run in 1..=3 {
      arrived = deliveries.filter(delivery => delivery.runs.any(its_run => its_run == run))
      for at, delivery in arrived { write_file("etd/replies/jimma/{at}.xml", delivery.xml()) }
      _ = run_command(command)
      for at in 0..arrived.size { remove_file("etd/replies/jimma/{at}.xml") }
      seen += arrived
      expect read_file("etd/catalog.csv") == plain_catalog(seen)
    }
  })
}
