// Runs the real main on a simulated machine. end_to_end/ has a file of such tests for each rule,
// and they share these helpers.
import json { Json }
import server/scenarios { CommandResult, read_file, remove_file, run_command, write_file }
import ./fake_catalog { FakeCatalog }
import ./samples { PageXml, list_xml, thesis_xml, withdrawal_xml }

// A campus's entry in campuses.json. What's none is left out, so that the program's default
// applies.
pub data Settings {
  name: Text = "jimma",
  url: Text = samples.url,
  since: Text = "2026-01-01",
  cap: Int = 3,
  granularity: Text? = none,
  clock_error_hours: Int? = none,
  set: Text? = none,
  reported_url: Text? = none,
  follow_tokens: Bool? = none,
  renamed: Move? = none,
}

pub data Move { from: Text, to: Text }

Settings is Json

pub const jimma = Settings {}
pub const following = Settings { follow_tokens: true }

// The same settings, for a campus with another name and its own address.
pub fn Settings.named(self, name: Str) -> Settings { Settings { ..self, name, url: url_of(name) } }

fn url_of(name: Str) -> Text {
  if name == jimma.name { jimma.url } else { "https://{name}.example.edu.et/oai" }
}

pub fn write_campuses(campuses: List<Settings>) {
  write_file("etd/campuses.json", json.encode(campuses))
}

// By this time, the first request is for 2025-12-31 to 2026-01-31.
pub const command = "etd --now 2026-02-01T12:00:00Z"

// By this time, the first request is for 2025-12-31 to 2027-01-07.
pub const next_year = "etd --now 2027-01-08T09:00:00Z"

pub fn with_tool(scene: fn()) {
  scenarios.run(main, autostart: false, files: [("etd/campuses.json", json.encode([jimma]))], scene)
}

pub fn write_reply(name: Str, file: Str, text: Str) {
  write_file("etd/replies/{name}/{file}.xml", text.replace(samples.url, url_of(name)))
}

// Runs the tool, and checks each campus's line of the summary. Returns the warnings.
pub fn expect_rows(now: Str, rows: [Str]) -> Text {
  outcome = run_command("etd --now {now}")
  expect outcome.stdout.lines()[1..].map(line => line.words().list().join(" "))
    == rows.map(row => Text(row))
  expect outcome.exit_code == if outcome.stderr.is_empty() { 0 } else { 1 }
  outcome.stderr
}

pub data Listed { file: Text, url: Text, reason: Text }

pub fn listed_requests() -> List<Listed> {
  text = read_file("etd/requests.tsv") else panic("a run has written it")
  text.lines().map(line => {
    [file, url, reason] = line.split('\t').list() else panic("a request has three cells")
    Listed { file: "etd/{file}", url, reason }
  })
}

pub fn reasons() -> List<Text> { listed_requests().map(request => request.reason) }

// Fetches every request, as README.md's loop does, and runs the tool.
pub fn fetch_round(
  catalog: FakeCatalog,
  now: Str = "2027-01-08T09:00:00Z",
  deletes_files: Bool = false,
) -> CommandResult {
  requests = listed_requests()
  for request in requests { write_file(request.file, catalog.answer(request.url, now)) }
  outcome = run_command("etd --now {now}")
  if deletes_files {
    for request in requests { remove_file(request.file) }
  }

  outcome
}

pub const heading =
  "\u{feff}campus,identifier,updated,title,authors,contributors,date,subjects,language,links\n"

pub const first_half = list_xml(
  "2025-12-31",
  "2026-01-15",
  thesis_xml("oai:2", "2026-01-06", "Coffee") + thesis_xml("oai:1", "2026-01-05", "Tef"),
)

pub const second_half = list_xml(
  "2026-01-15",
  "2026-01-31",
  thesis_xml("oai:1", "2026-01-20", "ጤፍ, revised") + withdrawal_xml("oai:2", "2026-01-21"),
)

pub const everything =
  list_xml("2025-12-31", "2026-01-31", thesis_xml("oai:1", "2026-01-05", "Teff"))

pub const final_catalog = heading + "jimma,oai:1,2026-01-20,\"ጤፍ, revised\",,,,,,\n"

pub const year = "2025-12-31_2027-01-07"
pub const year_file = "etd/replies/jimma/2025-12-31_2027-01-07.xml"
pub const page2_file = "etd/replies/jimma/2025-12-31_2027-01-07_page2.xml"

pub const page1 = PageXml { theses: [1, 2, 3], offers: "t/2" }
pub const page2 = PageXml { theses: [4], repeats: "t/2", offers: "", sent: "2027-01-08T06:02:00Z" }

pub fn error_xml(code: Str, sent: Str = page2.sent) -> Text {
  samples.envelope_xml("", "<error code='{code}'>No</error>", sent)
}

pub type Few = Int where 1 <= it <= 3

test "the first run asks for everything" with scenarios {
  with_tool(() => {
    expect run_command(command) == CommandResult {
      stdout: "campus  theses  withdrawn  complete  requests\n"
        + "jimma        0          0      0.0%         1\n",
    }

    expect read_file("etd/catalog.csv") == heading
    expect read_file("etd/requests.tsv")
      == "replies/jimma/2025-12-31_2026-01-31.xml\t{samples.url}?verb=ListRecords"
        + "&metadataPrefix=oai_dc&from=2025-12-31&until=2026-01-31\tunanswered\n"
  })
}

test "a wrong command line exits with 2" with scenarios {
  arguments = each("", "missing", "etd --now yesterday", "etd --now 0000-01-01T00:00:00Z")
  with_tool(() => { expect run_command(arguments).exit_code == 2 })
}
