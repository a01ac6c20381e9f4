// The union catalog, the list of requests, and the summary for the terminal.
import csv
import unicode
import ./campus { Campus }
import ./catalog { Catalog }
import ./datestamp
import ./file_name { FileName }
import ./harvest { Harvest }
import ./plan { Request }
import ./span { Second, Span }

// Where one campus's harvest stands after a run.
pub type Standing {
  pub readonly campus: read Campus,
  pub readonly harvest: read Harvest,
  pub readonly due: Span?,
  pub readonly requests: List<Request>,
  // The memory keeps identifiers as they were sent, so a mistyped `renamed` leaves no trace.
  renamed_catalog: Catalog?,
}
  // Every report starts from gaps that hold each date that's due and isn't complete, just once.
  claim span.are_apart(@requests.map(request => request.gap))
  claim every second: Second { plan.is_open(@requests, second) == @is_missing(second) }

  claim match @campus.renamed {
    none => @renamed_catalog is none
    some(renaming) =>
      @renamed_catalog is some(renamed) and catalog.is_renamed(renamed, @harvest.catalog, renaming)
  }

spec fn Standing.is_missing(self, second: Second) -> Bool {
  @due is some(due) and due.has(second) and not @harvest.ledger.vouches_for(@campus, second)
}

pub fn Standing.new(campus: read Campus, harvest: read Harvest, now: Second) -> Standing {
  claim result.campus == campus
    and identical(result.harvest, harvest)
    and result.due == campus.due(now)

  requests = plan.next_requests(harvest.ledger, campus, now)
  renamed_catalog = campus.renamed.map(renaming => harvest.catalog.renamed(renaming))
  Standing { campus, harvest, due: campus.due(now), requests, renamed_catalog }
}

// The theses as the reports list and count them.
fn Standing.catalog(self) -> read Catalog {
  claim match @campus.renamed {
    none => identical(result, @harvest.catalog)
    some(renaming) => catalog.is_renamed(result, @harvest.catalog, renaming)
      and every identifier, _ in result.versions { not identifier.starts_with(renaming.from) }
  }

  @renamed_catalog else @harvest.catalog
}

// A list's next page is asked for once, however many gaps it stands for.
fn Standing.listed_requests(self) -> List<Request> {
  claim every request in @requests {
    any line in result {
      line == request or (line.page is not none and line.page == request.page)
    }
  }

  var listed = List<Request>()
  for request in @requests {
    if request.page is none or not listed.any(other => other.page == request.page) {
      listed.push(request)
    }
  }

  listed
}

// This rounds down, so that 100% means no gap at all.
pub fn Standing.share_complete(self) -> Text {
  claim (result == "100.0%")
    == (@due is not none and not any second: Second { @is_missing(second) })

  due = @due else return "not due"
  prove every request in @requests {
    @is_missing(request.gap.start) and @is_missing(request.gap.end - 1)
  }

  proof span.lengths_fit(@requests.map(request => request.gap), due.start, due.end)
  percentage(due.length() - @requests.sum(request => request.gap.length()), due.length())
}

fn percentage(part: Int, whole: Int) -> Text {
  proved require 0 <= part <= whole and whole > 0
  claim (result == "100.0%") == (part == whole)

  permille = part * 1000 / whole
  "{permille / 10}.{permille % 10}%"
}

pub fn Standing.thesis_count(self) -> Int {
  claim result == @catalog().listed().size

  @catalog().versions.count((_, version) => version.thesis is not none)
}

// The dates that aren't asked for though they should be, and the gaps that splitting can't close.
pub fn Standing.warnings(self) -> List<Text> {
  var warnings = List<Text>()
  if @harvest.ledger.lowest_clock(@campus) is some(clock)
      and clock < datestamp.start_of(@campus.since) {
    date = datestamp.date_of(clock)
    warnings.push(
      "{@campus.name}: its clock fell to {date}, and what it stamped then isn't asked for,"
        + " so lower since to {date.year.zero_pad(4)}-01-01"
    )
  }

  advice = if @campus.follow_tokens { "" } else { "; try setting follow_tokens to true" }
  for request in @requests {
    place = "{@campus.name}: {datestamp.format(request.gap.start, @campus.granularity)}"
    dates = "{place} to {datestamp.bounds(request.gap, @campus.granularity).1}"
    damaged = "{place} can't be split further, and its replies are cut short or damaged"
    warnings.push(match request.reason {
      :stuck(:full_step) =>
        "{place} alone fills a reply, so it stays open until the campus raises its cap{advice}"
      :stuck(:dates_ignored) =>
        "{dates} is stuck: the catalog sends records from outside the range{advice}"
      :stuck(:trailing_text) =>
        "{dates} is stuck: the catalog prints something after each reply's closing tag"
      :stuck(:same_records) =>
        "{dates} is stuck: the catalog sends the same records for another range{advice}"
      :stuck(:damaged_step) => "{damaged}, so it's stuck"
      :interrupted if request.range.length() == @campus.step() => damaged
      :unanswered | :paging | :capped | :interrupted => continue
    })
  }

  warnings
}

const catalog_columns =
  "campus,identifier,updated,title,authors,contributors,date,subjects,language,links"

pub fn catalog_csv(standings: [Standing]) -> Text {
  var sheet = csv.Writer.for_people(',', line_ending: :lf)
  for standing in standings {
    catalog = standing.catalog()
    for identifier in catalog.listed() {
      version = catalog.versions[identifier]
      thesis = version.thesis else panic("a withdrawn thesis isn't listed")
      sheet.write_row([
        standing.campus.name,
        identifier,
        datestamp.format(version.stamp, standing.campus.granularity),
        thesis.title,
        thesis.authors,
        thesis.contributors,
        thesis.date,
        thesis.subjects,
        thesis.language,
        thesis.links,
      ])
    }
  }

  // Without the byte-order mark, Excel garbles Ethiopic text.
  "\u{feff}{catalog_columns}\n{sheet.take_text()}"
}

// No cell can hold a space or a tab, so a shell's `read` can take the lines apart.
pub fn requests_tsv(standings: [Standing]) -> Text {
  var text = ""
  for standing in standings {
    campus = standing.campus
    for request in standing.listed_requests() {
      (name, url) = match request.page {
        none => (FileName(request.range, campus.granularity, 1), campus.request_url(request.range))
        some(next) => (
          FileName(next.list.receipt.asked, campus.granularity, next.number),
          campus.page_url(next.token),
        )
      }

      text.add("replies/{campus.name}/{name.text()}\t{url}\t{request.reason.listed_as()}\n")
    }
  }

  text
}

pub fn summary(standings: [Standing]) -> Text {
  var rows: List<List<Text>> = [["campus", "theses", "withdrawn", "complete", "requests"]]
  for standing in standings {
    theses = standing.thesis_count()
    rows.push([
      standing.campus.name,
      "{theses}",
      "{standing.catalog().versions.size - theses}",
      standing.share_complete(),
      "{standing.listed_requests().size}",
    ])
  }

  unicode.format_table(rows, [:left, :right, :right, :right, :right])
}
