// One run over a harvest's folder. This is the only module that reads or writes files.
import io { Folder }
import json { Json }
import ./campus { Campus }
import ./chart
import ./harvest { Harvest }
import ./reply
import ./reports { Standing }
import ./span { Second }

// A campus that leaves campuses.json stays here, so its withdrawals still hold if it comes back.
data Memory { campuses: Map<Text, Harvest> }

Memory is Json { is_saved = true }

pub data InvalidFile { path: Text, reason: Text }

InvalidFile is Shown {
  fn text(self) -> Text { "{@path}: {@reason}" }
}

pub data Outcome { summary: Text, warnings: List<Text> }

pub fn run(path: Path, now: Second) -> Outcome {
  // A report never gets ahead of the memory, so a range that's no longer asked for is on disk.
  claim before Folder.save(_, name, _) {
    name == "memory.json" or Folder.save(_, "memory.json", _) returned _
  }

  // The memory is only replaced by one that keeps all that it held, and never if it can't be read.
  claim before load_memory(_) { Folder.lock(shared: false) returned _ }
  claim before save_memory(_, saved) { last load_memory returned loaded and saved.keeps(loaded) }
  claim before Folder.save(_, _, _, _, durable) { durable }
  claim if succeeds { save_memory returned _ }

  // So no file is removed, renamed or written in place.
  claim never uses files except [
    files.read,
    Folder.open_to_edit,
    Folder.lock,
    Folder.make_folders,
    Folder.save,
  ]

  folder = Folder.open_to_edit(path)
  _lock = folder.lock()
  campuses = load_campuses(folder)
  var memory = load_memory(folder)
  var warnings = read_campuses(folder, campuses, now, edit memory)
  warnings += strays(folder, memory)

  // The reports follow from the memory, so once it's saved, any later run can write them.
  save_memory(folder, memory)

  var standings = List<Standing>()
  for campus in campuses {
    standings.push(Standing(campus, memory.campuses[campus.name], now))
  }

  folder.save("catalog.csv", reports.catalog_csv(standings))
  folder.save("coverage.svg", chart.svg(standings, now))
  folder.save("requests.tsv", reports.requests_tsv(standings))
  for standing in standings { warnings += standing.warnings() }
  Outcome { summary: reports.summary(standings), warnings }
}

fn load_campuses(folder: Folder) -> List<Campus> {
  text = folder.read("campuses.json")
  campus.parse_all(text) catch e {
    fail InvalidFile { path: folder.name_of("campuses.json"), reason: "{e}" }
  }
}

fn save_memory(folder: Folder, memory: Memory) {
  claim before Folder.save(_, name, text) { name == "memory.json" and json.spells(text, memory) }
  claim if succeeds { Folder.save returned _ }

  folder.save("memory.json", json.encode(memory))
}

fn load_memory(folder: Folder) -> Memory {
  // Whatever was saved reads back as it was.
  claim before Folder.read(_, name) { name == "memory.json" }
  claim every saved: Memory {
    every Folder.read(_, _) returned text {
      if json.spells(text, saved) { succeeds and identical(result, saved) }
    }
  }

  // Only a missing file is taken for an empty memory.
  claim if succeeds {
    Folder.read returned _
      or (Folder.read failed io.Error { reason: :missing, .. } and result.campuses.is_empty())
  }

  proof maps_go_by_entries()
  text = folder.read("memory.json") catch io.Error { reason: :missing, .. } {
    return Memory { campuses: Map() }
  }

  json.decode_strict<Memory>(text) catch e {
    fail InvalidFile { path: folder.name_of("memory.json"), reason: "{e}" }
  }
}

fn read_campuses(
  folder: Folder,
  campuses: [Campus],
  now: Second,
  edit memory: Memory,
) -> List<Text> {
  claim if succeeds { memory.keeps(old memory) }

  var warnings = List<Text>()
  for campus in campuses {
    invariant memory.keeps(old memory)

    edit harvest = memory.campuses.get_or_insert(campus.name, Harvest.new())
    warnings += read_replies(folder, campus, now, edit harvest)
  }

  warnings
}

spec fn Memory.keeps(self, earlier: Memory) -> Bool {
  every name, was in earlier.campuses {
    @campuses.get(name) is some(harvest) and harvest.keeps(was)
  }
}

// Returns warnings about the files that were skipped, or that need a look.
fn read_replies(folder: Folder, campus: Campus, now: Second, edit harvest: Harvest) -> List<Text> {
  claim if succeeds { harvest.keeps(old harvest) }

  // Each reply is entered as it was parsed, with this run's time and cap, after all earlier runs.
  claim before Harvest.absorb(_, source, arrived, stamp) {
    source == campus
      and (last reply.parse returned parsed and parsed == arrived)
      and stamp.read_at == now
      and stamp.cap == campus.cap
      and every _, earlier in (old harvest).ledger.receipts { earlier.batch < stamp.batch }
  }

  inbox = "replies/{campus.name}"
  folder.make_folders(inbox)
  arrival = harvest.begin_run(campus, now)
  var warnings = List<Text>()
  for name in folder.list_names(inbox) {
    invariant harvest.keeps(old harvest)
    invariant arrival.batch <= harvest.ledger.receipts.size

    if name.starts_with(".") { continue }

    file = "{inbox}/{name}"

    // A failing disk stops the run, but one stray file mustn't hold up every campus.
    bytes = folder.read(file) catch e {
      if e.reason is not :missing | :denied | :is_folder | :not_file | :link | :changed { fail e }
      warnings.push("skipped {e.unquoted()}")
      continue
    }

    concerns = harvest.absorb(campus, reply.parse(bytes), arrival) catch e {
      warnings.push("skipped {folder.name_of(file)}: {e}")
      continue
    }

    for concern in concerns { warnings.push("{folder.name_of(file)}: {concern}") }
  }

  warnings
}

// A reply in the wrong place would otherwise go unread, with nothing to say why.
fn strays(folder: Folder, memory: Memory) -> List<Text> {
  names = folder.list_names("replies") catch io.Error { reason: :missing, .. } { return [] }
  names
    .filter(name => not name.starts_with(".") and not memory.campuses.has(name))
    .map(name => "skipped {folder.name_of("replies/{name}")}: no campus has that name")
}
