// One run over a harvest's folder. This is the only module that reads or writes files.
import io { Folder }
import json { Json }
import ./campus { Campus, have_own_names }
import ./catalog { Catalog }
import ./chart
import ./datestamp
import ./harvest { Harvest }
import ./history
import ./intake { has_taken, was_answered }
import ./ledger { Ledger }
import ./reply { Reply }
import ./reports { Standing }
import ./span { Second }

// A campus that leaves campuses.json stays here, so its withdrawals still hold if it comes back.
data Memory { campuses: Map<Text, Harvest> }

Memory is Json { is_saved = true }

pub data InvalidFile { path: Text, reason: Text }

InvalidFile is Shown {
  fn text(self) -> Text { "{@path}: {@reason}" }
}

// Returns the summary.
pub fn run(path: Path, now: Second, warn: fn(Str)) -> Text {
  // A report never gets ahead of the memory, so a range that's no longer asked for is on disk.
  claim before Folder.save(_, name, _) {
    name == "memory.json" or Folder.save(_, "memory.json", _) returned _
  }

  // The memory is only replaced by one that keeps all that it held, and never if it can't be read.
  claim before load_memory(_) { Folder.lock(shared: false) returned _ }
  claim before save_memory(_, saved) { last load_memory returned loaded and saved.keeps(loaded) }
  claim before Folder.save(_, name, _, _, durable) {
    durable and (name != "memory.json" or not Folder.save called)
  }

  claim if succeeds { save_memory returned _ }

  // Each campus's catalog is updated by the replies that were taken from it, and by nothing else.
  claim before save_memory(_, saved) {
    last load_memory returned loaded and every name: Text {
      every replies: List<Reply> {
        if were_taken(replies, name) {
          history.is_update(saved.catalog(name), loaded.catalog(name), replies)
        }
      }
    }
  }

  // A run completes no date except by a reply that it read as whole, and that's under the cap,
  // or by a sound page of a list.
  claim before save_memory(_, saved) {
    last load_memory returned loaded
      and last load_campuses returned settings
      and every each in settings { saved.completes_fairly(loaded, each, now) }
  }

  // The reports are about every campus, as it was saved, at this run's time.
  claim before reports.catalog_csv(shown) { shows_memory(shown, now) }
  claim before chart.svg(shown, _) { shows_memory(shown, now) }
  claim before reports.requests_tsv(shown) { shows_memory(shown, now) }
  claim before reports.summary(shown) { shows_memory(shown, now) }

  // No file is removed, renamed or written in place.
  claim never uses files except [
    files.read,
    Folder.open_to_edit,
    Folder.lock,
    Folder.make_folders,
    Folder.save,
  ]

  folder = Folder.open_to_edit(path)
  _lock = folder.lock()
  campuses = load_campuses(folder)
  var memory = load_memory(folder)
  warnings = read_campuses(folder, campuses, now, edit memory)

  // Once the memory holds a reply, its faults aren't reported again, so they go out first.
  for warning in warnings + strays(folder, memory) { warn(warning) }

  // The reports follow from the memory, so once it's saved, any later run can write them.
  save_memory(folder, memory)

  var standings = List<Standing>()
  for campus in campuses {
    standings.push(Standing(campus, memory.campuses[campus.name], now))
  }

  folder.save("catalog.csv", reports.catalog_csv(standings))
  folder.save("coverage.svg", chart.svg(standings, now))
  folder.save("requests.tsv", reports.requests_tsv(standings))
  for warning in standings.flat_map(standing => standing.warnings()) { warn(warning) }
  reports.summary(standings)
}

fn load_campuses(folder: Folder) -> List<Campus> {
  text = folder.read("campuses.json")
  campus.parse_all(text) catch e {
    fail InvalidFile { path: folder.name_of("campuses.json"), reason: "{e}" }
  }
}

fn save_memory(folder: Folder, memory: Memory) {
  claim before Folder.save(_, name, text) {
    name == "memory.json" and json.spells(text, memory) and not Folder.save called
  }

  claim if succeeds { Folder.save returned _ }

  folder.save("memory.json", json.encode(memory))
}

fn load_memory(folder: Folder) -> Memory {
  // Whatever was saved reads back as it was.
  claim before Folder.read(_, name) { name == "memory.json" }
  claim every saved: Memory {
    every Folder.read(_, _) returned text {
      if json.spells(text, saved) { succeeds and identical(result, saved) }
    }
  }

  // A damaged file is refused, and only a missing one is taken for an empty memory.
  claim if succeeds {
    (any Folder.read(_, _) returned text {
      json.decode_strict<Memory>(text) returns held and identical(held, result)
    }) or (Folder.read failed io.Error { reason: :missing, .. } and result.campuses.is_empty())
  }

  text = folder.read("memory.json") catch io.Error { reason: :missing, .. } {
    return Memory { campuses: Map() }
  }

  memory = json.decode_strict<Memory>(text) catch e {
    fail InvalidFile { path: folder.name_of("memory.json"), reason: "{e}" }
  }

  prove every saved: Memory {
    if json.is_copy(memory, saved) { identical(memory, saved) }
  } by {
    copies_are_identical(memory, saved)
  }

  memory
}

fn read_campuses(
  folder: Folder,
  campuses: [Campus],
  now: Second,
  edit memory: Memory,
) -> List<Text> {
  claim if succeeds { memory.keeps(old memory) }
  claim if succeeds and have_own_names(campuses) {
    every each in campuses { memory.completes_fairly(old memory, each, now) }
  }

  claim if succeeds {
    every name: Text {
      has_taken(memory.catalog(name), (old memory).catalog(name), name)
    }
  }

  var warnings = List<Text>()
  for campus in campuses {
    invariant memory.keeps(old memory)

    // With a name of its own, each campus's harvest is only changed under its own settings.
    invariant if have_own_names(campuses) {
      every each in campuses { memory.completes_fairly(old memory, each, now) }
    }

    invariant every name: Text {
      has_taken(memory.catalog(name), (old memory).catalog(name), name)
    }

    edit harvest = memory.campuses.get_or_insert(campus.name, Harvest.new())
    warnings += read_replies(folder, campus, now, edit harvest)
  }

  warnings
}

// Returns warnings about the files that were skipped, or that need a look.
fn read_replies(folder: Folder, campus: Campus, now: Second, edit harvest: Harvest) -> List<Text> {
  claim if succeeds { harvest.keeps(old harvest) }
  claim if succeeds { has_taken(harvest.catalog, old harvest.catalog, campus.name) }
  claim every Harvest.absorb(_, source, _, _) returned _ { source.name == campus.name }

  claim if succeeds {
    every second: Second {
      if harvest.ledger.vouches_for(campus, second) {
        (old harvest).ledger.vouches_for(campus, second) or was_answered(campus, now, second)
      }
    }
  }

  // Every file that's read is parsed, and every reply is offered, whatever is held already.
  claim after Folder.read(_, _) returned contents { reply.parse(contents, _) called }
  claim after reply.parse(_, _) returned parsed { Harvest.absorb(_, _, parsed, _) called }

  // Each reply is entered as it was parsed, with this run's time and cap, after all earlier runs.
  claim before Harvest.absorb(_, source, arrived, stamp) {
    source == campus
      and (last reply.parse returned parsed and parsed == arrived)
      and stamp.read_at == now
      and stamp.cap == campus.cap
      and every _, earlier in (old harvest).ledger.receipts { earlier.batch < stamp.batch }
  }

  inbox = "replies/{campus.name}"
  folder.make_folders(inbox)
  arrival = harvest.begin_run(campus, now)
  var warnings = List<Text>()
  for name in folder.list_names(inbox) {
    invariant harvest.keeps(old harvest)
    invariant has_taken(harvest.catalog, old harvest.catalog, campus.name)
    invariant every Harvest.absorb(_, source, _, _) returned _ { source.name == campus.name }
    invariant harvest.ledger.is_latest(arrival)
    invariant every second: Second {
      if harvest.ledger.vouches_for(campus, second) {
        (old harvest).ledger.vouches_for(campus, second) or was_answered(campus, now, second)
      }
    }

    if name.starts_with(".") { continue }

    file = "{inbox}/{name}"

    // A failing disk stops the run, but one stray file mustn't hold up every campus.
    bytes = folder.read(file) catch e {
      if e.reason is not :missing | :denied | :is_folder | :not_file | :link | :changed { fail e }
      warnings.push("skipped {e.unquoted()}")
      continue
    }

    concerns = intake.take_file(bytes, name, campus, arrival, edit harvest)
    warnings += concerns.map(concern => concern.warning(folder.name_of(file)))
  }

  for failure in harvest.review_lists(campus, now) {
    (first, last) = datestamp.bounds(failure.range, campus.granularity)
    warnings.push("{campus.name}: the list for {first} to {last} has failed: {failure.cause}")
  }

  warnings
}

// A reply in the wrong place would otherwise go unread, with nothing to say why.
fn strays(folder: Folder, memory: Memory) -> List<Text> {
  names = folder.list_names("replies") catch io.Error { reason: :missing, .. } { return [] }
  names
    .filter(name => not name.starts_with(".") and not memory.campuses.has(name))
    .map(name => "skipped {folder.name_of("replies/{name}")}: no campus has that name")
}

// The rest defines the terms of the claims above.

spec fn Memory.keeps(self, earlier: Memory) -> Bool {
  every name, was in earlier.campuses {
    @campuses.get(name) is some(harvest) and harvest.keeps(was)
  }
}

spec fn Memory.catalog(self, name: Text) -> Catalog {
  @campuses.get(name)?.catalog else Catalog.new()
}

// These are the replies that have been taken from this campus, in any order.
spec fn were_taken(replies: [Reply], name: Text) -> Bool {
  (every Harvest.absorb(_, source, taken, _) returned _ {
    source.name != name or replies.has(taken)
  })
    and every listed in replies {
      any Harvest.absorb(_, source, taken, _) returned _ { source.name == name and taken == listed }
    }
}

spec fn Memory.is_complete(self, campus: Campus, second: Second) -> Bool {
  @campuses.get(campus.name) is some(harvest) and harvest.ledger.vouches_for(campus, second)
}

spec fn Memory.completes_fairly(self, earlier: Memory, campus: Campus, now: Second) -> Bool {
  every second: Second {
    if @is_complete(campus, second) {
      earlier.is_complete(campus, second) or was_answered(campus, now, second)
    }
  }
}

spec fn shows_memory(standings: [Standing], now: Second) -> Bool {
  last save_memory(_, saved) returned _
    and last load_campuses returned settings
    and standings.size == settings.size
    and every at, standing in standings {
      standing.campus == settings[at]
        and standing.due == settings[at].due(now)
        and saved.campuses.get(settings[at].name) is some(harvest)
        and identical(standing.harvest, harvest)
    }
}

// A memory is too large to compare at once, so this goes a level at a time.
proof fn copies_are_identical(read_back: Memory, saved: Memory) {
  claim if json.is_copy(read_back, saved) { identical(read_back, saved) }

  maps_go_by_entries()
  prove every one: Ledger {
    every other: Ledger {
      if json.is_copy(one, other) { identical(one, other) }
    }
  }

  prove every one: Harvest {
    every other: Harvest {
      if json.is_copy(one, other) { identical(one, other) }
    }
  }
}
