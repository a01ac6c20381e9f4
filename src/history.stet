// Why the same replies give the same catalog, however they're spread over runs. None of this is
// run. `folder.run` claims `is_update` of what it loads and saves, and `folder.load_memory` claims
// that what one run saves is what the next one loads.
import ./campus { Campus }
import ./catalog { Catalog, is_settled }
import ./file_name { FileName }
import ./reply { Reply }

// Each version in `saved` came from `loaded` or a reply, and none of those supersedes it.
pub spec fn is_update(saved: Catalog, loaded: Catalog, replies: [Reply]) -> Bool {
  (every identifier, kept in saved.versions {
    loaded.versions.get(identifier) == kept or any reply in replies {
      any record in reply.records { record.identifier == identifier and record.version == kept }
    }
  })
    and (every identifier, held in loaded.versions { is_settled(saved, identifier, held) })
    and every reply in replies {
      every record in reply.records { is_settled(saved, record.identifier, record.version) }
    }
}

// The replies that one run took from a campus, and the catalog that it saved.
pub spec data Run { replies: List<Reply>, saved: Catalog }

spec fn catalog_after(start: Catalog, runs: [Run]) -> Catalog { runs.last()?.saved else start }

spec fn is_history(start: Catalog, runs: [Run]) -> Bool {
  last = runs.last() else return true
  earlier = runs[..runs.size - 1]
  is_history(start, earlier) and is_update(last.saved, catalog_after(start, earlier), last.replies)
}

spec fn replies_of(runs: [Run]) -> [Reply] { runs.flat_map(run => run.replies) }

// The order of the replies, their repeats and their division into runs make no difference.
pub proof fn runs_are_ignored(start: Catalog, first: [Run], second: [Run]) {
  require is_history(start, first), is_history(start, second)
  require every reply in replies_of(first) { replies_of(second).has(reply) }
  require every reply in replies_of(second) { replies_of(first).has(reply) }

  claim every identifier: Text {
    catalog_after(start, first).versions.get(identifier)
      == catalog_after(start, second).versions.get(identifier)
  }

  acts_as_one_run(start, first)
  acts_as_one_run(start, second)
}

// A file's name changes neither its records nor whether they're taken.
pub proof fn names_are_ignored(bytes: [u8], first: FileName?, second: FileName?, campus: Campus) {
  claim if reply.parse(bytes, first) returns one {
    reply.parse(bytes, second) returns other
      and one.records == other.records
      and (one.records.is_empty() or campus.is_source_of(one) == campus.is_source_of(other))
  }
}

// Once any run has taken a copy, no older one is held, and a withdrawal yields only to a later one.
pub proof fn nothing_goes_back(start: Catalog, runs: [Run]) {
  require is_history(start, runs)

  claim every reply in replies_of(runs) {
    every record in reply.records {
      catalog_after(start, runs).versions.get(record.identifier) is some(held)
        and held.stamp >= record.version.stamp
        and (record.version.thesis is not none
          or held.thesis is none
          or held.stamp > record.version.stamp)
    }
  }

  acts_as_one_run(start, runs)
}

proof fn acts_as_one_run(start: Catalog, runs: [Run]) {
  require is_history(start, runs)
  claim is_update(catalog_after(start, runs), start, replies_of(runs))

  if runs.last() is some(last) {
    earlier = runs[..runs.size - 1]
    acts_as_one_run(start, earlier)
    updates_join(
      last.saved,
      catalog_after(start, earlier),
      start,
      replies_of(earlier),
      last.replies,
    )
  }
}

proof fn updates_join(
  end: Catalog,
  middle: Catalog,
  start: Catalog,
  first: [Reply],
  second: [Reply],
) {
  require is_update(middle, start, first), is_update(end, middle, second)
  claim is_update(end, start, first + second)
}
