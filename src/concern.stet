// What a person should look into about one file.
import ./campus { Campus }
import ./catalog { Catalog }
import ./reply { Flaw, Reply }
import ./span { Second }

pub type Concern =
  | skipped(reason: Text)
  | no_range
  | range_ignored
  | day_ends_early
  | malformed(line: Int)
  | flawed(Flaw)
  | clock_behind
  | clock_ahead
  | stamp_went_back(identifier: Text)

Concern is Shown {
  fn text(self) -> Text {
    match self {
      :skipped(reason) => reason
      :no_range => "it doesn't say which dates it answers, so it completes none"
      :range_ignored => "it has records from far outside its range, so splitting may not help"
      :day_ends_early =>
        "its range stops before the end of its last day, so set granularity to second"
      :malformed(line) => "its XML is damaged at line {line}, so it completes nothing"
      :flawed(flaw) => "{flaw}, so it completes nothing"
      :clock_behind =>
        "the campus's clock is far behind, so the dates that it may have stamped are open again"
      :clock_ahead => "the campus's clock is far ahead of ours"
      :stamp_went_back(identifier) =>
        "the datestamp of {identifier} went back, so the campus should save it again"
    }
  }
}

pub fn Concern.warning(self, path: Str) -> Text {
  if self is :skipped(_) { "skipped {path}: {self}" } else { "{path}: {self}" }
}

// The faults of a usable reply, ending with those of its records. `catalog` hasn't taken them yet.
pub fn about(reply: Reply, catalog: Catalog, campus: Campus, now: Second) -> List<Concern> {
  var concerns = List<Concern>()
  if ignores_range(reply, campus) { concerns.push(:range_ignored) }
  if ends_day_early(reply, campus) { concerns.push(:day_ends_early) }
  if reply.malformed_at is some(line) { concerns.push(:malformed(line)) }
  if reply.flaw is some(flaw) { concerns.push(:flawed(flaw)) }
  if reply.heading.sent > now + campus.clock_error() { concerns.push(:clock_ahead) }
  for record in reply.records {
    if catalog.contradicts(record) { concerns.push(:stamp_went_back(record.identifier)) }
  }

  concerns
}

fn ignores_range(reply: Reply, campus: Campus) -> Bool {
  asked = reply.asked() else return false
  reply.records.any(record => asked.distance_to(record.version.stamp) > campus.clock_error())
}

// A range from a file's name is our own, so it says nothing about how the catalog reads `until`.
fn ends_day_early(reply: Reply, campus: Campus) -> Bool {
  asked = reply.asked() else return false
  not reply.is_range_from_name() and asked.end % campus.step() != 0
}
