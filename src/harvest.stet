// All that has been collected from one campus.
import json { Json }
import ./campus { Campus }
import ./catalog { Catalog }
import ./ledger { Arrival, Ledger }
import ./reply { Reply }
import ./span { Second }

// A receipt only enters the ledger along with its reply's records.
pub type Harvest { pub readonly catalog: Catalog, pub readonly ledger: Ledger }

pub Harvest is Json

pub fn Harvest.new() -> Harvest { Harvest { catalog: Catalog.new(), ledger: Ledger.new() } }

pub data WrongSource { url: Text, set: Text? }

WrongSource is Shown {
  fn text(self) -> Text {
    set: Text = if @set is some(name) { "the set {name}" } else { "no set" }
    "it's from {@url} with {set}, which isn't what campuses.json gives"
  }
}

pub fn Harvest.note_cap(edit self, campus: Campus) { @ledger.note_cap(campus.cap) }

// Takes every finished record, even from a truncated reply. Returns whether the receipt is new.
pub fn Harvest.absorb(edit self, campus: Campus, reply: Reply, now: Second) -> Bool {
  claim succeeds == campus.is_source_of(reply)
  claim if fails { identical(self, old self) }
  claim if succeeds {
    identical(@catalog, (old @catalog).with_records(reply.records))
  }

  if not campus.is_source_of(reply) { fail WrongSource { url: reply.url, set: reply.set } }
  @catalog = replace(edit @catalog, Catalog.new()).with_records(reply.records)
  @ledger.enter(reply, Arrival { read_at: now, cap: campus.cap })
}
