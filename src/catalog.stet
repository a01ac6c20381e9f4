// One campus's theses. It keeps the newest copy of each record, and remembers withdrawals for good.
import json { Json }
import ./renaming { Renaming }
import ./span { Second }

pub data Thesis {
  title: Text = "",
  authors: Text = "",
  contributors: Text = "",
  date: Text = "",
  subjects: Text = "",
  language: Text = "",
  links: Text = "",
}

Thesis is Ordered

// A record as one reply showed it.
pub data Version {
  stamp: Second,    // When the campus says that the record last changed.
  sent: Second,     // When the campus says that it sent the reply.
  thesis: Thesis?,  // This is none if the thesis is withdrawn.
}

pub data Record { identifier: Text, version: Version }

// Of any two different versions, exactly one supersedes the other, so it never matters which came
// first. Ties in the datestamp are common, since many catalogs only stamp the day.
fn Version.supersedes(self, other: Version) -> Bool {
  if @stamp != other.stamp { return @stamp > other.stamp }
  match (@thesis, other.thesis) {
    (none, some(_)) => true
    (some(_), none) => false
    (none, none) => @sent > other.sent
    (some(ours), some(theirs)) => @sent > other.sent or (@sent == other.sent and ours > theirs)
  }
}

pub type Catalog { pub readonly versions: Map<Text, Version> }

pub Catalog is Json

pub fn Catalog.new() -> Catalog { Catalog { versions: Map() } }

// The identifiers of the theses that aren't withdrawn, in order.
pub fn Catalog.listed(self) -> List<Text> {
  claim result.strictly_sorted((first, second) => first < second)
  claim every identifier: Text {
    result.has(identifier) == (@versions.get(identifier) is some(held) and held.thesis is not none)
  }

  @versions.keys().filter(identifier => @versions[identifier].thesis is not none).sorted()
}

// Whether this copy and the one that's held were sent in the opposite order to their datestamps.
pub fn Catalog.contradicts(self, record: Record) -> Bool {
  held = @versions.get(record.identifier) else return false
  (held.stamp > record.version.stamp and held.sent < record.version.sent)
    or (held.stamp < record.version.stamp and held.sent > record.version.sent)
}

pub fn Catalog.apply(edit self, record: Record) {
  // Other records are left alone, and this one is never lost or mixed from two copies.
  claim every other: Text {
    other == record.identifier or @versions.get(other) == (old @versions).get(other)
  }

  claim match (old @versions).get(record.identifier) {
    none => @versions.get(record.identifier) == record.version
    some(held) => @versions.get(record.identifier) is some(kept)
      and (kept == held or kept == record.version)
      and kept.stamp == max(held.stamp, record.version.stamp)
      and respects_withdrawal(kept, held)
      and respects_withdrawal(kept, record.version)
  }

  if @versions.get(record.identifier) is some(held) and not record.version.supersedes(held) {
    return
  }

  @versions[record.identifier] = record.version
}

// A thesis that was seen withdrawn is only listed by a copy with a later datestamp.
spec fn respects_withdrawal(kept: Version, seen: Version) -> Bool {
  seen.thesis is not none or kept.thesis is none or kept.stamp > seen.stamp
}

// No record is forgotten, replaced by an older copy, or revived without a later datestamp.
pub spec fn Catalog.keeps(self, earlier: Catalog) -> Bool {
  every identifier, held in earlier.versions {
    @versions.get(identifier) is some(kept)
      and kept.stamp >= held.stamp
      and respects_withdrawal(kept, held)
  }
}

pub fn Catalog.with_records(take self, records: [Record]) -> Catalog {
  claim is_merge(result, old self, records)
  claim result.keeps(old self)

  var merged = self
  for at, record in records {
    invariant is_merge(merged, old self, records[..at])

    merged.apply(record)
  }

  merged
}

// Each version in `merged` came from `before` or a record, and none of those supersedes it.
pub spec fn is_merge(merged: Catalog, before: Catalog, records: [Record]) -> Bool {
  (every identifier, kept in merged.versions {
    before.versions.get(identifier) == kept
      or any record in records { record.identifier == identifier and record.version == kept }
  })
    and (every identifier, held in before.versions { is_settled(merged, identifier, held) })
    and (every record in records { is_settled(merged, record.identifier, record.version) })
}

pub spec fn is_settled(catalog: Catalog, identifier: Text, seen: Version) -> Bool {
  catalog.versions.get(identifier) is some(kept) and not seen.supersedes(kept)
}

// Each thesis under its new identifier, with the newest of its copies under either one.
pub fn Catalog.renamed(self, renaming: Renaming) -> Catalog {
  claim is_renamed(result, self, renaming)

  // No thesis is lost, and neither identifier's copy undoes the other's later edit or withdrawal.
  claim every identifier, held in @versions {
    result.versions.get(renaming.new_identifier(identifier)) is some(kept)
      and kept.stamp >= held.stamp
      and respects_withdrawal(kept, held)
  }

  var renamed = Catalog.new()
  for identifier, version in @versions {
    renamed.apply(Record { identifier: renaming.new_identifier(identifier), version })
  }

  renamed
}

// Each version in `renamed` is a copy of that thesis in `source`, and no such copy supersedes it.
pub spec fn is_renamed(renamed: Catalog, source: Catalog, renaming: Renaming) -> Bool {
  (every identifier, kept in renamed.versions {
    any former, held in source.versions {
      renaming.new_identifier(former) == identifier and held == kept
    }
  })
    and every former, held in source.versions {
      is_settled(renamed, renaming.new_identifier(former), held)
    }
}

// The same records give the same catalog in any order, however often each of them comes.
pub proof fn order_is_ignored(start: Catalog, first: [Record], second: [Record]) {
  require every record in first { second.has(record) }
  require every record in second { first.has(record) }

  claim every identifier: Text {
    start.with_records(first).versions.get(identifier)
      == start.with_records(second).versions.get(identifier)
  }
}

// The order in which a catalog gained its entries doesn't show in its listing.
pub proof fn same_entries_are_listed_alike(first: Catalog, second: Catalog) {
  require every identifier: Text {
    first.versions.get(identifier) == second.versions.get(identifier)
  }

  claim first.listed() == second.listed()

  same_members_sorted(first.listed(), second.listed(), (one, other) => one < other)
}

// Nor does that order show once the catalog is renamed.
pub proof fn same_entries_are_renamed_alike(first: Catalog, second: Catalog, renaming: Renaming) {
  require every identifier: Text {
    first.versions.get(identifier) == second.versions.get(identifier)
  }

  claim every identifier: Text {
    first.renamed(renaming).versions.get(identifier)
      == second.renamed(renaming).versions.get(identifier)
  }
}
