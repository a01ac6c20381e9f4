fn listed(title: Str, stamp: Second, sent: Second) -> Version {
  Version { stamp, sent, thesis: Thesis { title } }
}

fn withdrawn(stamp: Second, sent: Second) -> Version { Version { stamp, sent, thesis: none } }

fn wins_either_way(winner: Version, loser: Version) -> Bool {
  records = [winner, loser].map(version => Record { identifier: "a", version })
  Catalog.new().with_records(records).versions.get("a") == winner
    and Catalog.new().with_records(records.reversed()).versions.get("a") == winner
}

test "the later datestamp wins, even over a copy that was sent later" {
  expect wins_either_way(listed("A", stamp: 2, sent: 2), listed("B", stamp: 1, sent: 9))
}

test "a withdrawal beats older copies, and copies with its own datestamp" {
  expect wins_either_way(withdrawn(stamp: 2, sent: 2), listed("A", stamp: each(1, 2), sent: 9))
}

test "a thesis can be restored after its withdrawal" {
  expect wins_either_way(listed("A", stamp: 3, sent: 3), withdrawn(stamp: 2, sent: 9))
}

test "of two edits with one datestamp, the one that was sent later wins" {
  expect wins_either_way(listed("A", stamp: 1, sent: 3), listed("B", stamp: 1, sent: 2))
}

test "a full tie is broken by the text" {
  expect wins_either_way(listed("B", stamp: 1, sent: 2), listed("A", stamp: 1, sent: 2))
}

test "a renamed thesis keeps its newest copy, whichever identifier that has" {
  (winner, loser) = each(
    (listed("A", stamp: 2, sent: 2), listed("B", stamp: 1, sent: 9)),
    (withdrawn(stamp: 2, sent: 2), listed("A", stamp: 1, sent: 9)),
    (withdrawn(stamp: 2, sent: 2), listed("A", stamp: 2, sent: 9)),
    (listed("A", stamp: 3, sent: 3), withdrawn(stamp: 2, sent: 9)),
    (listed("A", stamp: 1, sent: 3), listed("B", stamp: 1, sent: 2)),
    (listed("B", stamp: 1, sent: 2), listed("A", stamp: 1, sent: 2)),
  )

  (winning, losing) = each(("old:1", "new:1"), ("new:1", "old:1"))
  records: List<Record> = [
    Record { identifier: winning, version: winner },
    Record { identifier: losing, version: loser },
  ]
  catalog = Catalog.new().with_records(each(records, records.reversed()))
  expect catalog.renamed(Renaming { from: "old:", to: "new:" }).versions
    == Map.of_pairs([("new:1", winner)])
}
