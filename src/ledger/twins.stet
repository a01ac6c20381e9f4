// Notices when ranges that don't overlap were answered with the same records.
part of ledger

// Replies share this if they have the same identifiers and datestamps, in any order.
fn digest(reply: Reply) -> Text {
  var copies = reply.records.map(record => (record.identifier[..], record.version.stamp)).sorted()
  copies.dedup()
  var hash = sha256.Sha256.new()
  for (identifier, stamp) in copies { hash.add("{stamp} {identifier.size} {identifier}") }
  codec.hex(hash.digest())
}

data Sighting {
  asked: Span,
  batch: Size,
  is_sound: Bool,
  has_all: Bool,  // These are all of its range's records.
}

// The campus's replies by their digests. There are none unless it takes seconds.
data Sightings { by_digest: Map<Text, List<Sighting>> = Map() }

fn Ledger.sightings(self, campus: Campus) -> Sightings {
  var sightings = Sightings {}
  if campus.granularity is :day { return sightings }
  for receipt, arrival in @receipts {
    if @digests.get(receipt) is some(digest) and @counts_for(receipt, arrival, campus) {
      sightings.by_digest.get_or_insert(digest, []).push(Sighting {
        asked: receipt.asked,
        batch: arrival.batch,
        is_sound: receipt.ending is not :broken,
        has_all: receipt.ending is :whole and not @is_capped(receipt, arrival, campus),
      })
    }
  }

  sightings
}

// Whether this reply is for a day or less, and one for a range apart from it has the same records.
fn Ledger.has_twin(
  self,
  receipt: Receipt,
  arrival: Arrival,
  sightings: Sightings,
  campus: Campus,
) -> Bool {
  if receipt.records == 0 or receipt.asked.length() > day { return false }
  digest = @digests.get(receipt) else return false
  alike = sightings.by_digest.get(digest) else return false

  // If a reply breaks off just after all that another range holds, halving can reach the rest.
  if @is_interrupted(receipt, arrival, campus) and alike.any(twin => twin.has_all) { return false }

  alike.any(
    twin => twin.asked.intersection(receipt.asked) is none
      and not sightings.was_outdated(twin, digest, by_batch: arrival.batch)
  )
}

// Whether a later run had read other records for some of the twin's dates. Its range may never be
// asked for again, so it would otherwise keep a range stuck after the catalog was mended.
fn Sightings.was_outdated(self, twin: Sighting, digest: Str, by_batch: Size) -> Bool {
  @by_digest.any(
    (other, sightings) => other != digest
      and sightings.any(
        later => twin.batch < later.batch <= by_batch
          and later.is_sound
          and later.asked.intersection(twin.asked) is not none
      )
  )
}
