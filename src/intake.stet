// Takes one file into its campus's harvest, and decides which of its concerns this run reports.
import ./campus { Campus }
import ./catalog { Catalog, is_settled }
import ./concern { Concern }
import ./file_name { FileName }
import ./harvest { Harvest }
import ./heading { Heading }
import ./ledger { Arrival, Ledger, is_clock_behind }
import ./reply { Reply }
import ./span { Second }

// What became of a file.
data Outcome {
  heading: Heading?,
  concerns: List<Concern>,  // All but a fallen clock.
  entry: Entry = :no_receipt,
}

// Whether the file has a receipt for a range that it answers, and whether it had one before.
type Entry = new_receipt | old_receipt | no_receipt

pub fn take_file(
  bytes: [u8],
  name: Str,
  campus: Campus,
  arrival: Arrival,
  edit harvest: Harvest,
) -> List<Concern> {
  proved require harvest.ledger.is_latest(arrival) and arrival.url == campus.url
  claim harvest.ledger.is_latest(arrival) and harvest.keeps(old harvest)
  claim has_taken(harvest.catalog, old harvest.catalog, campus.name)
  claim only_answers_added(harvest.ledger, old harvest.ledger, campus, arrival.read_at)

  // Whatever is in a later page's file, it only completes dates as part of a finished list.
  claim if file_name.parse(name) is some(file) and file.page > 1 {
    harvest.ledger.only_lists_added(old harvest.ledger, campus)
  }

  claim every Harvest.absorb(_, source, _, _) returned _ { source.name == campus.name }
  claim reply.parse(bytes, _) called
  claim after reply.parse(_, _) returned parsed { Harvest.absorb(_, _, parsed, _) called }

  outcome = offer(bytes, file_name.parse(name), campus, arrival, edit harvest)
  has_fallen = check_clock(outcome, campus, arrival, edit harvest)
  if has_fallen { outcome.concerns_with_fall() } else { outcome.concerns }
}

// Gives the harvest whatever it can use of the file.
fn offer(
  bytes: [u8],
  saved_as: FileName?,
  campus: Campus,
  arrival: Arrival,
  edit harvest: Harvest,
) -> Outcome {
  proved require harvest.ledger.is_latest(arrival) and arrival.url == campus.url
  claim harvest.ledger.is_latest(arrival) and harvest.keeps(old harvest)
  claim has_taken(harvest.catalog, old harvest.catalog, campus.name)
  claim only_answers_added(harvest.ledger, old harvest.ledger, campus, arrival.read_at)
  claim if saved_as is some(file) and file.page > 1 {
    harvest.ledger.only_lists_added(old harvest.ledger, campus)
  }

  parsed = reply.parse(bytes, saved_as) catch e {
    match e {
      :not_a_reply | :no_heading => {
        if saved_as?.asked() is some(asked) { harvest.note_timeout(campus, asked) }
        return Outcome { heading: none, concerns: [:skipped("{e}")] }
      }
      :other_request(heading) => return Outcome { heading, concerns: [:skipped("{e}")] }
      :catalog_error(code, heading) => {
        harvest.note_error(campus, heading, code)
        return refusal(heading, "{e}", harvest.ledger, campus)
      }
    }
  }

  concerns = concern.about(parsed, harvest.catalog, campus, arrival.read_at)
  is_new = harvest.absorb(campus, parsed, arrival) catch e {
    return refusal(parsed.heading, "{e}", harvest.ledger, campus)
  }

  Outcome {
    heading: parsed.heading,
    concerns: to_report(concerns, parsed, is_new, harvest.ledger, campus),
    entry: if parsed.asked() is none {
      :no_receipt
    } else if is_new {
      :new_receipt
    } else {
      :old_receipt
    },
  }
}

// If the file answers a list's token, the list's own warning says what went wrong.
fn refusal(heading: Heading, reason: Str, ledger: Ledger, campus: Campus) -> Outcome {
  Outcome {
    heading,
    concerns: if ledger.is_answer(heading, campus) { [] } else { [:skipped(reason)] },
  }
}

// Files stay in the folder, so only the run that first reads one reports its faults. Otherwise one
// that's long mended would be reported for ever. A file that nothing asked for is reported until
// it's removed.
fn to_report(
  concerns: List<Concern>,
  taken: Reply,
  is_new: Bool,
  ledger: Ledger,
  campus: Campus,
) -> List<Concern> {
  if taken.asked() is not none or ledger.is_answer(taken.heading, campus) {
    if is_new { concerns } else { [] }
  } else if taken.heading.is_resumed() {
    concerns
  } else {
    [:no_range]
  }
}

// Whether the file shows that the campus's clock fell, and hasn't shown it before. Any heading from
// the campus's address can, so one that has no receipt of its own is kept as an aside.
fn check_clock(outcome: Outcome, campus: Campus, arrival: Arrival, edit harvest: Harvest) -> Bool {
  proved require harvest.ledger.is_latest(arrival)
  claim harvest.ledger.is_latest(arrival) and harvest.keeps(old harvest)
  claim identical(harvest.catalog, old harvest.catalog)
  claim harvest.ledger.keeps_lists(old harvest.ledger, campus)
  claim every second: Second {
    if harvest.ledger.vouches_for(campus, second) {
      (old harvest).ledger.vouches_for(campus, second)
    }
  }

  heading = outcome.heading else return false
  requested = heading.requested() else return false
  is_new = match outcome.entry {
    :new_receipt => true
    :old_receipt => false
    :no_receipt => campus.has_address(heading.url)
      and harvest.note_date(campus, requested, heading.sent, arrival)
  }

  is_new and is_clock_behind(requested, heading.sent, campus)
}

// A fall is reported first. But if the file has a receipt, it comes after the reply's own faults.
fn Outcome.concerns_with_fall(self) -> List<Concern> {
  var concerns = copy @concerns
  first_record = concerns.find_where(each => each is :stamp_went_back(_)) else concerns.size
  concerns.insert(if @entry is :no_receipt { 0 } else { first_record }, :clock_behind)
  concerns
}

// The rest defines the terms of the claims above, and of those in folder.stet.

// This is `history.is_update`, for the replies that have been taken from this campus.
pub spec fn has_taken(merged: Catalog, before: Catalog, name: Text) -> Bool {
  (every identifier, kept in merged.versions {
    before.versions.get(identifier) == kept
      or any Harvest.absorb(_, source, taken, _) returned _ {
        source.name == name and any record in taken.records {
          record.identifier == identifier and record.version == kept
        }
      }
  })
    and (every identifier, held in before.versions { is_settled(merged, identifier, held) })
    and every Harvest.absorb(_, source, taken, _) returned _ {
      source.name != name
        or every record in taken.records { is_settled(merged, record.identifier, record.version) }
    }
}

// Each date that has become complete was answered by a reply that has been parsed.
spec fn only_answers_added(later: Ledger, earlier: Ledger, campus: Campus, now: Second) -> Bool {
  every second: Second {
    if later.vouches_for(campus, second) {
      earlier.vouches_for(campus, second) or was_answered(campus, now, second)
    }
  }
}

pub spec fn was_answered(campus: Campus, now: Second, second: Second) -> Bool {
  any reply.parse(_, _) returned parsed {
    harvest.can_complete(parsed, campus, now, second) or harvest.can_finish_list(parsed, campus)
  }
}
