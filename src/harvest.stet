// All that has been collected from one campus.
import json { Json }
import ./campus { Campus, Cap }
import ./catalog { Catalog }
import ./heading { Heading }
import ./ledger { Arrival, Failure, Ledger }
import ./page
import ./plan
import ./reply { Reply }
import ./span { Second, Span }

// A receipt only enters the ledger along with its reply's records.
pub type Harvest { pub readonly catalog: Catalog, pub readonly ledger: Ledger }
  claim every method { @keeps(old self) }

pub Harvest is Json

pub fn Harvest.new() -> Harvest { Harvest { catalog: Catalog.new(), ledger: Ledger.new() } }

pub spec fn Harvest.keeps(self, earlier: Harvest) -> Bool {
  @catalog.keeps(earlier.catalog) and @ledger.keeps(earlier.ledger)
}

pub data WrongSource { url: Text, set: Text? }

WrongSource is Shown {
  fn text(self) -> Text {
    set: Text = if @set is some(name) { "the set {name}" } else { "no set" }
    "it's from {@url} with {set}, which isn't what campuses.json gives"
  }
}

pub fn Harvest.begin_run(edit self, campus: Campus, now: Second) -> Arrival {
  claim @ledger.has_begun(old @ledger, result)
    and result.read_at == now
    and result.cap == campus.cap
    and result.url == campus.url
  claim identical(@catalog, old @catalog)

  // Nothing becomes complete just because a run begins.
  claim every second: Second {
    if @ledger.vouches_for(campus, second) { (old @ledger).vouches_for(campus, second) }
  }

  // What this cap leaves open takes a new reply, whatever the cap is changed to later.
  claim every cap: Cap {
    every second: Second {
      if @ledger.vouches_for(Campus { ..campus, cap }, second) {
        @ledger.vouches_for(campus, second)
      }
    }
  }

  run = @ledger.begin_run(campus, now)
  proof ledger.runs_finish_nothing(@ledger, old @ledger, run, campus)
  proof ledger.evidence_is_old(@ledger, old @ledger, campus)
  run
}

pub fn Harvest.note_timeout(edit self, campus: Campus, asked: Span) {
  claim @only_changed_requests(old self, campus)

  @ledger.note_timeout(campus, asked)
  proof ledger.notes_complete_nothing(@ledger, old @ledger, campus)
}

pub fn Harvest.note_error(edit self, campus: Campus, heading: Heading, code: Str) {
  claim @only_changed_requests(old self, campus)

  _ = @ledger.note_fault(campus, heading, :error(code))
  proof ledger.notes_complete_nothing(@ledger, old @ledger, campus)
}

// Keeps the date of a reply that `absorb` gives no receipt. Returns whether that's news.
pub fn Harvest.note_date(
  edit self,
  campus: Campus,
  asked: Span,
  sent: Second,
  arrival: Arrival,
) -> Bool {
  proved require @ledger.is_latest(arrival)
  claim @ledger.is_latest(arrival) and identical(@catalog, old @catalog)
  claim every second: Second {
    if @ledger.vouches_for(campus, second) { (old @ledger).vouches_for(campus, second) }
  }

  claim @ledger.keeps_lists(old @ledger, campus)

  is_new = @ledger.enter_aside(asked, sent, arrival)
  proof ledger.asides_complete_nothing(@ledger, old @ledger, arrival, campus)
  is_new
}

// Call this once a run has read all of its files. It returns the lists that have newly failed.
pub fn Harvest.review_lists(edit self, campus: Campus, now: Second) -> List<Failure> {
  claim @only_changed_requests(old self, campus)

  if not campus.follow_tokens { return [] }
  followed = plan.next_requests(@ledger, campus, now).filter_map(request => request.page)
  failures = @ledger.review_lists(campus, followed, now)
  proof ledger.notes_complete_nothing(@ledger, old @ledger, campus)
  failures
}

// No record, receipt or page has changed, and nothing was completed or reopened.
pub spec fn Harvest.only_changed_requests(self, earlier: Harvest, campus: Campus) -> Bool {
  identical(@catalog, earlier.catalog)
    and identical(@ledger.receipts, earlier.ledger.receipts)
    and identical(@ledger.pages, earlier.ledger.pages)
    and every second: Second {
      @ledger.vouches_for(campus, second) == earlier.ledger.vouches_for(campus, second)
    }
}

// Takes every finished record, even from a truncated reply. Returns whether the reply is new to the
// ledger, which knows it by its receipt if it answers a range, and else by its page or its fault.
pub fn Harvest.absorb(edit self, campus: Campus, reply: Reply, arrival: Arrival) -> Bool {
  proved require @ledger.is_latest(arrival) and arrival.url == campus.url
  claim @ledger.is_latest(arrival)
  claim succeeds == campus.is_source_of(reply)
  claim if fails {
    identical(@catalog, old @catalog) and @ledger.only_took_notes(old @ledger)
  }

  claim if succeeds {
    identical(@catalog, (old @catalog).with_records(reply.records))
      and catalog.is_merge(@catalog, old @catalog, reply.records)
  }

  claim if succeeds { @ledger.has_entered(old @ledger, reply, arrival) }
  claim @ledger.has_entered_page(old @ledger, reply, campus, arrival)

  // A truncated reply completes nothing, and nor does one that a wrong clock could still add to.
  claim every second: Second {
    if @ledger.vouches_for(campus, second) {
      (old @ledger).vouches_for(campus, second)
        or can_complete(reply, campus, arrival.read_at, second)
        or can_finish_list(reply, campus)
    }
  }

  claim if reply.asked() is none { @ledger.only_lists_added(old @ledger, campus) }

  // Nor does it complete anything for another catalog, if the campus is later pointed at one.
  claim every other: Campus {
    every second: Second {
      if @ledger.vouches_for(other, second) and not (old @ledger).vouches_for(other, second) {
        other.has_address(campus.url)
          and (other.set == @ledger.set_of(reply)
            or (page.may_be_page(reply) and other.set == campus.set))
      }
    }
  }

  // This holds for a refused reply too, since its address may be accepted after `set` has changed.
  claim @ledger.set_of(reply) == (old @ledger).rightful_set(reply, campus)
  claim every later: Campus { @ledger.rightful_set(reply, later) == @ledger.set_of(reply) }

  @ledger.assume_set(campus, reply)
  is_new_fault =
    page.fault_in(reply) is some(kind) and @ledger.note_fault(campus, reply.heading, kind)
  if not campus.is_source_of(reply) {
    prove every other: Campus {
      every second: Second {
        @ledger.vouches_for(other, second) == (old @ledger).vouches_for(other, second)
      }
    } by {
      ledger.notes_complete_nothing(@ledger, old @ledger, other)
    }

    fail WrongSource { url: reply.heading.url, set: reply.heading.set }
  }

  @catalog = replace(edit @catalog, Catalog.new()).with_records(reply.records)
  is_new_receipt = @ledger.enter(reply, arrival)
  is_new_page = @ledger.enter_page(campus, reply, arrival)
  prove @ledger.has_entered(old @ledger, reply, arrival)
  prove @ledger.has_entered_page(old @ledger, reply, campus, arrival)
  prove every other: Campus {
    every second: Second {
      if @ledger.vouches_for(other, second) and not (old @ledger).vouches_for(other, second) {
        adds(@ledger, reply, campus, arrival, other, second)
      }
    }
  } by {
    only_replies_complete(@ledger, old @ledger, reply, campus, arrival, other)
  }

  prove if reply.asked() is none { @ledger.only_lists_added(old @ledger, campus) } by {
    ledger.evidence_is_old(@ledger, old @ledger, campus)
  }

  if reply.asked() is not none { is_new_receipt } else { is_new_page or is_new_fault }
}

pub spec fn can_complete(reply: Reply, campus: Campus, now: Second, second: Second) -> Bool {
  campus.is_source_of(reply)
    and reply.ending is :whole
    and reply.records.size < campus.cap
    and reply.asked() is some(asked)
    and asked.start <= second < asked.end
    and not (reply.is_named_in_days()
      and campus.granularity is :second
      and second >= asked.end - 86_400)
    and second + campus.clock_error_hours * 3600 < min(reply.heading.sent, now)
}

// It may be the last page that its list was missing.
pub spec fn can_finish_list(reply: Reply, campus: Campus) -> Bool {
  campus.follow_tokens
    and campus.is_source_of(reply)
    and (reply.ending is :partial or page.may_be_page(reply))
}

// What has to be so, if taking this reply from `campus` completes a second for `other`.
spec fn adds(
  ledger: Ledger,
  reply: Reply,
  campus: Campus,
  arrival: Arrival,
  other: Campus,
  second: Second,
) -> Bool {
  other.has_address(campus.url)
    and (other.set == ledger.set_of(reply) or (page.may_be_page(reply) and other.set == campus.set))
    and (other != campus
      or can_complete(reply, campus, arrival.read_at, second)
      or can_finish_list(reply, campus))
}

proof fn only_replies_complete(
  later: Ledger,
  earlier: Ledger,
  reply: Reply,
  campus: Campus,
  arrival: Arrival,
  other: Campus,
) {
  require earlier.is_latest(arrival), arrival.url == campus.url, campus.is_source_of(reply)
  require later.has_entered(earlier, reply, arrival)
  require later.has_entered_page(earlier, reply, campus, arrival)

  claim every second: Second {
    if later.vouches_for(other, second) and not earlier.vouches_for(other, second) {
      adds(later, reply, campus, arrival, other, second)
    }
  }

  ledger.only_pages_finish(later, earlier, reply, campus, arrival, other)
  ledger.evidence_is_old(later, earlier, other)
}
