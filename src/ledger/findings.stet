// Sorts the campus's replies into those that complete their dates, and those that failed to.
part of ledger

// Each list has a range for each reply of its kind, so the ranges may overlap or repeat.
pub data Findings {
  complete: List<Span> = [],
  capped: List<Span> = [],  // This leaves out those that ignored their dates, or are paged.
  interrupted: List<Span> = [],
}

pub fn Ledger.findings(self, campus: Campus, paging: Paging = Paging {}) -> Findings {
  claim every second: Second {
    covers(result.complete, second) == @vouches_for(campus, second)
  }

  setbacks = @setbacks(campus)
  var findings = Findings {}
  for receipt, arrival in @receipts {
    invariant every second: Second {
      covers(findings.complete, second) == any done, its_arrival in @receipts {
        not _rest.has(done) and @is_evidence(done, its_arrival, campus, second)
      }
    }

    if not @counts_for(receipt, arrival, campus) { continue }

    if @is_capped(receipt, arrival, campus) and not @starts_finished_list(receipt, campus) {
      if not (paging.uncapped.has(receipt) or @is_capped_by_strays(receipt, arrival, campus)) {
        findings.capped.push(receipt.asked)
      }
    } else if receipt.ending is :broken {
      findings.interrupted.push(receipt.asked)
    } else {
      answered = earliest_clock(receipt, arrival, setbacks, campus)
      if settled_part(receipt, answered, campus) is some(part) { findings.complete.push(part) }
    }
  }

  findings
}

// The whole days or seconds that were searched, and that no new record could be stamped with after
// `answered`.
fn settled_part(receipt: Receipt, answered: Int, campus: Campus) -> Span? {
  claim every second: Second {
    (result is some(part) and part.has(second))
      == (holds_step(receipt, second, campus) and settled_at(second, campus) <= answered)
  }

  // A catalog that takes seconds may have read a date in `until` as that day's first second.
  skips_last_day = receipt.is_named_in_days and campus.granularity is :second
  searched_to = receipt.asked.end - if skips_last_day { day } else { 0 }
  step = campus.step()
  start = receipt.asked.start.ceil_div(step) * step
  end = min(searched_to, answered - campus.clock_error()).floor_div(step) * step
  if start < end { Span { start, end } } else { none }
}
