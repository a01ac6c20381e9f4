// What a file says of itself before any record: whose it is, when it was sent, and what was asked
// for. An error has a heading too.
import ./file_name { FileName }
import ./span { Second, Span }

// The `from` and `until` that a catalog repeats.
pub type Dates =
  | given(Span)
  | left_out  // It repeats neither.
  | unclear   // It repeats only one, or they can't be read or are out of order.

pub data Heading {
  url: Text,
  set: Text?,
  sent: Second,
  dates: Dates,
  repeats: Text? = none,  // The token in its request.
  // The name that it was saved under, if requests.tsv could have given that.
  file: FileName? = none,
}

// It says that it's a later page of a list, so it needn't say its range or its set.
pub fn Heading.is_resumed(self) -> Bool { @repeats is not none }

// Its name, if that's a later page's. A file with such a name may not be resumed, and the reverse.
pub fn Heading.page_file(self) -> FileName? {
  file = try @file
  if file.page > 1 { file } else { none }
}

// Our best guess at the range that was requested. It's enough to judge the campus's clock by, but
// only `Reply.asked` may complete dates.
pub fn Heading.requested(self) -> Span? {
  if @dates is :given(range) and @page_file() is none { range } else { @file?.range }
}
