// A catalog that answers the URLs in requests.tsv, with the habits that a test gives it.
import ./datestamp { day }
import ./samples { jimma, list_xml, thesis_xml, undated_empty_xml }
import ./span { Second }

// It has a thesis for each stamp, and stops at its cap without saying so.
pub data FakeCatalog {
  stamps: List<Second>,
  max_days: Int? = none,  // A longer range gets `error_page`.
  error_page: Text = "",
  ignores_dates: Bool = false,
  searches_whole_days: Bool = false,
  day_ends_at: Int? = none,  // The second of its day that it takes a date in `until` to mean.
  // The attributes of noRecordsMatch's request, if they aren't the usual.
  empty_echo: Text? = none,
  cut_after: Int? = none,  // The connection drops once this many records have come, if more follow.
  bad_record: Int? = none,  // Its XML is malformed.
  trailer: Text = "",  // This is printed after every reply.
}

pub fn FakeCatalog.answer(self, url: Str, sent: Str) -> Text {
  first = argument(url, "from")
  var last = argument(url, "until")
  if @day_ends_at is some(second) and not last.contains("T") {
    last = datestamp.format(samples.at(last) + second, :second)
  }

  asked = samples.range(first, last)
  if @max_days is some(days) and asked.length() > days * day { return @error_page }

  searched = if @searches_whole_days { samples.range(first[..10], last[..10]) } else { asked }
  var records = List<Text>()
  for number, stamp in @stamps {
    if (@ignores_dates or searched.has(stamp)) and records.size < jimma.cap {
      title = if number == @bad_record { "pH < 7" } else { "Teff" }
      records.push(thesis_xml("oai:{number}", datestamp.format(stamp, :second), title))
    }
  }

  if records.is_empty() and @empty_echo is some(echo) { return undated_empty_xml(echo, sent) }
  var text = list_xml(first, last, records.join(""), sent) + @trailer
  if @cut_after is some(count) and records.size > count {
    text = copy text.cut_text(records[count]).0
  }

  set = url.cut_text("&set=").1 else return text
  text.replace("<request", "<request set='{set}'")
}

fn argument(url: Str, name: Str) -> Text {
  rest = url.cut_text("&{name}=").1 else panic("a request has both of its dates")
  rest.cut('&').0
}
