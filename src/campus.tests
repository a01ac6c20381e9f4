import ./reply
import ./samples { at, envelope_xml, jimma, range }

const entry = `{"name":"jimma","url":"https://etd.example.edu.et/oai","since":"2026-01-01","cap":3}`

test "four settings are enough" { expect parse_all("[{entry}]") == [jimma] }

test "a wrong or misspelled setting is refused" {
  (right, wrong) = each(
    ("jimma", "../jimma"),
    ("https", "file"),
    ("/oai", "/oai?verb=Identify"),
    ("2026", "0000"),
    (`"cap":3`, `"cap":1`),
    (`"cap":3`, `"cap":3,"clock_error_hours":-1`),
    (`"cap":3`, `"cap":3,"clock_eror_hours":48`),
  )

  expect parse_all("[{entry.replace(right, wrong)}]") fails json.Error { .. }
}

test "renamed is read letter for letter" {
  text = entry.replace(`"cap"`, `"renamed":{"from":"OAI:a ","to":"oai:a"},"cap"`)
  expect parse_all("[{text}]")
    == [Campus { ..jimma, renamed: Renaming { from: "OAI:a ", to: "oai:a" } }]
}

test "two campuses can't share a name" {
  expect parse_all("[{entry},{entry}]") fails RepeatedName { name: "jimma" }
}

test "a day is due once the clock error has passed since its end" {
  expect jimma.due(at("2026-01-02T23:59:59Z")) is none
  expect jimma.due(at("2026-01-03T00:00:00Z")) == range("2026-01-01", "2026-01-01")
}

test "a request names its range and the campus's set" {
  campus = Campus { ..jimma, granularity: :second, set: "theses:msc" }
  expect campus.request_url(range("2026-01-01", "2026-01-31"))
    == "{samples.url}?verb=ListRecords&metadataPrefix=oai_dc"
      + "&from=2026-01-01T00:00:00Z&until=2026-01-31T23:59:59Z&set=theses%3Amsc"
}

fn reply_from(url: Str, attributes: Str = "") -> Reply {
  reply.parse(envelope_xml(attributes, "").replace(samples.url, url))
}

test "a reply belongs to the campus with its address and its set" {
  plain = reply_from(samples.url)
  expect jimma.is_source_of(plain)
  expect jimma.is_source_of(reply_from("http://ETD.example.edu.et/oai/"))
  expect not jimma.is_source_of(reply_from(samples.url, "set='maps'"))

  local = reply_from("http://localhost:8080/oai")
  expect not jimma.is_source_of(local)
  expect Campus { ..jimma, reported_url: local.heading.url }.is_source_of(local)

  theses_only = Campus { ..jimma, set: "theses" }
  expect not theses_only.is_source_of(plain)
  expect theses_only.is_source_of(reply_from(samples.url, "resumptionToken='2'"))
}

test "another catalog on the same host, or a later page of another set, isn't the campus's" {
  theses_only = Campus { ..jimma, set: "theses" }
  text = envelope_xml("set='theses'" + each("", " resumptionToken='2'"), "")
  expect theses_only.is_source_of(reply.parse(text.replace(samples.url, "\n  {samples.url}\n")))
  expect not theses_only.is_source_of(reply.parse(text.replace("/oai<", "/journals/oai<")))
  expect not theses_only.is_source_of(reply.parse(text.replace("theses", "maps")))
}

test "an address isn't the campus's just because one of them starts with the other" {
  longer = samples.url + each("/journals", "/journals/", "2", "-journals", ".php")
  (ours, theirs) = each<(Text, Text)>((samples.url, longer), (longer, samples.url))
  campus = each(
    Campus { ..jimma, url: ours },
    Campus { ..jimma, url: "https://proxy.example/oai", reported_url: ours },
  )

  expect campus.is_source_of(reply_from(ours))
  expect not campus.is_source_of(reply_from(theirs))
}
