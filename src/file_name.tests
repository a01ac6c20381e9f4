test "every request's name reads back as its range" (
  range: Span,
  granularity: Granularity,
  page: PageNumber,
) {
  step = granularity.seconds
  asked = Span { start: range.start.floor_div(step) * step, end: range.end.ceil_div(step) * step }
  name = FileName { range: asked, granularity, page: each(1, page) }
  expect parse(name.text()) == name
}

test "a name that's nearly right gives no range" {
  name = each(
    "reply.xml",
    "2026-01-01_2026-06-30",
    "2026-01-01_2026-06-30.XML",
    "2026-01-01_2026-06-30.xml.part",
    "2026-01-01_2026-06-30 (1).xml",
    "2026-01-01_2026-06-30_page.xml",
    "2026-01-01_2026-06-30_page0.xml",
    "2026-01-01_2026-06-30_page1.xml",
    "2026-01-01_2026-06-30_page02.xml",
    "2026-01-01_2026-06-30_page+2.xml",
    "2026-01-01_2026-06-30_page2_page3.xml",
    "2026-06-30_2026-01-01.xml",
    "2026-01-02_2026-01-01.xml",
    "2026-01-01_2026-06-31.xml",
    "2026-01-01_2026-06-30T235959Z.xml",
    "2026-01-01T00:00:00Z_2026-06-30T23:59:59Z.xml",
    "2026-01-01T000000_2026-06-30T235959.xml",
    "2026-01-01T000000Z_2026-06-30TጤፍZ.xml",
    "2026-01-01T000000Z_9999-12-31T235960Z.xml",
  )

  expect parse(name) is none
}
