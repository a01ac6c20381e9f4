# Reviews

## 2027-01-08, at 009261f

### What I tried
All of it was on the built program.

- 600 random harvests of nine days each, with edits, withdrawals, slow and fast clocks, three kinds of
  paging, expired tokens, and cut, empty and late replies. Each that ended had exactly its campus's theses.
- Extreme dates and list sizes, deep, doubled and nested XML, a cut at every byte, odd text and file
  names, links, a pipe, the program's own reports as replies, bad settings and a damaged memory.
- Eight runs at once, 800,000 records under `renamed` (8 s), and over seven months of a list that's
  fetched daily (about 1 s a run). I didn't try a kill or a power cut.

Nothing panicked, no collected record was lost, and I found no bug in `renamed`.

### Bugs, worst first
Unless it says otherwise, the campus is this one, and the run has `--now 2027-01-08T09:00:00Z`:

    {"name": "j", "url": "https://j.example/oai", "since": "2026-01-01", "cap": 3, "follow_tokens": true}

**1. A later page that repeats its list's dates, and not its token, completes the whole range alone.**

- Input: `2025-12-31_2027-01-07.xml` is a sound reply for that range, sent at 08:00, with three records and
  `<resumptionToken completeListSize="9">t</resumptionToken>`. `2025-12-31_2027-01-07_page2.xml` is:

      <OAI-PMH><responseDate>2027-01-08T08:30:00Z</responseDate>
      <request verb="ListRecords" metadataPrefix="oai_dc" from="2025-12-31" until="2027-01-07">https://j.example/oai</request>
      <ListRecords><record><header><identifier>d</identifier><datestamp>2026-03-01</datestamp></header>
      <metadata><dc><title>T</title></dc></metadata></record></ListRecords></OAI-PMH>

- Right: 0.0%, and two `capped` requests. The list fails, so page 1 counts as capped (README.md, Paging),
  and pages complete a date only if all of one list was read (NOTES.md, rule 1).
- Got: the warning that the list has failed, but **100.0% and no requests, with 4 theses of 9**. The next
  run exits with 0, and turning `follow_tokens` off reopens nothing.
- So does `<error code="noRecordsMatch"/>` in place of that `<ListRecords>`, with 3 theses of 9. So does
  such a `_page3.xml` with no other file and `follow_tokens` false, and then nothing warns at all.

**2. A fallen clock goes unnoticed if the reply that shows it is a later page.**

- Input: complete the campus with one whole reply. Then, with `--now 2027-01-11T09:00:00Z`, answer
  `2027-01-06_2027-01-10.xml` with three records and the token `t`, sent at 08:00 that day. Answer
  `_page2.xml` with a sound last page that repeats `t`, but whose `responseDate` is `2026-06-01T00:00:00Z`.
  Run, replace it with the same page sent at 08:50 on 2027-01-11, and run again.
- Right: a warning that the clock is far behind, and the dates around 2026-06-01 open again. Theses that
  were saved meanwhile are stamped there (NOTES.md, rule 3). README.md only excuses a clock that's mended
  between two replies. A reply with that `responseDate` and a range does warn, and leaves 39.0% complete.
- Got: no warning, exit code 0 each time, and 100.0% at the end. Those dates are never asked for again.

**3. A catalog whose every reply is cut or damaged is flooded with requests.** Each case has 200 theses,
`since` 2012-01-01 and `cap` 100, and follows README.md's loop.

- Input A: the catalog ignores dates, and each reply is cut after 3,000 bytes, or has one Latin-1 byte in
  its 11th record. Got: 512 requests in round 19, and 5,485 in every round from the 27th, all for the
  same records.
- Input B: the catalog heeds dates, but prints a PHP warning after each `</OAI-PMH>`, even for
  `noRecordsMatch`. Got: all 200 theses by round 5, yet 0.0%, and again 5,485 requests a round. With
  `granularity` set to `second`, round 31 has 49,152 requests, the run takes a minute, and both still grow.
- Right: stop halving when that can't help, and let the loop end. Each step follows README.md's rule for
  a range that's interrupted twice, but none is ever `stuck`. The owner has already had the same flood
  mended for capped replies that ignore dates.

**4. A `completeListSize` that isn't a number leaves a short day `stuck`.**

- Input: a sound reply for 2026-03-01 alone, with one record and `<resumptionToken completeListSize=""/>`.
- Right: that day is complete. The reply is under the cap, and NOTES.md (Paging) says that such a size
  is ignored, as it is on a list of two pages.
- Got: `stuck`, and "2026-03-01 alone fills a reply", which is untrue. A longer range is halved, also for
  `unknown`, or for `" 2 "` with two records. src/reply.tests expects this of `many`, so the note may be
  what's wrong.

### For the owner to decide
These follow the written rules, but could hurt. I saw each of them.

A wrong catalog, with no warning:
- If `cap` is 100 and the catalog silently stops at 3, the range is 100.0% complete.
- A record that's skipped between pages is missed without `completeListSize`. It's missed with it too, if
  another record joins the list meanwhile and makes up the count. README.md only gives the first case.
- Under `renamed`, an old identifier that's reported deleted on the day that the new one is stamped
  withdraws the thesis. This is the open question in NOTES.md.
- A thesis that's withdrawn and restored under one day's datestamp stays withdrawn.
- A `noRecordsMatch` with no dates completes whatever range its file is named for.
- If `reported_url` is a common default, such as `http://localhost:8080/oai`, another campus's misfiled
  reply with that address completes this one's dates.
- A record that's taken out of memory.json by hand is gone, and its dates stay complete.

A wrong catalog, with a warning:
- A copy that's stamped 2037 stays listed after the thesis is withdrawn in 2027.

A harvest that doesn't finish:
- A clock that's slow, but within its error, keeps the last day `unanswered` until it catches up. At 01:00
  UTC, with a clock three hours slow, README.md's loop repeats one request with no warning.
- A range also stays `unanswered`, with no warning, if the catalog repeats a later `from` than was asked
  for, or adds `resumptionToken=""` to its `<request>`.
- A day with exactly `cap` records and no token stays `stuck`, even with `follow_tokens`.
