# Reviews

## 2027-01-08, at 009261f

### What I tried
All of it was on the built program.

- 600 random harvests of nine days each, with edits, withdrawals, slow and fast clocks, three kinds of
  paging, expired tokens, and cut, empty and late replies. Each that ended had exactly its campus's theses.
- Extreme dates and list sizes, deep, doubled and nested XML, a cut at every byte, odd text and file
  names, links, a pipe, the program's own reports as replies, bad settings and a damaged memory.
- Eight runs at once, 800,000 records under `renamed` (8 s), and over seven months of a list that's
  fetched daily (about 1 s a run). I didn't try a kill or a power cut.

Nothing panicked, no collected record was lost, and I found no bug in `renamed`.

### Bugs, worst first
Unless it says otherwise, the campus is this one, and the run has `--now 2027-01-08T09:00:00Z`:

    {"name": "j", "url": "https://j.example/oai", "since": "2026-01-01", "cap": 3, "follow_tokens": true}

**1. A later page that repeats its list's dates, and not its token, completes the whole range alone.**

- Input: `2025-12-31_2027-01-07.xml` is a sound reply for that range, sent at 08:00, with three records and
  `<resumptionToken completeListSize="9">t</resumptionToken>`. `2025-12-31_2027-01-07_page2.xml` is:

      <OAI-PMH><responseDate>2027-01-08T08:30:00Z</responseDate>
      <request verb="ListRecords" metadataPrefix="oai_dc" from="2025-12-31" until="2027-01-07">https://j.example/oai</request>
      <ListRecords><record><header><identifier>d</identifier><datestamp>2026-03-01</datestamp></header>
      <metadata><dc><title>T</title></dc></metadata></record></ListRecords></OAI-PMH>

- Right: 0.0%, and two `capped` requests. The list fails, so page 1 counts as capped (README.md, Paging),
  and pages complete a date only if all of one list was read (NOTES.md, rule 1).
- Got: the warning that the list has failed, but **100.0% and no requests, with 4 theses of 9**. The next
  run exits with 0, and turning `follow_tokens` off reopens nothing.
- So does `<error code="noRecordsMatch"/>` in place of that `<ListRecords>`, with 3 theses of 9. So does
  such a `_page3.xml` with no other file and `follow_tokens` false, and then nothing warns at all.

**2. A fallen clock goes unnoticed if the reply that shows it is a later page.**

- Input: complete the campus with one whole reply. Then, with `--now 2027-01-11T09:00:00Z`, answer
  `2027-01-06_2027-01-10.xml` with three records and the token `t`, sent at 08:00 that day. Answer
  `_page2.xml` with a sound last page that repeats `t`, but whose `responseDate` is `2026-06-01T00:00:00Z`.
  Run, replace it with the same page sent at 08:50 on 2027-01-11, and run again.
- Right: a warning that the clock is far behind, and the dates around 2026-06-01 open again. Theses that
  were saved meanwhile are stamped there (NOTES.md, rule 3). README.md only excuses a clock that's mended
  between two replies. A reply with that `responseDate` and a range does warn, and leaves 39.0% complete.
- Got: no warning, exit code 0 each time, and 100.0% at the end. Those dates are never asked for again.

**3. A catalog whose every reply is cut or damaged is flooded with requests.** Each case has 200 theses,
`since` 2012-01-01 and `cap` 100, and follows README.md's loop.

- Input A: the catalog ignores dates, and each reply is cut after 3,000 bytes, or has one Latin-1 byte in
  its 11th record. Got: 512 requests in round 19, and 5,485 in every round from the 27th, all for the
  same records.
- Input B: the catalog heeds dates, but prints a PHP warning after each `</OAI-PMH>`, even for
  `noRecordsMatch`. Got: all 200 theses by round 5, yet 0.0%, and again 5,485 requests a round. With
  `granularity` set to `second`, round 31 has 49,152 requests, the run takes a minute, and both still grow.
- Right: stop halving when that can't help, and let the loop end. Each step follows README.md's rule for
  a range that's interrupted twice, but none is ever `stuck`. The owner has already had the same flood
  mended for capped replies that ignore dates.

**4. A `completeListSize` that isn't a number leaves a short day `stuck`.**

- Input: a sound reply for 2026-03-01 alone, with one record and `<resumptionToken completeListSize=""/>`.
- Right: that day is complete. The reply is under the cap, and NOTES.md (Paging) says that such a size
  is ignored, as it is on a list of two pages.
- Got: `stuck`, and "2026-03-01 alone fills a reply", which is untrue. A longer range is halved, also for
  `unknown`, or for `" 2 "` with two records. src/reply.tests expects this of `many`, so the note may be
  what's wrong.

### For the owner to decide
These follow the written rules, but could hurt. I saw each of them.

A wrong catalog, with no warning:
- If `cap` is 100 and the catalog silently stops at 3, the range is 100.0% complete.
- A record that's skipped between pages is missed without `completeListSize`. It's missed with it too, if
  another record joins the list meanwhile and makes up the count. README.md only gives the first case.
- Under `renamed`, an old identifier that's reported deleted on the day that the new one is stamped
  withdraws the thesis. This is the open question in NOTES.md.
- A thesis that's withdrawn and restored under one day's datestamp stays withdrawn.
- A `noRecordsMatch` with no dates completes whatever range its file is named for.
- If `reported_url` is a common default, such as `http://localhost:8080/oai`, another campus's misfiled
  reply with that address completes this one's dates.
- A record that's taken out of memory.json by hand is gone, and its dates stay complete.

A wrong catalog, with a warning:
- A copy that's stamped 2037 stays listed after the thesis is withdrawn in 2027.

A harvest that doesn't finish:
- A clock that's slow, but within its error, keeps the last day `unanswered` until it catches up. At 01:00
  UTC, with a clock three hours slow, README.md's loop repeats one request with no warning.
- A range also stays `unanswered`, with no warning, if the catalog repeats a later `from` than was asked
  for, or adds `resumptionToken=""` to its `<request>`.
- A day with exactly `cap` records and no token stays `stuck`, even with `follow_tokens`.

## 2027-01-08, second review, at 89aaa42

### What I tried
I looked where the review above didn't, on the built program. Its four bugs are still open.

- A kill, a full disk and a disk error at each of a run's file operations: 525 runs. No file was torn, and
  the next run always wrote the same files. I saw each save synced, but didn't cut the power.
- 800 random harvests in which `cap`, `granularity`, `clock_error_hours` and `follow_tokens` change midway,
  the campus's clock falls by up to 150 days, and our own is up to 300 days off. About half began under an
  older version (saved/0003 or 0004). I set aside 32 whose last fall no reply had shown. The other 768 had
  exactly their campus's theses, and only stayed `stuck` where a request held exactly `cap` records.
- Awkward catalogs under `second`, a clock that's reset to 2000 and stays there for 200 rounds (5 s a run by
  then), and a catalog that ignores dates for a year and is then mended.
- Settings that are mistaken and then corrected, links in place of the folder's own files, a stray file of
  2 GB, UTF-16, a DOCTYPE, and a file name that isn't UTF-8.

Nothing panicked, and no collected record was lost.

### Bugs, worst first
They're numbered on from those above. The campus is this one, with the changes that each bug gives:

    {"name": "j", "url": "https://j.example/oai", "since": "2026-01-01", "cap": 3}

**5. If a clock falls to before `since`, what it stamps is never asked for, though the warning says that
those dates are open again.** A server whose clock is reset by a power cut usually falls that far.

- Input: complete the campus at `--now 2027-01-08T09:00:00Z`, with one thesis, `a`, stamped 2026-03-01. The
  clock is reset to 2000-01-01, and under that datestamp the campus adds `b` and withdraws `a`. At
  `--now 2027-01-09T09:00:00Z`, answer `2027-01-06_2027-01-08.xml` with a `noRecordsMatch` that repeats those
  dates, and whose `responseDate` is `2000-01-01T05:00:00Z`. Mend the clock, and follow README.md's loop
  on 2027-01-11.
- Right: 2000-01-01 is asked for, or else the run says that it won't be, and that `since` has to be lowered.
  NOTES.md says that "every date that it could have stamped is opened again", and the reply shows that date.
- Got: "the dates that it may have stamped are open again", but the only request starts at 2025-12-31.
  Then **100.0% and exit code 0, with `b` missing and the withdrawn `a` still listed**.
- With `since` set to 1999-01-01, `b` is collected, and the run warns that the datestamp of `a` went back.
  Nothing tells the user to do that.

**6. Under `second`, a catalog that ignores dates is still flooded.** Unlike in bug 3, every reply is sound.
Both cases have `since` 2012-01-01, `cap` 100 and `granularity` `second`, and follow README.md's loop from
`--now 2027-01-08T09:00:00Z`. Each reply repeats the dates that were asked for.

- Input A: 200 theses were loaded in one batch, a second apart from 2019-07-15T10:00:00Z. The catalog
  answers every request with the first 100. Got: **97,926 requests after round 28, whose run took 143 s**,
  and they were still doubling. All but 46 were `capped`, and the 98,441 replies so far had the same records.
- Input B: 150 theses are stamped 2019-07-15. The catalog takes times, but searches by whole days. Trying
  `second` is a natural thing to do when that day is `stuck`. Got: 27 rounds with exit code 0 and no
  warning. After round 28 there were 63,321 requests, and the run took 59 s.
- Right: a few `stuck` requests and a warning, as under `day`, where A ends with 18 and B with 1. The owner
  had this flood mended at 512 requests. Each step follows NOTES.md, since the records lie within the clock
  error of each range. Going back to `day` ended A's flood.

### For the owner to decide
These follow the written rules, but could hurt. I saw each of them.

A wrong catalog, with no warning:
- If `set` is forgotten at first and then added, the articles that were collected meanwhile stay in
  catalog.csv as theses. No setting takes them out.
- `renamed` holds one move. After a second one, a thesis that was seen under all three identifiers has two rows.

A wrong catalog, with a warning that doesn't say so:
- If `reported_url` lets in another campus's misfiled reply, correcting it reopens nothing. That file is then
  skipped as another catalog's, but its dates stay complete, and its records stay listed.
- If a catalog whose clock has fallen answers `badArgument`, since the dates are in its future, the fall
  isn't noticed, though the error's `responseDate` shows it. A thesis that's saved meanwhile is missed at 100.0%.

A harvest that doesn't finish:
- For the clock error after a fall is seen, README.md's loop can't end, even once the clock is mended. For
  8,000 theses, it fetched all 127 ranges in every round for 24 hours, at 0.0%, with no warning after the first.
- If our own clock says 2037 in the run that reads page 1, the seven days' wait for page 2 runs from then.
  That page was still being asked for 400 days after our clock was mended.
- If one campus's `replies/NAME` is a link, say to a flash drive, the run stops for every campus. It says why.

A false alarm:
- A range that's fetched by hand, with an `until` months ahead, warns that the campus's clock is far behind.

## Since then
Bugs 1, 2, 3, 5 and 6 are mended, and so is the `badArgument` from a fallen clock. Bug 4 is still open.
