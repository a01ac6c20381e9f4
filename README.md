# Thesis Harvest Without Gaps

`harvest` is a command that builds one catalog of theses from several campuses. It's made for campuses
whose connections drop, and whose catalogs cap the number of records in a reply. Those catalogs have to
speak OAI-PMH with Dublin Core (`ListRecords`, `oai_dc`).

The command uses no network itself. It writes a list of requests, and you bring the replies, by curl, by
mail or on a flash drive, in any order. Each run reads the replies that have arrived, applies their edits
and withdrawals, remembers which date ranges are complete, and asks for the rest.

## Try it

Run these commands in this project's folder. The first one builds `harvest`, as the file `tmp/main`.

    stet build
    cp -r example tmp/demo
    tmp/main tmp/demo --now 2027-01-08T09:00:00Z

The last one prints this summary:

    campus   theses  withdrawn  complete  requests
    jimma         2          1     50.1%         1
    gondar        1          0      0.0%         1
    hawassa       0          0      0.0%         1

Jimma's first reply hit its cap, so its range was halved. One half has come since, with an edit and a
withdrawal. Gondar's reply was cut off in its second record, and Hawassa hasn't answered. You'll find the
catalog, the chart and the next requests in `tmp/demo`. The option `--now` sets the time, so that the
example always gives the same result. Leave it out in real use.

## Run a harvest

First copy `tmp/main` to a folder on your PATH, under the name `harvest`. Then make an empty folder for
the harvest, and do these steps in it.

1. Write `campuses.json`, with an entry for each campus, as in [the example](example/campuses.json).
   Each entry needs `name`, `url`, `since` and `cap`, which [Settings](#settings) explains.

2. Run the command. It writes `requests.tsv`, which at first asks each campus for all of its dates.

       harvest .

3. Fetch the requests. Keep the files that are empty or cut short, since the next run learns from them.

       while read -r file url reason; do curl -sSL -m 600 "$url" > "$file"; done < requests.tsv

4. Run `harvest .` again, and read any warnings. It takes in the replies, and replaces `requests.tsv` with
   requests for what's still missing.

5. Repeat steps 3 and 4 until `requests.tsv` is empty, or every line in it ends with `stuck`. The theses
   are then in `catalog.csv`. [When a range is stuck](#when-a-range-is-stuck) says what to do about those
   lines, and [Limits](#the-loop-may-not-end) says when this loop may not end.

6. From then on, do steps 2 to 5 once a day, to collect new theses, edits and withdrawals. A day falls due
   once the campus's clock error has passed since its end, in UTC.

The exit code is 0 if all is well, 1 if the files were written but there are warnings on standard
error, and 2 if the run couldn't finish.

## The folder

| File | What it's for |
|-|-|
| `campuses.json` | You write the campuses' settings here. |
| `replies/NAME/` | Each campus's replies go here, under the names that `requests.tsv` gives. You can delete them once a run has read them. |
| `memory.json` | This holds all that has been collected, so back it up. |
| `catalog.csv` | This is the union catalog, without the withdrawn theses. |
| `coverage.svg` | This chart has a bar for each campus. In a browser, point at a part of a bar to see its dates. |
| `requests.tsv` | Each line gives the file to save, the URL to fetch, and why it's asked for: `unanswered`, `paging`, `interrupted`, `capped` or `stuck`. |

**Don't rename the replies, or deliver them after the campus's `set` has changed.** A `noRecordsMatch`
reply that repeats no dates answers the range in its file's name. If it names no set either, it
counts for the one that the campus has when the file is first read. So under another name or set,
it would complete dates that it says nothing about. While the campus takes seconds, a name in days
leaves its last day open, since the catalog may have searched only that day's first second.

## Settings

| Setting | What it gives |
|-|-|
| `name` | The campus's name, in lower-case letters, digits and hyphens. |
| `url` | The catalog's OAI-PMH base address. |
| `since` | The earliest datestamp to collect. |
| `cap` | The most records in one reply, at least 2. **If unsure, guess low:** a catalog that silently stops below this number looks complete. Lowering it later reopens those ranges. |
| `granularity` | `day` (the default) or `second`, if the catalog takes times. A run advises `second` if the catalog ends a request's last day early. |
| `clock_error_hours` | How far its clock may be off, or be set back: 0 to 8760, and 24 by default. Requests overlap by this much. |
| `set` | The OAI set that holds the theses, if any. |
| `reported_url` | The address that its replies give, if that isn't `url`. Other catalogs' replies are refused, unless they give the same address. |
| `follow_tokens` | `true` to follow its resumption tokens, as [Paging](#paging) says. It's `false` by default. |
| `renamed` | How its identifiers changed when it moved, such as `{"from": "oai:192.0.2.7:", "to": "oai:etd.example.edu.et:"}`. Both are required, and neither may be empty or start with the other. See [When a catalog moves](#when-a-catalog-moves). |

Changing a campus's `set` or `url` opens all of its dates again, and keeps its records. If the catalog has
only moved, give its old address as `reported_url` to keep the dates complete.

## When a range is halved

A reply is capped if it has `cap` records or more, or if it's sound and a resumption token in it promises
more. Otherwise it's interrupted if it's cut short or damaged. Either way its dates stay open, and its
finished records are kept, up to the first fault in its XML.

A capped range is halved, and so is one that's interrupted twice. A range of over 90 days is halved
at once if it times out: the file that `requests.tsv` names is empty, isn't an OAI-PMH reply, or has
no readable heading.

## When a range is stuck

A range is `stuck` when halving it wouldn't help. It stays open and is still asked for, and each run says
why it's stuck. Once a later reply for it doesn't have that trouble, the ordinary rules apply again.

A single day (or second) that fills a reply is `stuck`. It stays open until the campus raises its cap,
and you raise `cap`. If it's still stuck two days later, it may hold just as many records as the old
cap: fetch a wider range by hand. A range is also `stuck`, and isn't halved, if most of its capped
reply's records are from outside it. It stays open until the campus mends its catalog, and a later reply
that's cut short doesn't free it. If the catalog offers resumption tokens, `follow_tokens` can collect
both kinds.

A range that's interrupted twice is `stuck` too, and isn't halved, if:

- most of its latest reply's records are from outside it;
- that reply isn't capped, and its only fault is what follows its closing tag, such as a PHP warning; or
- it's a single day (or second).

Under `second`, a range of a day or less that would be halved is `stuck` instead, if its reply has the
same records as the reply for a range that doesn't overlap it. That means at least one record, and the
same identifiers and datestamps. Such a catalog ignores dates, or searches by whole days.

## When a campus's clock falls back

If any reply shows that a campus's clock fell back, the run warns, and the dates that it may have
stamped are open again. Those before `since` aren't asked for. So if the reply is dated before `since`,
as after a reset to 2000, every run warns until you lower `since` to reach it.

## Paging

While `follow_tokens` is true, a sound reply that gives a range and offers a token is page 1 of a list,
even if it ignores dates. Its range isn't halved. Instead, `requests.tsv` asks for the next page, in a
file such as `2019-07-15_2019-07-15_page2.xml`, with the reason `paging`. Each round of fetching brings
one page, and tokens expire, so repeat the rounds promptly.

That one request stands for the open dates that the list could complete, and other dates get their
own. For each date, only the list that began last is followed.

A reply is the next page if it's in that file, is from the campus's address, was sent no earlier than
the page before, is sound, and repeats the token. Of two, the earlier counts. Pages may be read in any
order, over several runs, and then deleted. A page with an empty token, or none, ends the list. Its
range is then complete, as if everything had come with page 1. Turning the setting off reopens it.

A list fails, with one warning, if:

- the answer to its token is an error, even `noRecordsMatch`, or is sound but doesn't repeat the token;
- three replies for one page are cut short or damaged;
- a token is offered twice in it, or an identifier comes twice;
- it ends with fewer records, counting withdrawn ones, than any page's `completeListSize`;
- its last page has `cap` records or more, and not even an empty token; or
- it's still being followed seven days after the run that read its latest page.

Its records are kept, and page 1 then counts as a capped reply. If that leaves its dates `stuck`, they're
only followed again from a page 1 that's dated on a later day, in UTC. A good page always outranks an
error, a cut or a wait for that page.

## When a catalog moves

Identifiers usually hold their catalog's address, so after a move each thesis is listed twice. With
`renamed`, an identifier that starts with `from`, letter for letter, names the same thesis as the one
that has `to` in its place. That thesis is counted once, and has one row, under its new identifier, even
if only the old one has been seen. Its newest copy is used, and a withdrawal under either identifier
withdraws it, unless the other has a later datestamp.

The setting takes effect at the next run, also for what was collected before, with nothing to fetch
again. The memory keeps the identifiers as they were sent, so a mistake leaves no trace once it's
corrected or taken out.

**Leave `renamed` out if the catalog reports its old identifiers as deleted.** With it, those reports
would withdraw the theses, unless their new identifiers have later datestamps.

## Limits

### The catalog can be wrong

- A complete range isn't asked for again. So the program doesn't notice a thesis that's dropped with no
  report of its deletion, a backdated record, or a clock that falls far back and is mended between two
  replies. What a fast clock stamps waits until that date falls due.
- A clock that fell may have stamped dates a little before that of the reply which showed it. If only
  those are before `since`, nothing advises lowering it.
- Records that came under a wrong `set` or `reported_url` stay listed after you correct the setting.
- If campuses share a `reported_url`, such as `http://localhost:8080/oai`, a reply that's filed under
  the wrong one is let in, and completes that campus's dates.
- `renamed` holds one move. After a second, a thesis that was seen under all three identifiers has two rows.
- A record that the catalog skips between pages is missed if there's no `completeListSize`. It's missed
  even with one, if another record joins the list and makes up the count.

### A range can stay stuck

- A reply is only read as far as its first bad byte. So if the campus takes days, one such byte can cost
  the rest of that day's records.
- A day with exactly `cap` records and no token stays `stuck`, even with `follow_tokens`.
- A catalog that prints a warning only after its longer replies stays `stuck`, though halving might have
  finished it.
- So may one that searches by whole days under `second`, if its replies are cut and its clock error is
  under 24 hours, or if it offers tokens below `cap` that aren't followed.

### The loop may not end

- It doesn't end while a campus's slow clock has yet to reach the time when a day fell due. That day stays
  `unanswered`, with no warning.
- Nor does it end for the length of the clock error after a run has seen a clock fall, even if that clock
  is mended. In both cases, stop and come back later.

These catalogs can still be flooded with requests, since their ranges go on being halved:

- One whose replies break off before their first record ends, if it also ignores dates or searches by
  whole days. That only stops at a request for each day (or second) that gets such a reply.
- One whose every reply is damaged in another way than those above, as by stray text inside it.
- One that's `stuck` for a trailing warning or for the same records, over a line that also drops. A cut
  reply may not show that trouble, and then its range is halved for good. This grows with each round.
- One that ignores dates, but whose replies differ, as when it shuffles a batch under `second`.
- One that's down, or prints a warning before its XML. That stops at ranges of 90 days.

A flood that an older version began subsides if its reply files are still in the folder. Otherwise it
may last until the campus mends its catalog.

### Other limits

If you make a request by hand with `until` far ahead, the run wrongly warns that the campus's clock is
behind, and may open dates again.

The memory keeps the identifiers on every page. So a list that's fetched again each day, because it
fails or its catalog ignores dates, makes it grow: by about 50 MB a year, for 3,000 records.

## What's proved

A rule that's proved holds for every input, and `stet prove` checks that it still does. A rule that's only
tested has been tried on chosen and random cases, which `stet test --scripts` runs.

The proved rules start from what was read out of each file, and stop short of the reports' text. Finding
the files, reading their XML, dates, names, tokens and fields, telling whose a reply is, and writing the
reports are only tested. So is the fact that a good reply or page *is* accepted.

**Whole replies.** A file is only read as whole if:

- no fault was found in its XML, and it has the closing `OAI-PMH` tag;
- no resumption token in it promises more;
- it has no error, except an empty range's `noRecordsMatch`; and
- every `<record>` in it was read, with its identifier and whether it's withdrawn.

**Complete dates.** A date is only complete if there's a reply for it that:

- is whole and has fewer than `cap` records, or is page 1 of a finished list;
- was both sent and first read at least the clock error after that date; and
- isn't put in doubt by a reply whose date and range show that the campus's clock fell back.

Such a reply is also enough, unless it's for another set or address, may have stopped at an earlier cap,
leaves its last day open (see Names, below), or was set aside as a later page. Raising `cap` completes nothing
from the replies that were already read. Runs stay in order whatever our own clock says. While the
settings stay the same, a clock that's within its error never looks as if it fell back.

It's only tested that every kind of reply shows a fallen clock, later pages and errors included, that this
reopens enough dates and is warned of, and that a catalog is seen to have outgrown an earlier cap.

**Pages.** A list is finished exactly when `follow_tokens` is true, and:

- the memory holds every page, from page 1 to one that offers no more;
- each was read for the campus's set and address;
- each after the first is the earliest that's in the right file, repeats the token, and was sent no
  earlier than the page before;
- no token or identifier comes twice, and no `completeListSize` is over the total; and
- a last page with no token is under the cap.

A page is only remembered if no fault was found in it, it has its closing tag, and all of its records
were read and taken. It doesn't end its list if a token in or beside that list offers more. No error,
cut or wait adds or removes a page.

Whatever is in a file with a later page's name, reading it only completes dates that are in the range
of a finished list. It's only tested that an older memory's later pages are set aside.

**Names.** Only a whole `noRecordsMatch` with no dates and no token takes its range from its file's
name, and never from a later page's name. If it names no set, it counts only for the one that the campus
had when it was first read. While the campus takes seconds, a name in days leaves its last day open,
unless it was read by a version from before that rule. A name never changes which records are taken
from a file. A timeout completes and reopens nothing.

**No gaps.** Each day from `since` falls due once the clock error has passed after it. Every date that's
due is either complete or covered by a request, for its range or for its list's next page. That
includes `stuck` dates, which are never complete. A campus's share is 100.0% exactly when something is
due and all of it is complete. Other percentages are only tested.

**Edits and withdrawals.** A copy of a record never replaces one with a later datestamp. A withdrawn
thesis is only revived by a copy with a later datestamp than the withdrawal, in that run or any later
one. Of two edits with one datestamp, as on the same day, it's only tested that the one sent later wins.

**Any order.** The same replies give a campus the same theses, sorted and without the withdrawn ones,
however the replies are ordered, repeated or spread over runs. This assumes that nothing else changes
`memory.json`.

**Renaming.** Without `renamed`, a campus's theses are just those in the memory. With it, each is there
once, under its new identifier, with its newest copy under either one. No thesis is lost or made up, and
no identifier starts with `from`. So while the setting stays the same, the two rules above hold across
both identifiers. The count of theses is the number that are listed. The count of withdrawn ones is only
tested, and so is the fact that the setting changes no date, list of pages, request or warning.

**The memory.** A run takes the folder's lock before it loads the memory, and a saved memory reads back
as it was. A run never makes it forget a record, a reply's range or a page, never replaces one that it
can't read, and removes no file. The reports are made from the saved memory, and only written after it.

## What's checked on every run

The settings and the memory have to be well formed, with every value in its range. An edit of the
memory that leaves it so isn't noticed.

## What else is only tested

- Tests check where ranges are split, which are `stuck`, and that a harvest ends with nothing missed. They
  run against simulated campuses with edits, wrong clocks, and capped, cut, lost and late replies, and
  against catalogs that time out, repeat no dates, end a day early, ignore dates, search by whole days,
  damage every reply or refuse tokens.
- They check that the catalogs which are `stuck` for damage or for the same records aren't flooded.
- They check which list is followed, when a list that's waiting for a page fails, and when its dates are
  tried again.
- They cut a reply at every byte, to check that the cut is noticed and told from other damage, and that
  the records before it are kept.
- They read back the catalog, the chart, the requests' URLs, the summary and the warnings.
- They check that a kill, a power cut, a failing disk or two runs at once lose nothing, and that a run
  which fails loses no warning.

The program hasn't been tried against a live catalog.

## Finding your way in the code

A run is in `src/folder.stet`. It passes each file to `intake.stet`, which reads it with `reply.stet` and
gives it to the campus's `harvest.stet`. The records go to `catalog.stet`, and a receipt goes to
`ledger.stet`, whose parts in `src/ledger/` decide what's complete or stuck. Then `plan.stet` chooses the
next requests, and `reports.stet` and `chart.stet` write the results.

Each module's tests are beside it. `src/end_to_end/` tests the whole command, with a file for each rule,
and the scripts in `test/` try the built program on harvests of a real size. [NOTES.md](NOTES.md) has the
rules that must always hold, and the finer ones that this page leaves out.
