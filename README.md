# Thesis Harvest Without Gaps

`harvest` builds one catalog of theses from campuses whose connections drop and whose catalogs cap
their replies. Each run reads the reply files that have arrived, remembers which date ranges are
complete, and plans the next requests. The catalogs speak OAI-PMH (`ListRecords`, `oai_dc`). It uses
no network itself, so replies can come by curl, by mail or on a flash drive, in any order.

## Try it

    stet build
    cp -r example tmp/demo
    tmp/main tmp/demo --now 2027-01-08T09:00:00Z

This prints:

    campus   theses  withdrawn  complete  requests
    jimma         2          1     50.1%         1
    gondar        1          0      0.0%         1
    hawassa       0          0      0.0%         1

Jimma's first reply hit its cap, and one half has come since, with an edit and a withdrawal.
Gondar's was cut off in its second record. Hawassa hasn't answered. In real use, leave out `--now`.

## The folder

| File | |
|-|-|
| `campuses.json` | You write this, as in [the example](example/campuses.json). |
| `replies/NAME/` | Put each campus's replies here, under any names. After a run has read them, they can be deleted. |
| `memory.json` | All that has been collected. Back it up. |
| `catalog.csv` | The union catalog, without the withdrawn theses. |
| `coverage.svg` | A bar for each campus. In a browser, point at a part of it to see its dates. |
| `requests.tsv` | A line for each request: the file to save, the URL, and `unanswered`, `interrupted`, `capped` or `stuck`. |

To fetch the requests, run this in the folder, and then run `harvest` again. Repeat until the list
is empty or all `stuck`, and after that once a day. Keep the files that are cut short.

    while read -r file url reason; do curl -sSL -m 600 -o "$file" "$url"; done < requests.tsv

| Setting | |
|-|-|
| `name` | Lower-case letters, digits and hyphens. |
| `url` | The catalog's OAI-PMH base address. |
| `since` | The earliest datestamp to collect. |
| `cap` | The most records in one reply, at least 2. **If unsure, guess low:** a catalog that silently stops below this number looks complete. Lowering it later reopens those ranges. |
| `granularity` | `day` (the default) or `second`, if the catalog takes times. |
| `clock_error_hours` | How far its clock may be off, or be set back: 0 to 8760, and 24 by default. Requests overlap by this much. |
| `set` | The OAI set that holds the theses, if any. |
| `reported_url` | The address that its replies give, if that isn't `url`. Other catalogs' replies are refused. |

A capped range is halved, and so is one that's interrupted twice. A single day (or second) that
fills a reply is `stuck`. It stays open until the campus raises its cap, and you raise `cap`.

The exit code is 0 if all is well, 1 if the files were written but there are warnings on standard
error, and 2 if the run couldn't finish.

## What's proved

- A date that's due is complete only if a reply for it was read as whole, was under the cap, and was
  both sent and first read at least the clock error after it, with no sign since then that the
  campus's clock fell back. Such a reply is also enough, unless it's for another set or is just as
  long as an earlier cap. Every other date that's due is inside a planned request.
- A file that the XML reader finds broken is never read as whole.
- A copy of a record never replaces one with a later datestamp, and a withdrawn thesis is only
  revived by a copy with a later datestamp than the withdrawal.
- The same records give the same catalog entries in any order, however often each comes.
- The reports are only written after the memory has been saved.

## What's only tested

- Reading the replies, including noticing a cut at any byte or a resumption token, and whose they are.
- Which dates are due, where ranges are split, and that a harvest ends with nothing missed. These
  run against simulated campuses with edits, wrong clocks, and capped, cut, lost and late replies.
- What's written in the memory, the catalog, the chart and the list of requests.
- That a kill, a power cut, a failing disk or two runs at once lose nothing.

It hasn't been tried against a live catalog.
