# Notes

## Rules that must always hold
1. A range is never marked complete on the strength of a capped, interrupted or damaged reply, or
   an empty file, whatever its name. A later page only completes dates as part of a finished list,
   whose every page, from first to last, was read in full.
2. There are no gaps: every date that's due is either complete or covered by the next list of requests.
3. A date isn't complete while a wrong clock could still stamp a record with it.
4. An older copy of a record never overwrites a newer one or revives a withdrawn thesis.
5. The same replies give the same catalog in any order, under any names, however often each is read.
6. A crash, a power cut or a second run at the same time never loses what was collected.
7. No two of a campus's rows have the same identifier, and none starts with its `renamed.from`.
8. `renamed` changes only its own campus's rows and counts, and leaves no trace once it's corrected
   or taken out.
9. If any kind of reply shows that a campus's clock fell, the run warns of it.
10. A `stuck` range is never complete, and never drops out of the requests.

## Other rules
- A day falls due, in UTC, once the campus's clock error has passed since its end.
- The datestamp decides which copy is newer, and only a later one restores a withdrawn thesis. The run
  warns, once, if two copies were sent in the opposite order. A copy that's stamped far in the future
  outlasts every edit and withdrawal until then.
- Among copies with one datestamp, a withdrawal wins, then the reply sent later, then the greater text.
- A record is known by its campus and its identifier, so a thesis held at two campuses has two rows.
- Under `renamed`, a thesis has one row, under its new identifier, and is counted once. Its copies under
  both identifiers are ranked by the rules above, and neither identifier is preferred.
- If a catalog reports its old identifiers as deleted, `renamed` withdraws those theses, unless the new
  identifier has a later datestamp. Taking the setting out lists them again.
- Warnings and lists of pages go by the identifiers that the catalog sent. So a list that has a thesis
  under both doesn't fail, and nothing warns if its datestamp went back from one to the other.
- The catalog is in the order of campuses.json, and then by identifier. It leaves out abstracts, joins
  repeated fields with "; ", and puts a ' before a cell that a spreadsheet would run as a formula.
- Tags inside a field are dropped, and their text is kept. One in an identifier makes it unreadable.
- Every finished record of a capped or interrupted reply is used. Malformed XML is read up to the fault.
- A reply is capped if any resumption token, in its list or beside it, promises more.
- Sound XML still counts as damaged if it has an error, an unreadable record, a second list, stray text
  or an unknown element outside its records, or a record, token or error inside a record. Only the first
  list's own records are used, and not one with two headers, identifiers, datestamps or sets of metadata,
  or with a record, token or error in its header or its thesis's metadata.
  An error with a code other than `noRecordsMatch` makes the whole file unusable.
- A reply with exactly as many records as the cap counts as capped. So does one that's just as long as
  an earlier cap, unless it was sent at least the clock error after a run read a reply under a higher
  cap, and an earlier run read a longer reply. So a raised cap isn't taken on trust, and never completes
  a range by a reply that was already read.
- A whole `noRecordsMatch` whose `<request>` has no `from`, `until` or resumption token answers the
  range in its file's name, with no warning. If it names no set, it counts only for the set (or lack of
  one) that the campus had when it was first read, even if its address was refused then. Under another
  set it completes nothing, and gives no warning.
- While a campus takes seconds, a reply whose range came from a name in days doesn't complete that
  range's last day. One that's in a memory from before this rule stands.
- Any other reply answers only the range that its own `<request>` gives. One under a later page's name
  is treated as if it repeated no dates, whatever `follow_tokens` is, and its records are kept. A page's
  name never gives a range to complete or halve.
- If a campus takes days, and a reply's `until` stops before its day's last second, that day stays
  open. Each such reply warns once, advising that `granularity` be set to `second`.
- A file's name only gives a range if it's exactly as requests.tsv writes one, in days or in seconds.
- A range that's halved for a timeout stays so once the file is deleted, and its halves are
  `interrupted`. That holds for each `set` and `url` that the file was read under. The file completes
  nothing, reopens nothing and says nothing about the clock. One for 90 days or fewer only warns.
- A capped reply causes no split if more than half of its records lie outside its range by more than
  the clock error. Its open dates are `stuck`, and each run warns, until a later reply for them heeds
  its dates. Days that fall due meanwhile join the last stuck request.
- A range that's `stuck` for its interrupted replies goes by the same measure of "outside", and grows or
  shrinks in the same way. A reply with text after its closing tag counts as capped if it's full, or if
  a token promises more. A timeout still halves such a range, if it's over 90 days.
- Under `second`, the same records may come in any order, and the other range may be of any length.
  Its reply is out of date once a later run reads a sound one with other records for some of its dates.
  It then keeps no range stuck whose own reply is read in that run or after.
- A range isn't stuck for the same records, and is halved, if its reply broke off after just the records
  that a whole reply under the cap has had. More may follow the cut, and halving reaches them. In every
  other case the rules for `stuck` come first, even where halving would have finished the harvest.
- A range that's stuck for the same records isn't halved for one cut reply, but asked for again as
  `interrupted`. If it's page 1 of a list that failed, that's only followed again on a later day.
- Inside a range that's being split, the overlap shrinks to about an eighth of that range, and at
  last to nothing.
- The overlap is the clock error, rounded up to whole days unless the catalog takes seconds.
- A reply dated more than the overlap before the end of its range shows that the campus's clock
  fell back. It may have been that far behind ever since the two clocks last agreed, so every date
  that it could have stamped is opened again. Those are completed only by replies that are sent at
  least the clock error after that run.
- That goes for any reply from the campus's address whose date and `<request>` can be read: a later
  page, an error, or one with no dates or for another set. If it repeats no dates, it's judged by the
  range in its name. That range is neither completed nor halved. Each such reply warns of the clock once.
- While `since` is later than the date of a reply that showed a fall, every run warns, and advises the
  start of that reply's year. There's one such warning for a campus, about its earliest reply.
- An unusable or misplaced file, or one that gives no range, is reported on every run until it's
  removed, and so is a fault in a later page, unless the file answers a list's token. Other faults in a
  reply are reported once, and a cap or a mere cut only shows in the reports. Names that start with a
  dot are ignored.
- Changing a campus's `set` or `url` opens all of its dates, and keeps its records. If the catalog has
  only moved, giving its old address as `reported_url` keeps them complete.
- A campus that's taken out of campuses.json leaves the reports, but stays in the memory. Its replies
  aren't read or reported meanwhile.
- A damaged memory.json stops the run, and is never overwritten.
- A memory.json from any version since the review (saved/0003) still opens. No earlier one is in use.
  If a later page completed its list's range alone in one, those dates are opened again. A fall that an
  older version overlooked is only noticed if that reply's file is still there.

### Paging
README.md gives the main rules, which hold while a campus's `follow_tokens` is true.
- Pages are remembered while it's false too, so turning it on follows, or completes, what was read.
  Until then, each `stuck` warning suggests it, unless it's about damage, which paging can't get past.
- A token is read without the spaces around it. If a reply has several, the first that isn't empty is
  followed.
- A `completeListSize` that isn't a whole number is ignored in a list that's followed. Outside one, its
  reply counts as capped.
- An earlier copy of a page that comes late replaces the later one, and may reopen a finished list.
- A page's name may be in days or in seconds. The page counts for each `set` that it was read under,
  and not at all if it names another.
- A last page with no token is capped by the same rules as any reply. So raising `cap` doesn't finish
  a list that failed for that, and lowering it may reopen one.
- A file with no heading, such as an empty one, isn't one of a page's three cut replies, and nor is
  the same reply read again. The seven days end such a wait. They run from the last run that read a
  new page of the list.
- A list began at its page 1's date, or at the clock error after the run that read it, if that's
  earlier. Of two that began together, the one with the shorter range is the later.
- If the list that began last fails, an earlier list for the same dates isn't taken up again: those
  dates are halved, or `stuck`. The earlier list still completes them if its pages come.
- Lists for the same range share their files' names. So a late page of an earlier one fails the current
  one, as "doesn't repeat the token". Its own page still outranks that.
- A list isn't followed if it could complete no open date. Then it can't fail by waiting. Nor does it
  fail by a reply that was sent once a later list for the same range had begun.
- The "later day" is one after the day when the failed list began. Until then, another page 1 for its
  stuck dates counts as capped. A list for a wider range is still followed for its other dates.
- A list that a good page revives, and that's followed again, warns again if it fails again.
