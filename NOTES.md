# Notes

## Rules that must always hold
1. A range is never marked complete on the strength of a capped, interrupted or damaged reply, or
   an empty file, whatever its name. A later page only completes dates as part of a finished list,
   whose every page, from first to last, was read in full.
2. There are no gaps: every date that's due is either complete or covered by the next list of requests.
   A `stuck` range is never complete, so it never drops out of them.
3. A date isn't complete while a wrong clock could still stamp a record with it. If any kind of reply
   shows that a campus's clock fell, the run warns of it.
4. An older copy of a record never overwrites a newer one or revives a withdrawn thesis.
5. The same replies give the same catalog in any order, under any names, however often each is read.
6. A crash, a power cut or a second run at the same time never loses what was collected. A damaged
   memory.json stops the run, and is never overwritten.
7. No two of a campus's rows have the same identifier, and none starts with its `renamed.from`. That
   setting changes only its own campus's rows and counts, and leaves no trace once it's corrected or
   taken out.

## Other rules
These are the ones that neither SPEC.md nor README.md gives.

### Records
- A record is known by its campus and its identifier, so a thesis held at two campuses has two rows.
- Among copies with one datestamp, a withdrawal wins, then the reply sent later, then the greater text.
  That goes for a renamed thesis too, and neither of its identifiers is preferred.
- The run warns, once, if two copies were sent in the opposite order to their datestamps. A copy that's
  stamped far in the future outlasts every edit and withdrawal until then.
- Under `renamed`, warnings and lists of pages go by the identifiers that the catalog sent. So a list that
  has a thesis under both doesn't fail, and nothing warns if its datestamp went back from one to the other.
- The catalog is in the order of campuses.json, and then by identifier. It leaves out abstracts, joins
  repeated fields with "; ", and puts a ' before a cell that a spreadsheet would run as a formula.
- Tags inside a field are dropped, and their text is kept. One in an identifier makes it unreadable.

### Damaged and capped replies
- Sound XML still counts as damaged if it has an error, an unreadable record, a second list, stray text
  or an unknown element outside its records, or a record, token or error inside a record. Only the first
  list's own records are used, and not one with two headers, identifiers, datestamps or sets of metadata,
  or with a record, token or error in its header or its thesis's metadata.
  An error with a code other than `noRecordsMatch` makes the whole file unusable.
- A token that promises more caps a sound reply, whether it's in the list or beside it. So does a
  `completeListSize` that isn't a whole number, except in a list that's followed, where it's ignored.
- A reply that's just as long as an earlier cap counts as capped, unless it was sent at least the clock
  error after a run read a reply under a higher cap, and an earlier run read a longer reply. So a raised
  cap isn't taken on trust. The same goes for a list's last page, if it has no token: raising `cap` doesn't
  finish a list that failed for that, and lowering it may reopen one.

### Which range a reply answers
- A reply answers only the range that its own `<request>` gives, except for the `noRecordsMatch` that takes
  its file's name. That one gives no warning, even under another set, where it completes nothing. It keeps
  the set that it was first read under, even if its address was refused then.
- A file's name only gives a range if it's exactly as requests.tsv writes one, in days or in seconds.
- A reply under a later page's name is treated as if it repeated no dates, whatever `follow_tokens` is, and
  its records are kept. That name never gives a range to complete or halve.
- If a campus takes days, and a reply's `until` stops before its day's last second, that day stays
  open. Each such reply warns once.

### Halving and stuck ranges
- A request's overlap is the clock error, rounded up to whole days unless the catalog takes seconds. Inside
  a range that's being split, it shrinks to about an eighth of that range, and at last to nothing.
- A range that's halved for a timeout stays so once the file is deleted, and its halves are `interrupted`.
  That holds for each `set` and `url` that the file was read under, and for a range that's `stuck` for its
  interrupted replies. The file says nothing about the clock. One for 90 days or fewer only warns.
- "Most records are from outside" means that more than half of them lie outside the range by more than
  the clock error.
- A stuck request shrinks as its dates are completed, and days that fall due meanwhile join the last one.
- A reply with text after its closing tag counts as capped if it's full. Nor is it stuck for that text if
  a token promises more.
- Under `second`, the same records may come in any order, and the other range may be of any length.
  Its reply is out of date once a later run reads a sound one with other records for some of its dates.
  It then keeps no range stuck whose own reply is read in that run or after.
- A range that's stuck for the same records isn't halved for one cut reply, but asked for again as
  `interrupted`.
- A range isn't stuck for the same records, and is halved, if its reply broke off after just the records
  that a whole reply under the cap has had. More may follow the cut, and halving reaches them. In every
  other case the rules for `stuck` come first, even where halving would have finished the harvest.

### Clocks
- A reply dated more than the overlap before the end of its range shows that the campus's clock fell back,
  and warns of that once. Any reply from the campus's address can, if its date and `<request>` can be read:
  a later page, an error, or one with no dates or for another set. If it repeats no dates, it's judged by
  the range in its name, which isn't completed or halved for that.
- The clock may have been that far behind ever since the two clocks last agreed, so every date that it could
  have stamped is opened again. Those are completed only by replies that are sent at least the clock error
  after that run.
- A campus has one warning to lower `since`. It advises the start of the year of the earliest such reply.

### Paging
- Pages are remembered while `follow_tokens` is false too, so turning it on follows, or completes, what was
  read. Until then, each `stuck` warning suggests it, unless it's about damage, which paging can't get past.
- A token is read without the spaces around it. If a reply has several, the first that isn't empty is
  followed.
- An earlier copy of a page that comes late replaces the later one, and may reopen a finished list.
- A page's name may be in days or in seconds. The page counts for each `set` that it was read under,
  and not at all if it names another.
- A file with no heading, such as an empty one, isn't one of a page's three cut replies, and nor is
  the same reply read again. The seven days end such a wait. They run from the last run that read a
  new page of the list.
- A list began at its page 1's date, or at the clock error after the run that read it, if that's
  earlier. Of two that began together, the one with the shorter range is the later.
- If the list that began last fails, an earlier list for the same dates isn't taken up again: those
  dates are halved, or `stuck`. The earlier list still completes them if its pages come.
- Lists for the same range share their files' names. So a late page of an earlier one fails the current
  one, as "doesn't repeat the token". Its own page still outranks that.
- A list isn't followed if it could complete no open date. Then it can't fail by waiting. Nor does it
  fail by a reply that was sent once a later list for the same range had begun.
- The "later day" is one after the day when the failed list began, for whichever reason its dates are
  `stuck`. Until then, another page 1 for them counts as capped. A list for a wider range is still followed
  for its other dates.
- A list that a good page revives, and that's followed again, warns again if it fails again.

### Warnings and the memory
- An unusable or misplaced file, or one that gives no range, is reported on every run until it's
  removed, and so is a fault in a later page, unless the file answers a list's token. Other faults in a
  reply are reported once, and a cap or a mere cut only shows in the reports. Names that start with a
  dot are ignored.
- A campus that's taken out of campuses.json leaves the reports, but stays in the memory. Its replies
  aren't read or reported meanwhile.
- A memory.json in the layout of saved/0003, or any later one, opens. No earlier one is in use. If a later
  page completed its list's range alone in one, those dates are opened again. A fall that an older version
  overlooked is only noticed if that reply's file is still there.
