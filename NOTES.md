# Notes

## Open questions
- **What do the catalogs speak?** The spec doesn't say. This takes OAI-PMH 2.0 with Dublin Core, as
  DSpace, EPrints and Koha serve it. The program plans requests, and something else fetches them.
- **Can a withdrawn thesis come back?** Here it can, but only by a copy with a later datestamp than
  the withdrawal. One that's withdrawn and restored under one datestamp stays withdrawn.
- **Which copy is newer, if the campus's clock went back between two edits?** Here the datestamp
  decides, since trusting the later reply would let a restored backup revive withdrawn theses.

## Rules that must always hold
1. A range is never marked complete on the strength of a capped, interrupted or damaged reply.
2. There are no gaps: every date that's due is either complete or in the next list of requests.
3. A date isn't complete while a wrong clock could still stamp a record with it.
4. An older copy of a record never overwrites a newer one or revives a withdrawn thesis.
5. The same replies give the same catalog in any order, however often each is read.
6. A crash, a power cut or a second run at the same time never loses what was collected.
