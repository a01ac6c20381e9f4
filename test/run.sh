#!/bin/sh
# Tests the built program, $PROGRAM, with the real clock. It runs in an empty folder.
set -e

echo '[{"name":"jimma","url":"https://etd.example/oai","since":"2015-01-01","cap":100}]' \
  > campuses.json
"$PROGRAM" . > summary
grep -q '^jimma  *0  *0  *0.0%  *1$' summary
grep -q 'from=2014-12-31' requests.tsv
test -d replies/jimma

"$PROGRAM" --help | grep -q usage
