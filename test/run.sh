#!/bin/sh
# Tests the built program, $PROGRAM, with the real clock. It runs in an empty folder.
set -e

echo '[{"name":"jimma","url":"https://etd.example/oai","since":"2015-01-01","cap":100}]' \
  > campuses.json
"$PROGRAM" . > summary
grep -q '^jimma  *0  *0  *0.0%  *1$' summary
grep -q 'from=2014-12-31' requests.tsv
test -d replies/jimma

"$PROGRAM" --help | grep -q usage

# The example in README.md.
cp -r "$(dirname "$0")/../example" demo
"$PROGRAM" demo --now 2027-01-08T09:00:00Z > summary
diff - summary <<'END'
campus   theses  withdrawn  complete  requests
jimma         2          1     50.1%         1
gondar        1          0      0.0%         1
hawassa       0          0      0.0%         1
END
sed -n '/^    campus  /,/^$/s/^    //p' "$(dirname "$0")/../README.md" | diff - summary
grep -q 'Shade trees and coffee yield' demo/catalog.csv
grep -q 'Interrupted: 2026-01-01 to 2027-01-06' demo/coverage.svg

# README.md's fetch loop leaves an empty file when no byte comes, even over an earlier try's.
curl() { return 28; }
fetch_loop=$(grep 'while read' "$(dirname "$0")/../README.md")
(cd demo && eval "$fetch_loop") || test $? = 28
"$PROGRAM" demo --now 2027-01-08T09:00:00Z > summary 2> warnings || test $? = 1
grep -q '^gondar .* 2$' summary
grep -q '^hawassa .* 2$' summary
