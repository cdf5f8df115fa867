#!/bin/sh
# Tests the output and exit codes of the built program, $PROGRAM. It runs in an empty folder.
set -eu

printf 'first = title\nbibliography = italic(title) "."\n' > style
printf '[{"id": "a", "title": "Tides"}]' > references.json
printf 'Seas rise [@a].\n' > paper.md
printf 'Seas rise.[^1]\n\n[^1]: Tides.\n\n# Bibliography\n\n*Tides*.\n' > expected
"$PROGRAM" style references.json paper.md > out
diff expected out

printf '[@b]\n' > paper.md
code=0
"$PROGRAM" style references.json paper.md > out 2> err || code=$?
[ "$code" = 1 ]
[ ! -s out ]
grep -qF "paper.md:1: error: @b isn't in the references" err
