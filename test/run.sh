#!/bin/sh
# Runs the built program, $PROGRAM, in an empty folder.
set -eu

"$PROGRAM" --help | grep -q usage
"$PROGRAM" --help | grep -q resign

# The default match is well-formed XML, and the report agrees with its caption.
"$PROGRAM" --out match.svg
python3 -c 'import xml.etree.ElementTree as tree; tree.parse("match.svg")'
grep -q '>Amber has lost\.<' match.svg
"$PROGRAM" --report | grep -q "^Amber's defeat was certain after beat 15\.$"

# The longest line, with the gaps that took the solver longest of several hundred that were tried.
"$PROGRAM" --line SSSS.SSSSSSSSSSSS.SSSSSSSSSSSSSSSSSSSSSS.SSSSSSSSS.SSSSSSS.SSSSS > long.svg
python3 -c 'import xml.etree.ElementTree as tree; tree.parse("long.svg")'

# A forbidden move leaves an earlier broadcast alone.
cp match.svg before.svg
code=0
"$PROGRAM" --out match.svg 2-3 2> err || code=$?
[ "$code" = 2 ]
grep -q "isn't on turn" err
cmp match.svg before.svg
