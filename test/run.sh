#!/bin/sh
# Runs the built program, $PROGRAM, in an empty folder.
set -eu

"$PROGRAM" --help | grep -q usage
"$PROGRAM" --help | grep -q resign

# The default match is well-formed XML, and the report agrees with its caption.
"$PROGRAM" --out match.svg
python3 -c 'import xml.etree.ElementTree as tree; tree.parse("match.svg")'
grep -q '>Amber has lost\.<' match.svg
"$PROGRAM" --report | grep -q "^Amber's defeat was certain after beat 15\.$"

# The longest line, with the gaps that took the solver longest of several hundred that were tried.
"$PROGRAM" --line "$(cat "$(dirname "$0")/slow_line.txt")" > long.svg
python3 -c 'import xml.etree.ElementTree as tree; tree.parse("long.svg")'

# A forbidden move leaves an earlier broadcast alone.
cp match.svg before.svg
code=0
"$PROGRAM" --out match.svg 2-3 2> err || code=$?
[ "$code" = 2 ]
grep -q "isn't on turn" err
cmp match.svg before.svg

# --play refuses a link to a folder before it reads anything. The limits deny the second of these,
# so its reason is another.
mkdir folder
ln -s folder link
ln -s . here
for name in link here; do
  echo best | { "$PROGRAM" --line S --play amber --out $name 2> $name.err || echo "exit $?"; cat; } > out
  printf 'exit 1\nbest\n' | diff - out
done
grep -q "it's a folder" link.err
grep -q 'access is denied' here.err

# It doesn't open a named pipe until it has a match to save. That would wait for a reader, or end
# the reader's input.
mkfifo pipe
echo quit | timeout 20 "$PROGRAM" --line S --play amber --out pipe | grep -q '^Resume with: '
timeout 20 cat pipe > piped &
echo 1-2 | timeout 20 "$PROGRAM" --line S --play amber --report --out pipe > /dev/null
wait
"$PROGRAM" --line S --report 1-2 | cmp - piped

# Devices and descriptors are still accepted.
for name in /dev/null /dev/stdout /dev/stderr /dev/fd/3; do
  echo 1-2 | "$PROGRAM" --line S --play amber --report --out "$name" > /dev/null 2> err 3> third
done
cmp piped third
