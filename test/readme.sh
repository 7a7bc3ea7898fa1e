#!/bin/sh
# Runs each example in README.md with the built program, $PROGRAM. One that starts with `$` has to
# print what's shown below it, and any other has to succeed.
set -eu
. "$(dirname "$0")/helpers.sh"
project=$(cd "$(dirname "$0")/.." && pwd)
ln -s "$project/games" games

# An example ends at the next line that isn't indented, and blank lines aren't compared.
awk '/^    \$ /, /^[^ ]/ { if (sub(/^    /, "")) print }' "$project/README.md" > shown
sed -n 's/^\$ tmp\/coach //p' shown | while read -r arguments; do
  echo "\$ tmp/coach $arguments"
  "$PROGRAM" $arguments | grep .
done > out
expect_line 'Advice: .*'
diff shown out

sed -n 's/^    tmp\/coach //p' "$project/README.md" | while read -r arguments; do
  "$PROGRAM" $arguments > out
done
