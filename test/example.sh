#!/bin/sh
# Runs the README's walk through example/ with the built program, and expects just what it shows.
set -eu
project="$(dirname "$0")/.."
cp -R "$project/example" example
mkdir tmp
ln -s "$PROGRAM" tmp/main

sed -n '/^```console$/,/^```$/p' "$project/README.md" | grep -v '^```' > shown
sed -n 's/^\$ //p' shown | while IFS= read -r command; do
  printf '$ %s\n' "$command"
  sh -c "$command" 2>&1
done > printed
diff shown printed

grep -qxF '[kha:2a.1] ཤེས་རབ་སྙིང་པོ་རྫོགས་སོ།། །།' tmp/library/works/heart.txt
grep -qxF '[ka:3b.1 note] ཞུས་དག' tmp/library/works/heart.txt
grep -qF '[kha:2a.1/7] སེམས་ཅན་' tmp/library/works/four.txt

# Until its boundary is decided, that line is in no work.
code=0
"$PROGRAM" example undecided > printed || code=$?
test "$code" = 1
grep -qxF '[ka:2 gap]' undecided/works/heart.txt
test "$(grep -rlF '[kha:2a.1' undecided)" = undecided/unassigned.txt
