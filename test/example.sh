#!/bin/sh
# Follows the README's walk through example/ with the built program.
set -eu
cp -R "$(dirname "$0")/../example" example

code=0
"$PROGRAM" example library > printed || code=$?
test "$code" = 1
grep -qx 'Boundaries to decide: 1' printed
grep -qF 'kha:2a.1/7  ' library/review.txt
grep -qxF '[ka:2 gap]' library/works/heart.txt
test "$(grep -rlF '[kha:2a.1' library)" = library/unassigned.txt

sed '/^four,/s|$|kha:2a.1/7|' example/contents.csv > decided.csv
mv decided.csv example/contents.csv
sed 's/^note b /note b.1 /' example/leaves/ka/3.txt > noted.txt
mv noted.txt example/leaves/ka/3.txt

"$PROGRAM" example library --replace > printed
grep -qxF '[kha:2a.1] ཤེས་རབ་སྙིང་པོ་རྫོགས་སོ།། །།' library/works/heart.txt
grep -qxF '[ka:3b.1 note] ཞུས་དག' library/works/heart.txt
grep -qF '[kha:2a.1/7] སེམས་ཅན་' library/works/four.txt
