# Notes

## Open questions
- If two leaves are both headed `kha:1`, which has the title page? The owner gives it to the first,
  and leaves the other's front in its work. But which is first is then a guess, so that would break
  rules 5 and 9. For now both fronts are in doubt, and in no work, until the headings are mended.

## Rules that always hold
1. Every transcribed character is kept exactly once, as it was typed, apostrophes and emphasis marks
   included.
2. Every passage can be cited by its original volume, leaf, side and line.
3. A missing leaf appears as a marked gap, and leaves that share a number are all kept.
4. When an opening or a closing matches several places in its range, a librarian decides, and not the
   program, however each place is punctuated, and in whichever of README.md's ways it's typed.
5. Text is never put in a work or chapter while it could still belong to another, or to none. So a
   work never holds text that lies, or may lie, after its end.
6. A marginal note is either attached to its passage or listed, and never both.
7. A run never changes the transcriptions, and never leaves half a library.
8. A reference that the library or the review gives, put in `decided`, names that same point. A
   closing's match, put in `end_decided`, ends the work just there.
9. Whatever is decided, no text is put in a work or chapter on the strength of a guessed order of
   leaves. Only the headings settle that order.
10. A work reads on from one volume into the next without the title page between.
11. If no volume says `yes` in `title_page`, that column changes nothing in the library.
12. Words that stand twice in their range as the work reads never settle a boundary or attach a note.
13. No boundary is decided at a line that's neither transcribed nor in a marked gap.
14. The librarians' own columns never change the library, whatever they hold.

## Other rules
- The input formats are those in README.md: plain text for leaves, and CSV for the lists.
- A list has to be sound CSV, with a cell for each column in each row, even a row of remarks. Messages
  and the review cite a row by its line in the file, so a remark of several lines moves those below it.
- In a heading that's nearly one of the program's, Unicode's other spaces and hyphens count too. Only
  ASCII spaces are overlooked around a heading, so a no-break space there is a mistake.
- `from` and `to` are where a work or chapter *begins*, and `end_from` and `end_to` are where a work
  ends. Neither range is its whole extent. The rules for a beginning hold for an end, mirrored.
- A single match isn't enough where text in the range is missing. Works share their opening
  formulas, so the true opening may have been on the lost leaf.
- Text counts as missing if an end of the range names a line or turn that isn't there, even though
  no gap is marked for it. A range that has nothing else in it is refused.
- The lines that a blank side doesn't have come after it. So a range from one of them leaves the side
  out, and a range to one of them takes it in, unless it also begins at one.
- A leaf has one number. One that bears two is transcribed under one, and the other shows as a gap.
- Leaf and line numbers run from 1 to 99,999, since each one that's skipped is written as a gap.
  So do the turns in headings, but a guessed turn may be higher.
- A side that has no lines and isn't marked blank is a gap, and so is a skipped line or turn (`~2`).
  Lines lost from the end of a side get no gap, and nor does the last leaf with a shared number.
  volumes.csv doesn't say how many lines a side has, since that varies within a volume.
- Line endings, empty lines between labels and a byte-order mark aren't transcribed characters. A
  lone CR is a line ending in a transcription, also at its end and for the line numbers in messages.
- Hidden files in leaves/ are ignored. Any other file there has to be a transcription.
- A leaf whose heading repeats another's takes the next turn that no transcriber has used.
- A range whose end has no `~` runs on to the last leaf with that number. `~1` means only the first.
- An opening has to begin in its range, and may run on past it, but never across a gap. One that
  agrees until it meets a gap, or leaves whose order is a guess, keeps any match from settling the
  boundary.
- A closing has to end in its range, and may begin before it, but never across a gap. One that agrees
  backward until it meets a gap, or leaves whose order is a guess, keeps any match from settling the
  end. If its last syllable is broken across lines, the later part is the one that counts and is cited.
- `end_decided` is within its range if the last line or side of what it names is. Without a `~`, it
  names the first leaf with that number, as `decided` does.
- A leaf in `end_decided` that has lost only its back isn't a gap, so the work keeps that gap whole.
  If a leaf has a heading and has lost both sides, the end is in its back.
- Two Unicode encodings of the same stack match each other. Wylie is compared with its case, and
  doesn't match Tibetan script.
- Emphasis marks are ignored in comparing. One that touches a letter, before or after it, is part of
  that syllable, so at the start or end of a line it doesn't end a broken one.
- In a stack that has a vowel sign, the anusvara may be typed anywhere after the first letter, even
  before a subjoined one or another sign. The order of signs is only overlooked within one line.
- Wylie's `#` is an opening mark, with or without an `@` before it.
- A line of nothing but punctuation ends a broken syllable, but an opening may run on over it.
- Before a line's first syllable, the boundary is the start of the line, whatever punctuation is
  there.
- While a boundary is undecided, its whole range is in doubt, as far as its neighbors allow. If the
  range names or takes in any part of some leaves whose order is a guess, all of those are in doubt
  too.
- A decision on a leaf in a guessed order doesn't confirm that order, but waits. It's still checked
  against its range and the other rows by the guess, and is refused if it doesn't fit.
- Only a work and its first chapter, or entries decided to begin in a gap, may begin at one point.
  Such a gap is marked on both sides of the boundary.
- An end comes after the beginnings of its work and chapters, unless they're decided to be in one gap.
  It may be just where the next work begins. A work keeps something of its end's range, so the next
  can't begin at the very start of that range.
- Text in doubt isn't counted among the syllables outside the works, but a title page always is, even
  within an undecided range. A syllable that's broken across lines counts once on each, as it does in
  references.
- A leaf 1 that has a heading and has lost both sides is lost whole, so both its gaps stay in the work.
- A title page takes its lost lines with it. Each of its gaps is marked once, in unassigned.txt, even
  if a boundary is decided to be in it.
- A boundary on a title page still divides its line there. A work or chapter that has no other text
  keeps its heading.
- A title page divides the stretch that it lies in. The rest gets its `?` line again, its own pointer
  in a work that may own it, and its own item in the review.
- A phrase is read through all the title pages or past them all, so one that's read from a title page
  can't skip the next. It doesn't skip a front that only may be a title page, but the guessed order
  there keeps any match from being enough.
- A place that matches past a title page, and also agrees until it meets a gap on that page, is listed
  once as a match, and doesn't settle a boundary or attach a note.
- A contents list whose ranges or decisions can't be in the listed order is refused.
- A note that quotes no words isn't attached if it names only a side, or a boundary divides its line.
- A single match isn't enough for a note either, if it names a side that has a missing line, or its
  words could run on into a gap, or to another leaf where the order is a guess.
- Names of works can't differ only in case, since some disks couldn't hold both files. Only a work's
  name is limited in length, to 251 bytes.
- The library's parent folder has to exist. The library and the collection can't be inside one
  another, and `--replace` refuses a folder whose top holds anything but a library's three names.
  If it has no other names and lacks some of those, it's refused too, and the message names them.
- At the library's top, `works` has to be a folder and the rest plain files. `.DS_Store` is only
  overlooked if it's a plain file, and `.txt` has to be in lower case.
