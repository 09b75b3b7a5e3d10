# Notes

## Rules that always hold
1. Every transcribed character is kept exactly once, as it was typed, apostrophes and emphasis marks
   included.
2. Every passage can be cited by its original volume, leaf, side and line.
3. A missing leaf appears as a marked gap, and leaves that share a number are all kept.
4. Words that stand twice in their range never settle a boundary or attach a note, but are left to a
   librarian. That's so however each place is punctuated, in whichever of README.md's ways it's
   typed, and even if a title page interrupts it.
5. Text is never put in a work or chapter while it could still belong to another, or to none. So a
   work never holds text that may lie after its end, or that's its own only by a guessed order of
   leaves. Only the headings settle that order, whatever is decided.
6. A marginal note is either attached to its passage or listed, and never both.
7. A run never changes the transcriptions, and never leaves half a library.
8. A reference that the library or the review gives, put in `decided`, names that same point. A
   closing's match, put in `end_decided`, ends the work just there.
9. A work reads on from one volume into the next without the title page between.
10. No boundary is decided at a line that's neither transcribed nor in a marked gap.
11. The librarians' own columns never change the library, whatever they hold.

## Other rules
These are the ones that neither SPEC.md nor README.md gives.

### The lists
- A list has to be sound CSV, with a cell for each column in each row, even a row of remarks. Messages
  and the review cite a row by its line in the file, so a remark of several lines moves those below it.
- In a heading that's nearly one of the program's, Unicode's other spaces and hyphens count too. Only
  ASCII spaces are overlooked around a heading, so a no-break space there is a mistake.
- Names of works can't differ only in case, since some disks couldn't hold both files. Only a work's
  name is limited in length.

### The leaves
- Hidden files in leaves/ are ignored. Any other file there has to be a transcription.
- Line endings, empty lines between labels and a file's byte-order mark aren't transcribed characters.
- A leaf has one number. One that bears two is transcribed under one, and the other shows as a gap.
- Leaf and line numbers run from 1 to 99,999, since each one that's skipped is written as a gap.
  So do the turns in headings, but a guessed turn may be higher.

### Matches
- A match may run on out of its range, and over a line of nothing but punctuation, but never across a
  gap. If a closing's last syllable is broken across lines, the later part counts and is cited.
- In a stack that has a vowel sign, the anusvara may be typed anywhere after the first letter, even
  before a subjoined one or another sign.
- A note that quotes no words isn't attached if it names only a side, or a boundary divides its line.
- A single match isn't enough for a note if it names a side that has a missing line, or its words
  could run on into a gap, or to another leaf where the order is a guess.

### Ranges and decisions
- A range that has no line, blank side or gap in it is refused. The lines that a blank side doesn't
  have come after it. So a range from one of them leaves the side out, and a range to one of them
  takes it in, unless it also begins at one.
- Where leaves share a number, any range whose end has no `~` runs on to the last of them, and `~1`
  means only the first. `decided` without a `~` names the first.
- Before a line's first syllable, the boundary is the start of the line, whatever punctuation is
  there.
- While a boundary is undecided, its whole range is in doubt, as far as its neighbors allow. If the
  range names or takes in any part of some leaves whose order is a guess, all of those are in doubt
  too.
- A decision that waits is still checked against its range and the other rows by the guessed order,
  and is refused if it doesn't fit.
- Only a work and its first chapter may begin at one point. But any beginnings and ends may be decided
  to be in one gap, and a gap is marked on both sides of a boundary that's in it.
- A work keeps something of its end's range, so the next can't begin at the very start of that range.
  `end_decided` is within the range if the last line or side of what it names is.
- A leaf in `end_decided` that has lost only its back isn't a gap, so the work keeps that gap whole.
  If a leaf has a heading and has lost both sides, the end is in its back.

### Title pages
- A leaf 1 that has a heading and has lost both sides is lost whole, so both its gaps stay in the work.
- A boundary on a title page still divides its line there. A work or chapter that has no other text
  keeps its heading.
- A title page divides the stretch that it lies in. The rest gets its `?` line again, its own pointer
  in a work that may own it, and its own item in the review.
- A phrase is read through all the title pages or past them all, so one that's read from a title page
  can't skip the next. It doesn't skip a front that only may be a title page, but the guessed order
  there keeps any match from being enough.
- A place that matches past a title page, and also agrees until it meets a gap on that page, is listed
  once, as a match.

### The library
- Text in doubt isn't counted among the syllables outside the works, but a title page always is, even
  within an undecided range. A syllable that's broken across lines counts once on each, as it does in
  references.
- The library's parent folder has to exist, and the library and the collection can't be inside one
  another.
- `--replace` refuses a folder that has only some of a library's three names, and says which it lacks.
  `works` has to be a folder, and the other two and any `.DS_Store` plain files. The `.txt` of a
  work's file has to be in lower case.
