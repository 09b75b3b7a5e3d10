# Notes

## Open questions
SPEC.md is a short brief, so these were decided without the owner.

- **What do the monastery's files look like?** No sample was given. README.md defines a plain text
  format for leaves, and CSV for the lists. Existing transcriptions may need converting.
- **What is "the stated range"?** It's taken as the range in which a work or chapter *begins*, and
  not its whole extent. Each one runs on until the next one begins.
- **Is a single match enough if part of the range is missing?** It's taken as not enough. Works
  share their opening formulas, so the true opening may have been on the lost leaf.
- **Can one leaf carry two numbers?** It's taken as no. Such a leaf is transcribed under one number,
  and the other shows as a gap.

## Rules that always hold
1. Every transcribed character is kept exactly once, with its spelling untouched.
2. Every passage can be cited by its original volume, leaf, side and line.
3. A missing leaf appears as a marked gap, and leaves that share a number are all kept.
4. When an opening phrase matches several places in its range, a librarian decides, and not the
   program.
5. Text is never put in a work or chapter while it could still belong to another.
6. A marginal note is either attached to its passage or listed, and never both.
7. A run never changes the transcriptions, and never leaves half a library.

## Other rules
- Leaf and line numbers run from 1 to 99,999, since each one that's skipped is written as a gap.
- A side that has no lines and isn't marked blank is a gap, and so is a skipped line or turn (`~2`).
  Lines lost from the end of a side can't be noticed.
- Line endings, empty lines between labels and a byte-order mark aren't transcribed characters.
- Hidden files in leaves/ are ignored. Any other file there has to be a transcription.
- A leaf whose heading repeats another's takes the next turn that no transcriber has used.
- A range whose end has no `~` runs on to the last leaf with that number. `~1` means only the first.
- An opening has to begin in its range, and may run on past it, but never across a gap. One that
  agrees until it meets a gap keeps any other match from settling the boundary.
- Two Unicode encodings of the same stack match each other. Wylie is compared with its case, and
  doesn't match Tibetan script.
- Before a line's first syllable, the boundary is the start of the line, whatever punctuation is
  there.
- While a boundary is undecided, its whole range is in doubt, as far as its neighbors allow.
- Only a work and its first chapter, or entries decided to begin in a gap, may begin at one point.
  Such a gap is marked on both sides of the boundary.
- A contents list whose ranges or decisions can't be in the listed order is refused.
- A note that quotes no words isn't attached if it names only a side, or a boundary divides its line.
- Names of works can't differ only in case, since some disks couldn't hold both files.
- The library's parent folder has to exist. The library and the collection can't be inside one
  another, and `--replace` refuses a folder whose top holds anything but a library's three names.
