# Notes

## Open questions
SPEC.md is a short brief, so these were decided without the owner.

- **What do the monastery's files look like?** No sample was given. README.md defines a plain text
  format for leaves, and CSV for the lists. Existing transcriptions may need converting.
- **What is "the stated range"?** It's taken as the range in which a work or chapter *begins*, and
  not its whole extent. Each one runs on until the next one begins.
- **Is a single match enough if part of the range is missing?** It's taken as not enough. Works
  share their opening formulas, so the true opening may have been on the lost leaf.
- **Can one leaf carry two numbers?** It's taken as no. Such a leaf is transcribed under one number,
  and the other shows as a gap.

## Rules that always hold
1. Every transcribed character is kept exactly once, with its spelling untouched.
2. Every passage can be cited by its original volume, leaf, side and line.
3. A missing leaf appears as a marked gap, and leaves that share a number are all kept.
4. When an opening phrase matches several places in its range, a librarian decides, and not the
   program.
5. Text is never put in a work or chapter while it could still belong to another.
6. A marginal note is either attached to its passage or listed, and never both.
7. A run never changes the transcriptions, and never leaves half a library.
