# Reviews

## 2027-01-07, at ae3c2f8
Two bugs, in each of which a true list is refused. No character or note was lost or repeated. The
first question for the owner matters more than either, since it gives a wrong library with exit code 0.

### Bugs
Both use this transcription. Unless it's given, volumes.csv is `volume,last_leaf` and `ka,1`.

    leaf ka:1
    a.1 na mo/
    b.1 rgya gar skad du/

**1. A list that's in order is refused if a boundary lay on a line lost from the end of a side.**
Work A ended on line a.2, which is lost, and B begins at the top of the back.

    work,chapter,title,from,to,opening,decided,end_from,end_to,closing,end_decided
    A,,,ka:1a.1,,na mo,,ka:1a.2,ka:1b.1,rdzogs so,
    B,,,ka:1b,,rgya gar,ka:1b.1,,,,

- Right: exit code 1, with B begun at `ka:1b.1` and A's end left to decide. NOTES.md counts a.2 as
  missing text in that range, so B isn't at the range's very start, and the rows don't contradict each
  other. That's the answer if an empty `a.3` is added, to make a.2 a marked gap.
- Seen: exit code 2, no library, and `contents.csv:3: work B is listed after the end of work A, but
  can't begin after it`. With `decided` empty, B's only match isn't settled, and the review calls it
  "out of order with the end of work A". Putting that match in `decided` then gives the refusal.
- It's also refused if A *begins* in `ka:1a.2` to `ka:1b.1` and has no end, or if A's end is decided
  at `ka:1a.1` and B, undecided, begins in `ka:1a.1` to `ka:1a.2`.

**2. The librarians' own columns aren't ignored if two have the same name.** This is volumes.csv:

    volume,last_leaf,note,Note
    ka,1,x,y

- Right: the same library as without those two. README.md and the ticket say that columns with other
  names are ignored.
- Seen: exit code 2, no library, and `volumes.csv:1: two columns have the same name`. The same happens
  with `note,note`, and with two columns named `by` in contents.csv.

### For the owner to decide
Each of these follows the rules as they're written, but could hurt a user.

1. **Should a phrase be able to skip a title page?** The ticket keeps the search as it was, so one that
   runs across the page isn't found. If its words also stand elsewhere in the range, that place is
   taken for the only match. Here kha says `yes`, and A closes with `rdzogs so` in `ka:1b` to `kha:1b`:

       leaf ka:1
       a.1 rgya gar skad du/
       b.1 le'u rdzogs so// de nas mdo rdzogs
       leaf kha:1
       a.1 mdo sde kha pa/
       b.1 so// bkra shis/

   A is ended after `le'u rdzogs so//`, with exit code 0, and its last five syllables are put outside
   the works. With `a blank` as the title page, a librarian is asked. An opening is settled at the
   wrong place in the same way, and a note is attached though its words stand twice.
2. **Should a lone match on a title page settle a boundary?** A title page often names a work. With
   `a.1 sher phyin kha pa/` and `b.1 sgrol lo// shes phyin snying po/`, where the true opening is
   misspelled, `sher phyin` begins B on the title page. B gets A's last words, `sgrol lo//`, with exit
   code 0, and its file doesn't show the words that were matched.
3. **Should a match be able to begin in the middle of a broken syllable?** With `a.1 ཀ་བསྒྲུ` and
   `a.2 བས་པ།`, the opening `བས་པ` is settled at a.2 with exit code 0, so that one syllable is in two
   works. In Wylie nothing shows the break, but here the line has no tsheg at its end.
4. **Should a transcriber be able to mark a side's last lines as lost?** You've accepted that they get
   no gap. A file that's cut short in its last side also passes, with exit code 0. The only way to get
   a gap there is to add an empty line that the leaf never had.

### What was tried
- 16,000 small random collections, of which about 15,000 were long enough to run. They were made from
  a known division into works, in both scripts, with chapters, ends, title pages, decisions, notes,
  gaps and misfiled leaves. Every character and note came back once under its own reference, no
  syllable had a wrong owner, and the count outside the works was right. Their phrases never skipped a
  title page, and no side lost just its last lines. Lists were refused only where an order was guessed.
- Lists with byte-order marks, lone CRs, stray quotes, short and long rows, empty columns and huge
  numbers. Transcriptions that are empty, in UTF-16, or have control characters.
- Links to and from the collection and the library, one inside the other, a file's name that isn't
  UTF-8, and six runs at once with `--replace`. None changed a transcription or left half a library.
- The 150 MB canon (7 s), the same with every leaf twice (14 s), 1,000 boundaries in one whole volume
  (6 s), a line of 20,000 syllables, and numbers of 99,999.

These are refused safely, but README.md doesn't warn of them: a volume named `'a`, which is Wylie for
འ; a link from leaves/ to outside the collection, whose message is meant for a programmer; a library
given as `.` or as a link; and files joined into one with their byte-order marks left in.
