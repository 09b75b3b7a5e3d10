# Reviews

## 2027-01-07, at ae3c2f8
Two bugs, in each of which a true list is refused. No character or note was lost or repeated. The
first question for the owner matters more than either, since it gives a wrong library with exit code 0.

### Bugs
Both use this transcription. Unless it's given, volumes.csv is `volume,last_leaf` and `ka,1`.

    leaf ka:1
    a.1 na mo/
    b.1 rgya gar skad du/

**1. A list that's in order is refused if a boundary lay on a line lost from the end of a side.**
Work A ended on line a.2, which is lost, and B begins at the top of the back.

    work,chapter,title,from,to,opening,decided,end_from,end_to,closing,end_decided
    A,,,ka:1a.1,,na mo,,ka:1a.2,ka:1b.1,rdzogs so,
    B,,,ka:1b,,rgya gar,ka:1b.1,,,,

- Right: exit code 1, with B begun at `ka:1b.1` and A's end left to decide. NOTES.md counts a.2 as
  missing text in that range, so B isn't at the range's very start, and the rows don't contradict each
  other. That's the answer if an empty `a.3` is added, to make a.2 a marked gap.
- Seen: exit code 2, no library, and `contents.csv:3: work B is listed after the end of work A, but
  can't begin after it`. With `decided` empty, B's only match isn't settled, and the review calls it
  "out of order with the end of work A". Putting that match in `decided` then gives the refusal.
- It's also refused if A *begins* in `ka:1a.2` to `ka:1b.1` and has no end, or if A's end is decided
  at `ka:1a.1` and B, undecided, begins in `ka:1a.1` to `ka:1a.2`.

**2. The librarians' own columns aren't ignored if two have the same name.** This is volumes.csv:

    volume,last_leaf,note,Note
    ka,1,x,y

- Right: the same library as without those two. README.md and the ticket say that columns with other
  names are ignored.
- Seen: exit code 2, no library, and `volumes.csv:1: two columns have the same name`. The same happens
  with `note,note`, and with two columns named `by` in contents.csv.

### For the owner to decide
Each of these follows the rules as they're written, but could hurt a user.

1. **Should a phrase be able to skip a title page?** The ticket keeps the search as it was, so one that
   runs across the page isn't found. If its words also stand elsewhere in the range, that place is
   taken for the only match. Here kha says `yes`, and A closes with `rdzogs so` in `ka:1b` to `kha:1b`:

       leaf ka:1
       a.1 rgya gar skad du/
       b.1 le'u rdzogs so// de nas mdo rdzogs
       leaf kha:1
       a.1 mdo sde kha pa/
       b.1 so// bkra shis/

   A is ended after `le'u rdzogs so//`, with exit code 0, and its last five syllables are put outside
   the works. With `a blank` as the title page, a librarian is asked. An opening is settled at the
   wrong place in the same way, and a note is attached though its words stand twice.
2. **Should a lone match on a title page settle a boundary?** A title page often names a work. With
   `a.1 sher phyin kha pa/` and `b.1 sgrol lo// shes phyin snying po/`, where the true opening is
   misspelled, `sher phyin` begins B on the title page. B gets A's last words, `sgrol lo//`, with exit
   code 0, and its file doesn't show the words that were matched.
3. **Should a match be able to begin in the middle of a broken syllable?** With `a.1 ཀ་བསྒྲུ` and
   `a.2 བས་པ།`, the opening `བས་པ` is settled at a.2 with exit code 0, so that one syllable is in two
   works. In Wylie nothing shows the break, but here the line has no tsheg at its end.
4. **Should a transcriber be able to mark a side's last lines as lost?** You've accepted that they get
   no gap. A file that's cut short in its last side also passes, with exit code 0. The only way to get
   a gap there is to add an empty line that the leaf never had.

### What was tried
- 16,000 small random collections, of which about 15,000 were long enough to run. They were made from
  a known division into works, in both scripts, with chapters, ends, title pages, decisions, notes,
  gaps and misfiled leaves. Every character and note came back once under its own reference, no
  syllable had a wrong owner, and the count outside the works was right. Their phrases never skipped a
  title page, and no side lost just its last lines. Lists were refused only where an order was guessed.
- Lists with byte-order marks, lone CRs, stray quotes, short and long rows, empty columns and huge
  numbers. Transcriptions that are empty, in UTF-16, or have control characters.
- Links to and from the collection and the library, one inside the other, a file's name that isn't
  UTF-8, and six runs at once with `--replace`. None changed a transcription or left half a library.
- The 150 MB canon (7 s), the same with every leaf twice (14 s), 1,000 boundaries in one whole volume
  (6 s), a line of 20,000 syllables, and numbers of 99,999.

These are refused safely, but README.md doesn't warn of them: a volume named `'a`, which is Wylie for
འ; a link from leaves/ to outside the collection, whose message is meant for a programmer; a library
given as `.` or as a link; and files joined into one with their byte-order marks left in.

## 2027-01-07, a second review, at b6ca5db
Three more bugs, all small. Only the first can give a wrong library with exit code 0. No character or
note was lost or repeated. The code hasn't changed since the review above, so its findings still stand.

### Bugs
All use this transcription. Unless it's given, volumes.csv is `volume,last_leaf` and `ka,1`.

    leaf ka:1
    a.1 na mo/
    a.2 rdzogs so//
    a.3 rgya gar skad du/
    b blank

**1. A line of a blank side is taken to exist.** The librarian means `ka:1a.3`, and types `b` for `a`.

    work,chapter,title,from,to,opening,decided
    A,,,ka:1a.1,,na mo,
    B,,,ka:1,,,ka:1b.3

- Right: exit code 2, and `ka:1b.3 isn't in the transcriptions`, since a blank side has no lines.
  That's the answer for `ka:1a.4`, and for `ka:1b.3` if the back has just a line b.1.
- Seen: exit code 0, and nothing to review. B has only `[ka:1b blank]`, and its text is in A.
- `end_decided` takes such a line too, and so does a range. With `rgya gar` as B's opening and no
  decision, the range `ka:1b.3` gives exit code 1, with a.3 in A and only the blank side in doubt.
  NOTES.md says that such a range is refused. The range `ka:1a.2` to `ka:1b.3` is settled, though
  README.md says that none is if an end of it names a line that isn't there.

**2. A note on the collection's last line isn't attached if that leaf's heading is a repeat.** Here
volumes.csv has `ka,2`, contents.csv has just A's row from above, and these leaves are added:

    leaf ka:2
    a blank
    b.1 de nas/
    leaf ka:2
    a blank
    b.1 bod skad du/
    note b.1 {bod skad} mchan

- Right: the note follows `[ka:2~2b.1]`. Its words are there once, and can't run on, since `du/` comes
  after them. It's attached if volumes.csv has `ka,3`, or if it's on the first of the two leaves.
- Seen: it's listed as not attached, because "The words that it quotes may run on to the next leaf".
  The same happens with `note b`.

**3. A row that fills only the librarians' own columns is refused.** A remark under the list, or a
running number that's filled in past the last work, makes such a row.

    work,chapter,title,from,to,opening,decided,remark
    A,,,ka:1a.1,,na mo,,
    ,,,,,,,checked

- Right: exit code 0, as it is without that column, since an empty row is skipped. README.md and the
  ticket say that columns with other names are ignored.
- Seen: exit code 2, no library, and `contents.csv:3: '' can't name a work`. volumes.csv does the same.

### For the owner to decide
Each of these follows the rules as they're written, but could hurt a user.

1. **Should a column whose name is nearly one of the program's be refused?** If `end_to` is headed
   `end to` or `end-to`, it's ignored, and every end's range shrinks to its `end_from`. Take
   `a.1 na mo/ le'u rdzogs so//` and `b.1 de nas mdo rdzogs so// bkra shis/`, where A closes with
   `rdzogs so` in `ka:1a` to `ka:1b`. A is ended on the front, with exit code 0, and the back is put
   outside the works. With the right heading, a librarian is asked.
2. **Where leaves share a number, should a range of one line or side take in all that lies between
   the two?** B opens with `rgya gar` in `ka:2a.1`, and the true opening is misspelled:

       leaf ka:2
       a.1 de nas/
       b.1 rgya gar yul du/
       leaf ka:2~2
       a.1 rgya kar skad du/
       b blank

   B is begun at `ka:2b.1`, with exit code 0, though that's line a.1 of neither leaf.
3. **Should `end_decided` need a `~` where leaves share a number?** With those leaves, `ka:2` means
   both in `end_from`, but only the first in `end_decided`. So with `ka:2` in both columns, `ka:2~2` is
   put outside the works, with exit code 0. Only NOTES.md tells of the difference.
4. **Should volumes.csv be able to say which numbers are shared?** If `ka:2~2` above is lost and nobody
   writes its heading, it gets no gap. B, sought in `ka:2`, is then settled at `ka:2b.1` with exit code 0.
5. **Should `--replace` refuse a library that has something foreign in works/?** It refuses a stray
   file at the top, but deletes a document or even a whole other collection inside works/, without a
   word. So it does with a file that's put at the top while it's running.

### What was tried
- 20,000 small random collections with arbitrary lists, which needn't be true, and so few different
  syllables that most phrases tie. About 17,000 gave a library. In 5,600, matches from the review were
  then put in `decided` or `end_decided`, one at a time, and were refused only for their order. Nothing
  crashed, every character and note came back once, and each pointer led to a passage.
- 100,000 openings and closings in random heaps of vowel signs, anusvaras, visargas, emphasis marks and
  punctuation, each within one line. A separate model of README.md's rules found just the same matches.
- Interrupting and killing a run while it saved, and a save that hit a limit on the size of files. The
  old library stayed whole, and the next run cleared the leftovers. A private folder stayed private.
- Empty lists, cells of several lines, odd names of works, and a library's path that's a file.
- 64,000 leaves in one file (4 s, 1.2 GB). With 30,000 leaves: one work (1 s), 420,000 notes (10 s), and
  one syllable throughout (8 s). If 5,000 undecided ranges all run to the canon's end, that takes 7 s,
  but the library has 1.4 GB. One mistyped range there can give 5,000 messages, which all name its work.
