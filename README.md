# folios

A monastery has transcribed its Tibetan volumes one leaf at a time, but its readers want to read them
by work. This command puts the leaves in order, finds where each work and chapter begins, and writes
a file for each work. Every passage keeps its volume, leaf, side and line, and its spelling is never
touched. Whatever is uncertain is listed for a librarian to decide.

It reads a [collection](#the-collection), which is a folder with the transcriptions, a list of the
volumes and the librarians' contents list. It writes a [library](#the-library), which is a folder with
the works, the text that's in none of them, and a review of what's left to decide.

This page also gives its [limits](#limits), and says
[what's proved and what's only tested](#whats-proved-and-whats-only-tested).

## Running it
Run `stet build`, which writes the program to tmp/main. Then give that a collection, and a folder for
the library. The collection in example/ has three short works, a missing leaf, and two leaves that
share a number. Work on a copy of it:

```console
$ cp -R example tmp/collection
$ tmp/main tmp/collection tmp/library; echo "exit code $?"
Wrote 3 works.
Boundaries to decide: 1
Leaves in a guessed order: 0
Notes not attached: 1
Gaps: 1
A librarian should read review.txt in the library.
exit code 1
$ cat tmp/library/review.txt
# Review

## Boundaries to decide: 1
To decide one, put a place in the column 'decided' of its row, and run again.

contents.csv:6: work four, which begins in kha:2a
  Title: ཚད་མེད་བཞི།
  Opening: སེམས་ཅན་ཐམས་ཅད
  The opening matches several places.
    kha:2a.1/7  སྙིང་པོ་རྫོགས་སོ།། །།>>སེམས་ཅན་ཐམས་ཅད་བདེ་བ་དང་བདེ་
    kha:2a.2  >>སེམས་ཅན་ཐམས་ཅད་སྡུག་བསྔལ་དང་སྡུག་

## Leaves in a guessed order: 0

## Notes not attached: 1
To attach one, begin it with the words that it's about, in {braces}.

[ka:3b note] ཞུས་དག
  It names only a side, and quotes no words.

## Gaps: 1
These aren't in the transcriptions.

ka:2
```

The review has two questions. The last work's opening stands twice in its range, so put the right
place in the column `decided`, which is the last in its row. And a marginal note names only a side,
so give it its line. You can do both in an editor, or as follows. Then run the command again:

```console
$ sed '/^four,/s|$|kha:2a.1/7|' example/contents.csv > tmp/collection/contents.csv
$ sed 's/^note b /note b.1 /' example/leaves/ka/3.txt > tmp/collection/leaves/ka/3.txt
$ tmp/main tmp/collection tmp/library --replace; echo "exit code $?"
Wrote 3 works.
Boundaries to decide: 0
Leaves in a guessed order: 0
Notes not attached: 0
Gaps: 1
exit code 0
$ head -n 5 tmp/library/works/heart.txt
# heart ཤེས་རབ་སྙིང་པོ།

[ka:1b.2/15] ༄༅། །རྒྱ་གར་སྐད་དུ། བྷ་ག་བ་ཏཱི་
[ka:2 gap]
[ka:3a.1] བམ་པོ་གཅིག་གོ། །
```

Nothing is left to decide. This work begins in the middle of a line, and its missing leaf is marked.

The exit code says how a run ended:

| Exit code | Meaning |
|-|-|
| 0 | The library is written, and there's nothing to decide. It may have gaps. |
| 1 | The library is written, and review.txt has questions. |
| 2 | The input has mistakes, which are printed with their files and lines. Nothing is written. |
| 3 | The library couldn't be saved, or its folder was refused. |

`--replace` replaces an earlier library whole, so make corrections in the collection and not there.
It refuses a folder that has anything at its top but works/, unassigned.txt and review.txt, or whose
works/ holds a folder, a link or a file whose name doesn't end in `.txt`. A Mac's `.DS_Store` is
overlooked in both. But any `.txt` file in works/ is taken for an old work and removed, as is anything
added to the library during a run.

## References
The lists, the library and the review all name places in the same way.

| Reference | Meaning |
|-|-|
| `ka:12`, `ka:12a`, `ka:12a.3` | Volume ka, leaf 12, side a (the front), line 3 |
| `ka:12~2a.3` | The same line of the second leaf that bears the number 12 |
| `ka:12a.3/5` | That line from its fifth syllable on, or for an end, up to and including it |

## The collection
A collection is a folder of UTF-8 files: the transcriptions in leaves/, and two lists that a spreadsheet
can save, volumes.csv and contents.csv.

**volumes.csv** lists the volumes in order, in the columns `volume` and `last_leaf`. If the numbering
starts again inside a volume, list each run as a volume of its own. One more column, `title_page`, may
hold `yes`, `no` or nothing, in either case of letters, to say whether the volume has a
[title page](#title-pages). If it's absent or empty, that means no.

**leaves/** holds the transcriptions, under any names and in any subfolders. A file has one leaf or
several. All that follows a label and one space is text, in Tibetan script or in Wylie. A line ends
with LF, CR LF or a lone CR.

    leaf ka:1
    a blank
    b.1 the first line of the back
    b.2 the second line
    note b.2 a marginal note on that line
    note b {first line} a note on the words in braces, wherever they are on side b

Head the second leaf with the same number `leaf ka:1~2`, where the 2 is called its *turn*. If it's lost,
that heading with no lines marks the gap. If two leaves have the same heading, both are kept, in the
order of their files' names, and the later one gets the next free turn. That order is a guess, so it's
listed for review.

A missing leaf is marked as a gap. So is a side that has no lines and isn't marked blank, and a line
or a turn whose number is skipped.

A blank side can be named, but it has no lines. So `ka:1a.3` above is like a line past a side's last:
it's refused as a decision, and so is a range of nothing else. A range with an end there isn't settled
by a single match.

**contents.csv** has a row for each work and each chapter, in order. Each runs until the next begins,
unless its work has an [end](#ends).

| Column | Holds |
|-|-|
| `work` | A short name, which names the work's file. It may have 251 bytes in UTF-8, or 83 Tibetan characters |
| `chapter` | A number or a short name. It's empty in the work's own row, which comes first |
| `title` | The title, if there is one |
| `from`, `to` | The leaves, sides or lines in which it *begins*. An empty `to` is the same as `from` |
| `opening` | Its first words. Whole [syllables](#syllables) are compared, and punctuation is ignored |
| `decided` | Empty, or the place in that range where a librarian rules that it begins |

A *boundary* is a place where a work or chapter begins, or where a work ends. It's left to a librarian
if its opening matches several places or none. Works share their opening formulas, so a single match
settles it if, and only if, all of these hold:
- The range has no gap, and no leaf whose order is a guess.
- The opening can't run on from the range into either of those.
- Neither end of the range names a line or leaf that isn't there.
- The match is in order with the other rows' matches, decisions and ranges.

A list whose ranges or decisions can't be in the order of its rows is refused.

While the order of some leaves is a guess, a decision on any leaf with their number waits. The
boundary is listed as one to decide, and all those leaves are in doubt, but not the rest of its
range. The decision stands once the headings are mended. If that gives its leaf another turn, mend
the decision too.

### Ends
A work's own row may fill four more columns. One that's absent counts as empty.

| Column | Holds |
|-|-|
| `end_from`, `end_to` | The leaves, sides or lines in which it ends. The other three need an `end_from` |
| `closing` | Its last words, compared as an opening is. Their *last* syllable has to be in that range |
| `end_decided` | Empty, or the last syllable that it keeps, or a line, side or leaf that it keeps to the end, in that range. A gap that's named here is marked on both sides |

The work and its last chapter end where another would begin at the line's next syllable, or at the
line's end if there's none. So in `rdzogs so// @#/ /bkra shis`, it keeps `rdzogs so// `.

An end is left to a librarian as a beginning is, but a closing is read backward. So a single match
isn't enough if the closing also agrees from the range back to a gap, or to leaves in a guessed
order. The review cites each match by its last syllable, to be put in `end_decided`, and marks the
end with `<<`. An end has to come after the beginnings of its work and chapters, and no later than
the next work's.

### Title pages
If a volume says `yes`, side a of its leaf 1 is its title page. That goes to unassigned.txt with its
notes, even if it's blank or lost, and the work and its chapter read straight on. A leaf that's lost
whole stays the gap that it was. Boundaries and notes are searched for, decided and cited on a title
page as anywhere else, but a gap on one is marked only there, even if a boundary is in it.

An opening, a closing or a note's words are read in two ways: through the volumes as they are, and as
if the title pages were blank, even those that have lost lines. A place that matches either way is one
match. Whatever keeps a single match from being enough does so by either reading, so words that agree
until they meet a gap on a title page are left to a librarian.

If several leaves bear the number 1, only the first has the title page, and the fronts of the others
are ordinary text. But while several are headed as the first, that's a guess. Their fronts are then
all in doubt: they're in unassigned.txt, their work points to them, and none is counted as a title
page until the headings are mended.

### Your own columns
In both lists, columns with other names than those above are ignored, so you can keep your own there.
Those may share a name, and a row that fills only them is skipped.

A heading's case, and spaces around it, are overlooked. One that differs from a name of that list only
in spaces, hyphens or underscores, such as `end to` or `Title Page`, is a mistake, even if the right
one is there too. **Other misspellings can't be told from your own columns,** so an optional column
counts as empty if it's headed `end_too`, for example.

## The library
- **works/NAME.txt** has each work, with `##` before each chapter.
- **unassigned.txt** has the text before the first work, and any between an end and the next work,
  under a `?` line that names the work that it follows. Each title page is there, in reading order,
  under one that names its volume. It also has any text that may or may not be a work's until a
  boundary is decided. Text that two chapters may own stays in their work, under a `?` line.
- **review.txt** lists the undecided boundaries with their matches, the guessed leaf orders, the
  notes that couldn't be attached, in full, and the gaps. If any work has an end, or any volume says
  `yes`, it then lists each stretch that surely belongs to no work, with its count of syllables and
  its first words, and the summary has their total. A title page is a stretch of its own, wherever it
  lies. Those aren't questions, and don't change the exit code.

Transcribed text is on the lines that begin with a bracket, after the reference and one space:

    [ka:1b.2/15] ༄༅། །རྒྱ་གར་སྐད་དུ། བྷ་ག་བ་ཏཱི་
    [ka:2 gap]
    [ka:3a.1] བམ་པོ་གཅིག་གོ། །

## Syllables
These rules apply to openings, closings, the words that a note quotes, and the `/5` of a reference,
whether the program writes it or a librarian does. They never change the text that's written.

A syllable ends at punctuation. It also ends after a visarga (ཿ) and any combining marks that follow
it, with or without a tsheg, so ཨོཾ་ཨཱཿཧཱུྃ has three. The visarga is part of its syllable, so ཨཱཿ doesn't
match ཨཱ. Wylie's `H` doesn't end a syllable: `na maHsarba` has two, and doesn't match `na maH sarba`.

Just these characters are punctuation:
- **Opening marks,** which go with the new work if they're just before it on its line, along with
  any punctuation that follows them.
  - Tibetan: ༁ ༂ ༃ ༄ ༅ ༆ ༇ ༈ ༉ ༊ (U+0F01 to U+0F0A), and ༺ ༼ ࿐ ࿑ ࿓ ࿔
  - Wylie: `@` `#` `$` `%` `!` `<` `(`
- **The rest,** which otherwise stay with the text before them.
  - Tibetan: ་ ༌ ། ༎ ༏ ༐ ༑ ༒ ༓ ༔ (U+0F0B to U+0F14), and ༴ ༻ ༽ ࿒
  - Wylie: `/` `|` `;` `:` `=` `*` `_` `>` `)`
  - Spaces and tabs of every kind (Unicode's White_Space), and invisible characters such as the
    zero-width space and the soft hyphen (its Default_Ignorable_Code_Point)
  - The emphasis marks U+0F35 and U+0F37, where they stand by themselves and touch no letter

Every other character counts as a letter. That includes digits, `+`, `-`, `?`, square brackets and
the full stop, so `g.yag` is one syllable. Each line is counted from 1, even if it begins with the
end of a syllable from the line above. A syllable that's broken so runs on over an empty line or a
blank side, but a line of nothing but punctuation ends it, even if that's only spaces.

Wylie is compared with its case, and doesn't match Tibetan script. These differences in spelling are
overlooked, and no other is:
- `‘`, `’` and `ʼ` (U+02BC) are the same letter as `'`.
- The emphasis marks U+0F35 and U+0F37 are ignored, so སངས༵་རྒྱས༷ matches སངས་རྒྱས.
- An anusvara (U+0F7E) that's typed before or among the vowel signs of its stack is the same as one
  typed after them. It's still a letter, so ཨོཾ doesn't match ཨོ.
- Encodings that Unicode takes for the same text (by NFD) are the same. So is a stack that's typed as
  one character or as its parts, so ༀ (U+0F00) matches ཨོཾ.

If a line ends partway through a stack's signs, the order in which those were typed does count.

## Limits
- A lone match settles a boundary even if it's on a title page, or begins in the middle of a syllable
  that's broken across lines.
- Where leaves share a number, a range of one line or side runs from the first leaf's to the last's,
  and takes in all between the two. But `end_decided` without a `~` names only the first leaf.
- Lines that are lost from the end of a side get no gap, since nothing says how many a side has. A
  lone match in what's left then settles a boundary, unless an end of its range names a lost line. The
  same goes for a lost leaf that was the last with a shared number, unless you write its heading.
- A true contents list may be refused as out of order if a boundary lay on a line that's lost from the
  end of a side. If it's refused for a range that begins at that line, widen the range to a line
  that's there.
- A note that quotes the collection's last line may stay unattached while that leaf's heading is a
  repeat.
- A volume can't be named `'a`, since the only ASCII punctuation that a name may have is `-`, `_`
  and `.`.
- A link that leads out of the collection is refused, and so is a library that's given as `.` or as a
  link.
- Files that were joined into one are refused if their byte-order marks were left in.

## What's proved, and what's only tested
The program works in stages. Each proof is about one stage, and holds for every input on which the
program doesn't crash. That the stages work together is only tested. No proof knows of lost text that
has no gap (see [Limits](#limits)). To check it all, run `stet prove --thorough`, and then
`stet test --thorough --scripts`.

### What's proved
Each item also says where its proof stops.

- **No line is lost in ordering the leaves.** Every line that was read is kept exactly once, unchanged,
  under its volume, leaf, side and line. There's one gap for each missing leaf or side, and for each
  line or turn that's skipped, and for nothing else. Leaves with the same heading are all kept, and
  only a repeat gets another turn, which is the next free one. The lines are sorted by their places,
  but it's only tested that this is the reading order.

- **The search misses no match, and invents none.** It finds each opening that begins in its range,
  and each closing that ends in it, just once. It also finds each place that agrees until it meets a
  gap. That holds across lines, blank sides and volumes, and both through the title pages and past
  them. Dividing a line into syllables, reversing them for a closing, and which spellings count as the
  same are only tested.

- **The program never chooses among matches.** A boundary that has no decision is settled just if it
  has one match, which meets the four conditions under [The collection](#the-collection). Settled
  boundaries are never out of order, and a settled end keeps the syllable that was matched or decided,
  and none after it. It's only tested that the program notices when a range names a line or leaf that
  isn't there, and that it puts an end after its work's chapters and searches for it backward.

- **A librarian's decision stands,** unless it's on a leaf whose order is a guess. Then it waits, and
  the boundary is taken to be anywhere on the leaves with that number, and nowhere else. A line that a
  decision names is transcribed, or is in a marked gap. It's only tested that every such line can be
  named.

- **A list is refused for its order just if it contradicts itself,** in the ranges or decisions of some
  two boundaries. That's judged by the lines and gaps that the collection has, with its leaves in
  their guessed order. So a true list may be refused if the guess is wrong, or if a boundary lay in
  lost text that has no gap.

- **No work gets text that may not be its own.** Each stretch of text has a list of possible owners,
  and the true one is on it, wherever in their ranges the undecided boundaries turn out to be. Apart
  from title pages, a work gets a stretch just if that list has nothing but the work and its chapters.
  It's only tested that the list has no needless owners, and that it allows for a wrong guess at the
  order of leaves.

- **No work gets a line of a title page,** or of a front that may be one because its leaf has the same
  heading as the first. Only those sides are taken from a work, and setting them apart doesn't lose,
  repeat or reorder any passage. Reading `title_page`, recording which heading a leaf repeats, and
  joining, counting and writing the pages are only tested.

- **Cutting the lines at the boundaries keeps every character,** once and in order, with its leaf, side
  and line. It's only tested that the cuts fall in the right places, and that gaps and blank sides get
  through to the library.

- **Each note is either attached once, or set aside once for the review.** A place is chosen for the
  words that a note quotes only if it's their one match in the lines that are searched. The other
  rules for which notes are attached, and to which passage, are only tested.

- **Nothing on the disk changes but the library,** and that's only saved after its folder has been
  checked. What the check refuses is only tested.

One rule is checked on every run, and not proved: the boundaries are in order when the lines are cut.
If they weren't, the program would stop before it wrote anything.

### What's only tested
- **Reading the collection and writing the library.** Tests make up collections, some with lines of
  thousands of syllables, and expect every character and note to come back once, under its own
  reference.
- **The lists' columns.** A list has to read the same with any columns of your own, and a respelled
  heading has to be read as the right one or be refused.
- **The stages working together.** Made-up collections have gaps, shared numbers, broken syllables,
  notes, chapters, ends, title pages and decisions. A plain model of the rules says where each passage
  and note should go, and what the review should list and count.
- **Wrong owners and wrong notes.** Other tests know the truth about a made-up collection, and none
  of the rules. They expect no syllable to get the wrong owner, even if leaves are misfiled, and no
  note to be attached to other words than its own. They also expect a librarian to be asked if words
  stand twice, or if a range ends on its work's lost beginning.
- **Syllables.** Tests spell them in both scripts, with varied punctuation, apostrophes, emphasis marks
  and anusvaras. Every match has to be found, and every reference has to name the point that it was
  written for.
- **Failures.** A crash, a power cut or a second run at the same time never leaves half a library.
- **Size.** A made-up canon of 30,000 leaves and 150 MB takes 10 to 20 seconds and 650 MB of memory. Its
  ranges are 49 leaves wide. If each is a whole volume of 300, it takes about 90 seconds.
- **The example above,** which a script runs just as it's shown.
