// Splits a line into syllables, so that a phrase can be found however it's punctuated. This is only
// for comparing, and nothing here is ever written out.
import unicode

pub data Syllable {
  key: Text,    // Its letters, in one of the ways in which they can be typed.
  start: Size,  // Where a work would begin if this were its first syllable.
  touches_line_start: Bool,
  touches_line_end: Bool,
}

pub fn split(line: Str) -> List<Syllable> {
  var found = List<Syllable>(), rest = line
  found.reserve(line.size / 8)  // A Tibetan syllable and its tsheg seldom have fewer bytes.

  // Asking each syllable is much slower.
  variants = Variant.all.filter(variant => line.contains(variant.typed))
  is_plain = variants.is_empty() and not has_early_anusvara(line)
  loop {
    (marks, after_marks) = split_punctuation(rest)
    (letters, after) = split_first_syllable(after_marks)
    if letters.is_empty() { return found }

    // The marks before an opening mark close the previous passage, and the others go with this one.
    (closing, _) = unicode.split_prefix_where(marks, c => not is_opening_mark(c))
    found.push(Syllable {
      key: if is_plain {
        unicode.nfd(letters)
      } else {
        unicode.nfd(spell_plainly(letters, variants))
      },
      start: if found.is_empty() { 0 } else { line.size - rest.size + closing.size },
      touches_line_start: after_marks.size == line.size,
      touches_line_end: after.is_empty(),
    })

    rest = after
  }
}

// An opening is read forward from its first syllable, and a closing backward from its last.
pub type Direction = forward | backward

// Returns the index of the item that's met after `passed` others, in a list of `size`.
pub fn Direction.index(self, passed: Size, size: Size) -> Size {
  match self {
    :forward => passed
    :backward => size - 1 - passed
  }
}

// Returns a line's syllables as they're met. Backward, that's as if in a mirror, with each one's
// letters reversed and the line's ends swapped, so the same rules of comparing serve both ways.
pub fn read(line: Str, direction: Direction) -> List<Syllable> {
  var found = split(line)
  if direction is :forward { return found }
  found.reverse()
  for edit syllable in found {
    syllable.key = reverse_letters(syllable.key)
    swap(edit syllable.touches_line_start, edit syllable.touches_line_end)
  }

  found
}

fn reverse_letters(key: Str) -> Text {
  var reversed = ""
  for c in reverse key.char_list() { reversed.push_char(c) }
  reversed
}

// Other ways to type some letters, which NFD leaves as they are.
table Variant       | typed: Str | plain: Str {
  left_apostrophe   | "‘"        | "'"
  right_apostrophe  | "’"        | "'"
  letter_apostrophe | "\u{2bc}"  | "'"
  om                | "\u{f00}"  | "\u{f68}\u{f7c}\u{f7e}"
  long_vocalic_r    | "\u{f77}"  | "\u{fb2}\u{f71}\u{f80}"
  long_vocalic_l    | "\u{f79}"  | "\u{fb3}\u{f71}\u{f80}"
  emphasis_crescent | "\u{f35}"  | ""
  emphasis_ring     | "\u{f37}"  | ""
}

fn spell_plainly(letters: Str, variants: [Variant]) -> Text {
  var spelled: Text = letters
  for variant in variants { spelled = spelled.replace(variant.typed, variant.plain) }
  if has_early_anusvara(spelled) { put_anusvaras_last(spelled) } else { spelled }
}

const anusvara = "\u{f7e}"

// Whether an anusvara has more of its stack after it. Few do, even in mantras.
fn has_early_anusvara(text: Str) -> Bool {
  var rest = text
  while rest.cut_text(anusvara).1 is some(after) {
    if after.chars.first() is some(next) and is_stacked(next) { return true }
    rest = after
  }

  false
}

// NFD puts a stack's other signs in order, but never moves one past an anusvara.
fn put_anusvaras_last(letters: Str) -> Text {
  var spelled = "", rest = letters
  while not rest.is_empty() {
    (bases, after_bases) = unicode.split_prefix_where(rest, c => not is_stacked(c))
    (signs, after) = unicode.split_prefix_where(after_bases, c => is_stacked(c))
    spelled += bases
    if signs.chars.any(c => is_vowel_sign(c)) {
      spelled += signs.replace(anusvara, "") + anusvara.repeat(signs.count(anusvara))
    } else {
      spelled += signs
    }

    rest = after
  }

  spelled
}

// Subjoined letters, vowel signs and the anusvara are among these, but the visarga isn't.
fn is_stacked(c: Char) -> Bool { unicode.category(c) is :nonspacing_mark }

fn is_vowel_sign(c: Char) -> Bool { c is '\u{f71}'..='\u{f7d}' | '\u{f80}' | '\u{f81}' }

// Returns the punctuation that some text begins with, and the rest. Emphasis marks are punctuation
// unless they touch a letter.
fn split_punctuation(text: Str) -> (Str, Str) {
  (marks, after) = unicode.split_prefix_where(text, c => is_separator(c) or is_emphasis(c))
  if after.is_empty() { return (marks, after) }
  (punctuation, _) = unicode.split_suffix_where(marks, c => is_emphasis(c))
  (punctuation, text[punctuation.size..])
}

fn is_emphasis(c: Char) -> Bool { c is '\u{f35}' | '\u{f37}' }

const visarga = '\u{f7f}'

// A visarga ends its syllable, with any marks that follow it, since it seldom has a tsheg after it.
fn split_first_syllable(text: Str) -> (Str, Str) {
  (letters, ending) = unicode.split_prefix_where(text, c => c != visarga and not is_separator(c))
  if not ending.starts_with("\u{f7f}") { return (letters, ending) }
  (_, after) = unicode.split_prefix_where(ending, c => not is_separator(c) and is_combining(c))
  (text[..text.size - after.size], after)
}

// The visarga is one of these.
fn is_combining(c: Char) -> Bool {
  unicode.category(c) is :nonspacing_mark | :spacing_mark | :enclosing_mark
}

inline fn is_separator(c: Char) -> Bool {
  match c {
    '\u{f40}'..='\u{fbc}' => false  // Tibetan letters are most of the text, so this saves time.
    // Tsheg, shad, the repetition mark and closing brackets.
    '\u{f0b}'..='\u{f14}' | '\u{f34}' | '\u{f3b}' | '\u{f3d}' | '\u{fd2}' => true
    // The same in Wylie transliteration.
    '/' | '|' | '_' | ';' | '*' | ':' | '=' | '>' | ')' => true
    else => c.is_space() or is_opening_mark(c) or unicode.is_default_ignorable(c)
  }
}

// Head marks such as ༄༅, the section mark ༈ and opening brackets, and Wylie's signs for them.
fn is_opening_mark(c: Char) -> Bool {
  c is '\u{f01}'..='\u{f0a}' | '\u{f3a}' | '\u{f3c}' | '\u{fd0}' | '\u{fd1}' | '\u{fd3}' | '\u{fd4}'
    | '@' | '#' | '$' | '%' | '!' | '<' | '('
}
