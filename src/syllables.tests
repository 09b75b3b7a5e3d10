fn keys(line: Str) -> List<Text> { split(line).map(syllable => syllable.key) }

test "splits Tibetan and Wylie at their punctuation" {
  expect keys("༄༅། །ཀ་ཁྱི༌ག། ང") == ["ཀ", "ཁྱི", "ག", "ང"]
  expect keys("@#/ /g.yag pa'i//") == ["g.yag", "pa'i"]
  expect keys(each("", "། །")).is_empty()
}

// Librarians count by the lists in README.md, so keep these the same as those.
const closing_marks = "་༌།༎༏༐༑༒༓༔༴༻༽࿒/|;:=*_>)"
const opening_marks = "༁༂༃༄༅༆༇༈༉༊༺༼࿐࿑࿓࿔@#$%!<("

test "just the listed characters are punctuation" {
  for code in 0..=0xffff {
    c = Char.of(u32(code)) else continue
    if c == visarga { continue }  // It isn't punctuation, and has its own test.
    line = "a{c}b"
    expected: List<Text> = if opening_marks.contains("{c}") {
      [line, "{c}b"]
    } else if closing_marks.contains("{c}") or c.is_space() or unicode.is_default_ignorable(c) {
      [line, "b"]
    } else {
      [line]
    }

    expect split(line).map(syllable => "{line[syllable.start..]}") == expected
  }
}

test "a visarga ends its syllable, after any combining marks, but Wylie's H doesn't" {
  expect keys("མཿསརྦ་མཿ་ས") == ["མཿ", "སརྦ", "མཿ", "ས"]
  expect keys("ཀཿ\u{f35}\u{f7f}\u{20dd}ཁ") == ["ཀཿ\u{f7f}\u{20dd}", "ཁ"]
  expect keys("ཀཿ\u{fe00}ཁ") == ["ཀཿ", "ཁ"]  // An invisible mark is punctuation, here too.
  expect keys("na maHsarba") == ["na", "maHsarba"]
}

test "two encodings of one stack are the same syllable" {
  expect keys("\u{f43}\u{f73}") == keys("\u{f42}\u{fb7}\u{f71}\u{f72}")
}

test "a Tibetan character is the same as the parts that Unicode gives for it, in any stack" {
  vowel = each("", "\u{f71}", "\u{f72}", "\u{f74}", "\u{f83}")
  for code in 0xf00..=0xfff {
    c = Char.of(u32(code)) else panic("the block has no surrogates")
    line = "ཀ{c}{vowel}ག"
    expect keys(line) == keys(unicode.nfkd(line))
  }
}

const anusvara_sign = "\u{f7e}"
const emphasis_marks = "\u{f35}\u{f37}"
const vowel_signs = "\u{f71}\u{f72}\u{f73}\u{f74}\u{f75}\u{f76}\u{f77}\u{f78}\u{f79}\u{f7a}\u{f7b}\u{f7c}\u{f7d}\u{f80}\u{f81}"

test "no other letter is ignored, taken for an apostrophe, or swapped with an anusvara" {
  for code in 0..=0xffff {
    c = Char.of(u32(code)) else continue
    if is_separator(c) { continue }
    expect (keys("ཀ{c}") == ["ཀ"]) == emphasis_marks.contains("{c}")
    expect (keys("{c}") == ["'"]) == "'‘’\u{2bc}".contains("{c}")
    expect (keys("ཀ{anusvara_sign}{c}") == keys("ཀ{c}{anusvara_sign}"))
      == "{vowel_signs}{emphasis_marks}{anusvara_sign}".contains("{c}")
  }
}

// Each of these is one stack. Some have a subjoined letter or a tsa-phru before their vowel signs.
test "an anusvara is the same anywhere in its own stack, but not in the next" {
  middle = each("", "\u{fb1}", "\u{f39}", "\u{f35}", "\u{f71}", "\u{f74}")
  ending = each("", "\u{f83}", "\u{f7f}")
  for vowel in vowel_signs.chars {
    signs = "{middle}{vowel}"
    plain = keys("ཀ{signs}{anusvara_sign}{ending}")
    for typed in [signs, unicode.nfkd(signs)] {
      parts = typed.chars.map(c => "{c}")
      for at in 0..=parts.size {
        expect keys("ཀ{parts[..at].join("")}{anusvara_sign}{parts[at..].join("")}{ending}") == plain
      }
    }

    expect keys("ཀ{signs}{ending}") != plain
    expect keys("ཀ{anusvara_sign}ཁ{signs}") != keys("ཀཁ{signs}{anusvara_sign}")
  }
}

test "emphasis marks by themselves are closing punctuation, but beside a letter they're its own" {
  mark = each("\u{f35}", "\u{f37}", "\u{f35}\u{f37}")
  expect keys(each("{mark}", "{mark}། {mark}")).is_empty()
  line = "{mark} ཀ་{mark}་ཁ་{mark}༄{mark} ག་{mark}ང་{mark}"
  expect split(line).map(syllable => "{line[syllable.start..]}")
    == [line, "ཁ་{mark}༄{mark} ག་{mark}ང་{mark}", "༄{mark} ག་{mark}ང་{mark}", "{mark}ང་{mark}"]
}

test "a head mark goes with what follows it, and a closing shad with what came before" {
  line = "།ཀ།། ༄༅། །ཁ། །ག"
  expect split(line).map(syllable => "{line[syllable.start..]}") == [line, "༄༅། །ཁ། །ག", "ག"]
}
