fn keys(line: Str) -> List<Text> { split(line).map(syllable => syllable.key) }

test "splits Tibetan and Wylie at their punctuation" {
  expect keys("༄༅། །ཀ་ཁྱི༌ག། ང") == ["ཀ", "ཁྱི", "ག", "ང"]
  expect keys("@#/ /g.yag pa'i//") == ["g.yag", "pa'i"]
  expect keys(each("", "། །")).is_empty()
}

// Librarians count by the lists in README.md, so keep these the same as those.
const closing_marks = "་༌།༎༏༐༑༒༓༔༴༻༽࿒/|;:=*_#>)"
const opening_marks = "༁༂༃༄༅༆༇༈༉༊༺༼࿐࿑࿓࿔@$%!<("

test "just the listed characters are punctuation" {
  for code in 0..=0xffff {
    c = Char.of(u32(code)) else continue
    if c == visarga { continue }  // It isn't punctuation, and has its own test.
    line = "a{c}b"
    expected: List<Text> = if opening_marks.contains("{c}") {
      [line, "{c}b"]
    } else if closing_marks.contains("{c}") or c.is_space() or unicode.is_default_ignorable(c) {
      [line, "b"]
    } else {
      [line]
    }

    expect split(line).map(syllable => "{line[syllable.start..]}") == expected
  }
}

test "a visarga ends its syllable, after any combining marks, but Wylie's H doesn't" {
  expect keys("མཿསརྦ་མཿ་ས") == ["མཿ", "སརྦ", "མཿ", "ས"]
  expect keys("ཀཿ\u{f35}\u{f7f}\u{20dd}ཁ") == ["ཀཿ\u{f35}\u{f7f}\u{20dd}", "ཁ"]
  expect keys("ཀཿ\u{fe00}ཁ") == ["ཀཿ", "ཁ"]  // An invisible mark is punctuation, here too.
  expect keys("na maHsarba") == ["na", "maHsarba"]
}

test "two encodings of one stack are the same syllable" {
  expect keys("\u{f43}\u{f73}") == keys("\u{f42}\u{fb7}\u{f71}\u{f72}")
}

test "a Tibetan character is the same as the parts that Unicode gives for it, in any stack" {
  vowel = each("", "\u{f71}", "\u{f72}", "\u{f74}", "\u{f83}")
  for code in 0xf00..=0xfff {
    c = Char.of(u32(code)) else panic("the block has no surrogates")
    line = "ཀ{c}{vowel}ག"
    expect keys(line) == keys(unicode.nfkd(line))
  }
}

test "a head mark goes with what follows it, and a closing shad with what came before" {
  line = "།ཀ།། ༄༅། །ཁ། །ག"
  expect split(line).map(syllable => "{line[syllable.start..]}") == [line, "༄༅། །ཁ། །ག", "ག"]
}
