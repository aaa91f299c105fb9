// Returns the word with its listed breaks, which the order of the lines mustn't change.
fn broken(list: Str, word: Str) -> Text {
  written = patterns.parse(list.replace(";", "\n"))
  letters = word.char_list()
  is_listed = BreakList(written).decide(letters)
  expect BreakList(written.reversed()).decide(letters) == is_listed
  List.filled_by(letters.size, at => "{if is_listed[at] { "|" } else { "" }}{letters[at]}").join("")
}

test "a pattern matches wherever it occurs, overlaps included" {
  expect broken("break f|f", "fff-ff") == "f|f|f-f|f"
  expect broken("break a|b|a", "ababab") == "a|b|a|b|ab"
  expect broken("break f|lich", "flic") == "flic"
  expect broken("", "fl") == "fl" and broken("break f|l", "") == ""
}

test "case is ignored, by simple folding" {
  expect broken("break AUF|l", "aufLage") == "auf|Lage"
  expect broken("break s|t; break Σ|k", "ſt ς\u{212a}") == "ſ|t ς|\u{212a}"
  expect broken("break ß|t", "ẞt sst") == "ẞ|t sst"
  expect broken("break f|i", "fI fı fİ") == "f|I fı fİ"
}

test "an anchor asks that no letter or mark is on its side" {
  words = "fl afl fla 1fl. e\u{301}fl fl\u{301} fl"
  expect broken("break f|l at start", words) == "f|l afl f|la 1f|l. e\u{301}fl f|l\u{301} f|l"
  expect broken("break f|l at end", words) == "f|l af|l fla 1f|l. e\u{301}f|l fl\u{301} f|l"
  expect broken("break f|l at both", words) == "f|l afl fla 1f|l. e\u{301}fl fl\u{301} f|l"
}

test "the longest pattern with a bar at a place decides it" {
  list = "break f|lich; join pf|licht; break opf|licht"
  expect broken(list, "höflich Pflicht Kopflicht") == "höf|lich Pflicht Kopf|licht"
  expect broken("break of|f|l; join stof|flos", "stofflos") == "stoff|los"
  expect broken("break f|l; join af|l at start", "afl aafl") == "afl aaf|l"
}

test "a pattern's length counts characters, and not bytes or bars" {
  expect broken("break 語f|l; join f|lab", "語flab") == "語flab"
  expect broken("break a|f|l; join f|lab", "aflab") == "a|flab"
}

test "a break wins a tie" {
  expect broken("join f|la; break uf|l", "Auflage") == "Auf|lage"
  expect broken("join f|l at both; break F|L; join f|l; join f|l", "fl") == "f|l"
}
