test "capitals, spacing and punctuation aren't part of the wording" {
  expect wording("  The BRIDGE —\r\nis (not) safe!") == ["the", "bridge", "is", "not", "safe"]
  expect wording("") == [] and wording(" … -- ?! ❤️ ") == []
}

test "an apostrophe or a number's separator stays inside its word" {
  expect wording("Don’t pay 'Ann' $48,000.50, or 3.")
    == ["don't", "pay", "ann", "48,000.50", "or", "3"]
  expect wording("1.5 million") != wording("15 million")
  expect wording("end.Next, 1, 2") == ["end", "next", "1", "2"]
}

test "the ways that one word can be encoded are all the same word" {
  expect wording("CAFE\u{301} o\u{fb03}ce sub\u{ad}mit") == ["café", "office", "submit"]
  expect wording("\u{feff}Memo") == ["memo"]
  expect wording("resume") != wording("résumé")
}

test "scripts without spaces are read a character at a time" {
  expect wording("大桥PDF关闭。") == ["大", "桥", "pdf", "关", "闭"]
  expect wording("Мост закрыт") == ["мост", "закрыт"]
}

test "a word knows where it is in the text" {
  expect find_words("É, b")
    == [Word { start: 0, end: 2, spelling: "é" }, Word { start: 4, end: 5, spelling: "b" }]
}

test "words are never empty, and never overlap" (text: Text) {
  var reached = 0
  for word in find_words(text) {
    expect reached <= word.start < word.end <= text.size and not word.spelling.is_empty()
    reached = word.end
  }
}

test "retyping a text with other spacing and capitals keeps its wording" (text: Text) {
  expect wording("\n {text.replace(" ", " \t ").upper_ascii()} !") == wording(text)
}
