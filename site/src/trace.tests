import ./helpers { trace_of }

test "a word's place counts only the remaining words before it" {
  version = trace_of("x y z a b x y z c", "a", 1, ignoring: ["x y z"]).a
  expect version.places() == [none, none, none, 0, 1, none, none, none, 2]
}

test "the text before a word goes back to the last one, or to the start" {
  version = trace_of("“A, x y z b!”", "a", 1, ignoring: ["x y z"]).a
  expect version.text_before(version.all_words, 1) == ", "
  for at, text in ["“", ", x y z ", "!”"] { expect version.text_before(version.words, at) == text }
}
