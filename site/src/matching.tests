import ./helpers { Token, text_of }
import ./words { wording }

fn patterns(passages: [Text]) -> List<Pattern> { passages.map(text => Pattern(wording(text))) }

fn left_of(text: Str, passages: [Text]) -> Text {
  all = wording(text)
  remaining(all, ignored_words(all, patterns(passages))).join(" ")
}

test "every whole occurrence goes, whatever its capitals and punctuation, and the rest closes up" {
  expect left_of("A: not FOR release; b. Not for release!", ["not for release"]) == "a b"
  expect left_of("not for releases, not for", ["not for release"]) == "not for releases not for"
  expect left_of("", ["not for release"]) == "" and left_of("a b c", []) == "a b c"
}

test "occurrences that overlap all count" {
  expect left_of("x a b a b a y", ["a b a"]) == "x y"
  expect left_of("x a b c d e y", ["a b c", "c d e"]) == "x y"
}

test "ignoring a passage makes no new match, for another or for itself" {
  expect left_of("a x y z b c", ["x y z", "a b c"]) == "a b c"
  expect left_of("a a b c b c", ["a b c"]) == "a b c"
}

test "a word is ignored just when a plain search finds it in a passage, in either order" (
  text: List<Token>,
  passages: List<List<Token>>,
) {
  var expected = List.filled(text.size, false)
  for passage in passages {
    var is_found = false
    for end in passage.size..=text.size {
      if text[end - passage.size..end] == passage {
        expected[end - passage.size..end].fill(true)
        is_found = true
      }
    }

    expect Pattern(wording(text_of(passage))).is_in(wording(text_of(text))) == is_found
  }

  listed = patterns(passages.map(passage => text_of(passage)))
  expect ignored_words(wording(text_of(text)), listed) == expected
  expect ignored_words(wording(text_of(text)), listed.reversed()) == expected
}

// Comparing the passage afresh at each word would take billions of steps.
test "a long passage that nearly matches everywhere is quick to find" {
  passages = List.filled_by(20, n => "a ".repeat(10_000 + n) + if n % 2 == 0 { "b" } else { "" })
  expect left_of("x {"a ".repeat(19_990)} y", passages) == "x y"
}
