import ./model { drawn_case, ignoring_case }
import ./helpers { report_of }
import ./report { Report }
import ./settings { Banding, Settings }

test "a chain of small edits doesn't set aside a document that's far from the one kept" {
  // Each of the first three shares 60% with the next, but the first and third share only 33%.
  texts: List<Text> = ["a b c d", "b c d e", "c d e f", "A B C D", "x y z"]
  report = report_of(texts, Settings { phrase_length: 1, banding: Banding { bands: 24, size: 1 } })
  expect stand_ins(report, []) == [none, 0, none, 0, none]
}

test "a missed pair sets nothing aside" {
  texts: List<Text> = ["a b c d e f g h i j", "a b c d e f g h i k"]
  report = report_of(texts, Settings { phrase_length: 1, banding: Banding { bands: 1, size: 8 } })
  expect report.pair(0, 1).outcome == :missed and stand_ins(report, []) == [none, none]
}

// A word is a phrase, and there are enough bands that no pair is missed.
fn word_by_word(texts: [Text]) -> Report {
  report_of(texts, Settings { phrase_length: 1, banding: Banding { bands: 24, size: 1 } })
}

test "a choice doesn't take over a copy that falls short of the threshold with it" {
  // The last two each share 60% with the first, and 33% with each other.
  report = word_by_word(["b c d e", "a b c d", "c d e f"])
  expect stand_ins(report, []) == [none, 0, 0]
  expect stand_ins(report, [2]) == [1, none, none]
}

test "a choice doesn't take over a copy whose pair with it was missed" {
  texts: List<Text> = ["a b c d e f g h", "a b c d e f g h i", "a b c d e f g h j"]
  report =
    report_of(texts, Settings { phrase_length: 1, banding: Banding { bands: 2, size: 3 }, draw: 6 })
  expect report.pair(1, 2).outcome == :missed and stand_ins(report, []) == [none, 0, 0]
  expect stand_ins(report, [2]) == [1, none, none]
}

test "a row names her newest choice among its kept near duplicates, or else the earliest" {
  // Only the middle one is like both of the others.
  report = word_by_word(["a b c d", "b c d e", "c d e f"])
  expect stand_ins(report, []) == [none, 0, none]
  expect stand_ins(report, [3]) == [none, 2, none]
  expect stand_ins(report, [3, 1]) == [none, 2, none]
  expect stand_ins(report, [1, 3]) == [none, 0, none]
}

test "a choice that a newer one overrules sets nothing aside" {
  report = word_by_word(["a b c d", "b c d e", "c d e f"])
  expect stand_ins(report, [2, 1]) == [1, none, 1]
  expect stand_ins(report, [3, 2, 1]) == [none, 2, none]
}

test "a choice of a document that's too short changes nothing" {
  report = word_by_word(["!", "a b", "a b"])
  expect stand_ins(report, [1]) == [none, 0] and stand_ins(report, [1, 3]) == [1, none]
  expect stand_ins(word_by_word(["!"]), [1]) == []
}

test "what's set aside matches the plain model" (seed: u32) {
  var drawn = if each(false, true) { ignoring_case(seed) } else { drawn_case(seed) }
  if each(false, true) { drawn = drawn.with_choices(seed) }
  texts = drawn.memos.map(memo => copy memo.text)

  // The report numbers its documents from 1, with no gaps.
  choices = drawn.clicks.reversed().map(id => 1 + drawn.memos.count(memo => memo.id < id))
  report = report_of(texts, drawn.settings, ignoring: drawn.passage_texts())
  (compared, losses) = (drawn.compared(), drawn.thinned())
  expect stand_ins(report, choices).map(kept => kept.map(at => compared[at].id))
    == compared.map(memo => losses.first_where(loss => loss.b == memo)?.a.id)
}
