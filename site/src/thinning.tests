import ./model { drawn_case, ignoring_case }
import ./helpers { report_of }
import ./settings { Banding, Settings }

test "a chain of small edits doesn't set aside a document that's far from the one kept" {
  // Each of the first three shares 60% with the next, but the first and third share only 33%.
  texts: List<Text> = ["a b c d", "b c d e", "c d e f", "A B C D", "x y z"]
  report = report_of(texts, Settings { phrase_length: 1, banding: Banding { bands: 24, size: 1 } })
  expect stand_ins(report) == [none, 0, none, 0, none]
}

test "a missed pair sets nothing aside" {
  texts: List<Text> = ["a b c d e f g h i j", "a b c d e f g h i k"]
  report = report_of(texts, Settings { phrase_length: 1, banding: Banding { bands: 1, size: 8 } })
  expect report.pair(0, 1).outcome == :missed and stand_ins(report) == [none, none]
}

test "what's set aside matches the plain model" (seed: u32) {
  drawn = if each(false, true) { ignoring_case(seed) } else { drawn_case(seed) }
  texts = drawn.memos.map(memo => copy memo.text)
  report = report_of(texts, drawn.settings, ignoring: drawn.passage_texts())
  (compared, losses) = (drawn.compared(), drawn.thinned())
  expect stand_ins(report).map(kept => kept.map(at => compared[at].id))
    == compared.map(memo => losses.first_where(loss => loss.b == memo)?.a.id)
}
