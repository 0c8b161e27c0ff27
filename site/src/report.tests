import ./model { drawn_case, ignoring_case }
import ./helpers { Token, report_of, text_of }
import ./settings { Settings }
import ./thinning

// These share 9 of their 11 words, which is 81%.
const close: List<Text> = ["a b c d e f g h i j", "a b c d e f g h i k"]

test "a pair's outcome depends on both the buckets and the exact count" {
  wide_net = Banding { bands: 24, size: 1 }
  narrow_net = Banding { bands: 1, size: 8 }
  (banding, threshold, expected) = each(
    (wide_net, 81, Outcome.found),
    (wide_net, 82, Outcome.false_lead),
    (narrow_net, 81, Outcome.missed),
    (narrow_net, 82, Outcome.passed_over),
  )

  pair = report_of(close, Settings { phrase_length: 1, banding, threshold }).pair(0, 1)
  expect pair.overlap == Overlap { shared: 9, only_first: 1, only_second: 1 }
  expect pair.outcome == expected
}

test "a retyped copy is found whatever the settings" (settings: Settings) {
  text = "The north span has a crack, and the city knew in May."
  retyped = "THE NORTH SPAN has a crack -- and\n  the city knew in may"
  report = report_of([text, "Lunch is at noon on the third floor today.", retyped], settings)
  expect report.signatures[0] == report.signatures[2]
  expect report.pair(0, 2).outcome == :found
}

test "no documents, or only one, make no pairs" {
  expect report_of([], Settings {}).pairs() == []
  expect report_of(["a b c", "short"], Settings {}).pairs() == []
}

fn plain_phrases(tokens: [Token], length: Int) -> List<List<Token>> {
  var found = List<List<Token>>()
  for end in length..=tokens.size {
    if not found.has(tokens[end - length..end]) { found.push(tokens[end - length..end]) }
  }

  found
}

test "the counts match a plain model" (texts: List<List<Token>>, settings: Settings) {
  report = report_of(texts.map(tokens => text_of(tokens)), settings)
  long_enough = texts.filter(tokens => tokens.size >= settings.phrase_length)
  expect report.size() == long_enough.size

  for pair in report.pairs() {
    first = plain_phrases(long_enough[pair.first], settings.phrase_length)
    second = plain_phrases(long_enough[pair.second], settings.phrase_length)
    shared = second.count(phrase => first.has(phrase))
    total = first.size + second.count(phrase => not first.has(phrase))
    expect (pair.overlap.shared, pair.overlap.total()) == (shared, total)
    expect (pair.outcome is :found | :missed) == (shared * 100 >= total * settings.threshold)
  }
}

test "signatures, buckets and outcomes match the plain model" (seed: u32) {
  drawn = if each(false, true) { ignoring_case(seed) } else { drawn_case(seed) }
  texts = drawn.memos.map(memo => copy memo.text)
  report = report_of(texts, drawn.settings, ignoring: drawn.passage_texts())
  expect report.signatures.map(signature => signature.map(number => Int(number)))
    == drawn.compared().map(memo => drawn.signature(memo))
  expect report.pairs().map(
    it => (Int(it.overlap.shared), it.overlap.total(), it.shared_bands.size, Text(it.outcome.label))
  ) == drawn.pairs().map(it => (it.shared, it.total, it.buckets(), copy it.verdict))
}

test "the results are those of documents that hold only their remaining words, in any order" (
  seed: u32,
) {
  drawn = ignoring_case(seed)
  cut_down = report_of(drawn.memos.map(memo => drawn.remaining(memo).join(" ")), drawn.settings)
  for passages in [drawn.passage_texts(), drawn.passage_texts().reversed()] {
    report = report_of(drawn.memos.map(memo => copy memo.text), drawn.settings, ignoring: passages)
    expect report.signatures == cut_down.signatures and report.pairs() == cut_down.pairs()
    expect thinning.stand_ins(report, []) == thinning.stand_ins(cut_down, [])
  }
}
