import ./helpers { Token, text_of, trace_of }

test "the phrase that's ranked first is the one in the signature" (tokens: List<Token>) {
  trace = trace_of("one two {text_of(tokens)}", "three four five", 2)
  for side in Side.all {
    for index, kept in trace.version(side).signature {
      ranking = rank(trace, side, index)
      expect ranking[0].scrambled == kept
      expect ranking.filter(it => wins(trace, side, it.phrase).has(index)) == [ranking[0]]
    }
  }
}

fn ranked(numbers: [u32]) -> List<Ranked> {
  numbers.map(scrambled => Ranked { phrase: "", scrambled })
}

test "a crowded line is cut short, but never before a document's smallest number" {
  expect line_end(ranked([1, 2]), ranked([3]), 2) == u32.max_value()
  expect line_end(ranked([1, 2, 5, 9]), ranked([3]), 2) == 5
  expect line_end(ranked([1, 2, 5, 9]), ranked([7]), 2) == 7
}
