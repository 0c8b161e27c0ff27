import ./helpers { trace_of }

test "a pause is the strongest break between two words, and a text's ends count as a sentence's" {
  expect pauses_in(trace_of("One, two\nthree?\nFour", "x", 1).a)
    == [:sentence_end, :word_end, :line_end, :sentence_end, :sentence_end]
}

test "a pause takes in the ignored words between two that remain" {
  trace = trace_of("One x. Y z two", "x", 1, ignoring: ["x y z"])
  expect pauses_in(trace.a)[1] == :sentence_end
}
