import ./helpers { Token, text_of, trace_of }

fn marked(trace: Trace, side: Side) -> Text {
  trace.passages(side).map(it => if it.differs { "[{it.text}]" } else { it.text }).join("")
}

test "differing words are marked on the side that has them" {
  trace = trace_of("It is NOT safe. Deep, wide cracks!", "it is safe: ordinary wear", 2)
  expect marked(trace, :a) == "It is [NOT] safe. [Deep, wide cracks]!"
  expect marked(trace, :b) == "it is safe: [ordinary wear]"
}

test "no text is lost, and what isn't marked is the same on both sides" (
  a: List<Token>,
  b: List<Token>,
) {
  trace = trace_of("“É {text_of(a)}”", "{text_of(b)}, é.", 1)
  for side in Side.all {
    expect trace.passages(side).map(it => it.text).join("")
      == trace.version(side).entry.document.text
  }

  unmarked = Side.all.map(side => {
    trace.passages(side).filter(it => not it.differs).flat_map(it => words.wording(it.text))
  })

  expect unmarked[0] == unmarked[1]
}
