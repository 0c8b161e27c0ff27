import ./helpers { Token, most_in_common, report_of, text_of, trace_of }
import ./model { ignoring_case }
import ./words

fn Piece.differs(self) -> Bool { @marking is :differs(_) }

fn shown(trace: Trace, side: Side) -> List<Piece> { pieces(trace, side, differences_in(trace)) }

fn marked(trace: Trace, side: Side) -> Text {
  shown(trace, side)
    .map(it => match it.marking {
      :plain | :lacks(_) => it.text
      :ignored => "<{it.text}>"
      :differs(_) => "[{it.text}]"
    })
    .join("")
}

test "differing words are marked on the side that has them" {
  trace = trace_of("It is NOT safe. Deep, wide cracks!", "it is safe: ordinary wear", 2)
  expect marked(trace, :a) == "It is [NOT] safe. [Deep, wide cracks]!"
  expect marked(trace, :b) == "it is safe: [ordinary wear]"
}

test "a sentence or a row that's added is marked whole, though its neighbor is like it" {
  (before, added, after) = each(
    ("", "The bridge is not safe for school buses", ". The bridge is safe for cars."),
    ("The bridge is safe for cars. ", "The tunnel is not safe for cars", "."),
    ("It is late. ", "It is\nnot too late", ". It is\ndark."),
    ("May 1 0 0\n", "May 2 0 0", "\nMay 3 0 0"),
  )

  (longer, shorter) = (before + added + after, before + after)
  expect marked(trace_of(longer, shorter, 1), :a) == "{before}[{added}]{after}"
  expect marked(trace_of(shorter, longer, 1), :b) == "{before}[{added}]{after}"
}

test "a changed fraction or power is marked" {
  trace = trace_of("Pay 1½ percent of 10³ dollars", "Pay 1¼ percent of 10⁶ dollars", 2)
  expect marked(trace, :a) == "Pay 1[½] percent of 10[³] dollars"
}

// Each amount is its minus, currency sign, figure and percent sign, any of which but the figure may
// be empty.
fn amounts() -> List<List<Text>> {
  var all = List<List<Text>>()
  for minus in ["", "-"] {
    for currency in ["", "$", "€", "₨"] {
      for figure in ["15", ".15", "1.5"] {
        for percent in ["", "%"] { all.push([minus, currency, figure, percent]) }
      }
    }
  }

  all
}

test "different amounts never have identical wording, and just the parts that differ are marked" {
  set_time_limit(120s)
  (before, after) =
    each(("", ""), ("It was ", "."), ("Net:", ", or 7"), ("in 2026 (", ")"), ("桥\n", "桥"))
  for ours in amounts() {
    for theirs in amounts() {
      trace = trace_of("{before}{ours.join("")}{after}", "{before}{theirs.join("")}{after}", 1)
      expect (ours, theirs, trace.has_identical_wording()) == (ours, theirs, ours == theirs)
      for (side, own, other) in [(Side.a, ours, theirs), (Side.b, theirs, ours)] {
        expect shown(trace, side).filter(it => it.differs()).map(it => it.text).join("")
          == own.filter(part => not other.has(part)).join("")
      }
    }
  }
}

test "no text is lost, and what isn't marked is the same on both sides" (
  a: List<Token>,
  b: List<Token>,
) {
  trace = trace_of("“É {text_of(a)}”", "{text_of(b)}, é.", 1)
  for side in Side.all {
    expect shown(trace, side).map(it => it.text).join("") == trace.version(side).entry.document.text
  }

  unmarked = Side.all.map(side => {
    shown(trace, side).filter(it => not it.differs()).flat_map(it => words.wording(it.text))
  })

  expect unmarked[0] == unmarked[1]
}

test "as few words as possible are marked, in pieces that run from one word to another" (
  a: List<Token>,
  b: List<Token>,
) {
  (first, second) = ([Token.red] + a, b + [Token.fee])
  trace = trace_of("({text_of(first)})", "{text_of(second).upper_ascii().replace(" ", ", ")}.", 1)
  for (side, size) in [(Side.a, first.size), (Side.b, second.size)] {
    marks = shown(trace, side).filter(it => it.differs())
    expect marks.sum(it => words.wording(it.text).size) == size - most_in_common(first, second)
    expect marks.all(it => not it.text.is_empty() and it.text.trim_chars(separators) == it.text)
    expect not marked(trace, side).contains("] [") and not marked(trace, side).contains("], [")
  }
}

const separators = ascii_set(" ,.()")

test "a long document with many changes has just its changed words marked" {
  first = List.filled_by(3000, n => "w{n}")
  second = List.filled_by(3000, n => if n % 5 == 0 { "x{n}" } else { "w{n}" })
  trace = trace_of(first.join(" "), second.join(" "), 3)
  for (side, letter) in [(Side.a, "w"), (Side.b, "x")] {
    expect shown(trace, side).filter(it => it.differs()).map(it => copy it.text)
      == List.filled_by(600, n => "{letter}{5 * n}")
  }
}

test "an ignored passage is never marked as differing, even in the middle of a change" {
  trace = trace_of(
    "It is very, PAGE 1 OF 2, very bad. Page 1 of 2",
    "It is page 1 of 2 bad",
    2,
    ignoring: ["page 1 of 2"],
  )
  expect marked(trace, :a) == "It is [very], <PAGE 1 OF 2>, [very] bad. <Page 1 of 2>"
  expect marked(trace, :b) == "It is <page 1 of 2> bad"
}

test "just the ignored words are struck through, and the rest are compared by themselves" (
  seed: u32,
) {
  drawn = ignoring_case(seed)
  texts = drawn.memos.map(memo => copy memo.text)
  report = report_of(texts, drawn.settings, ignoring: drawn.passage_texts())
  [a, b, ..] = drawn.compared() else return
  trace = Trace.of(report, 0, 1)
  common = most_in_common(drawn.remaining(a), drawn.remaining(b))
  for (side, memo) in [(Side.a, a), (Side.b, b)] {
    laid = shown(trace, side)
    expect laid.map(it => it.text).join("") == memo.text
    expect words_in(laid.filter(it => it.marking == :ignored)) == drawn.ignored(memo)
    expect words_in(laid.filter(it => it.marking != :ignored)) == drawn.remaining(memo)
    expect words_in(laid.filter(it => it.differs())).size == drawn.remaining(memo).size - common
  }

  expect trace.overlap_with_nothing_ignored()
    == trace_of(a.text, b.text, drawn.settings.phrase_length).pair.overlap
}

fn words_in(laid: [Piece]) -> List<Text> {
  laid.flat_map(it => words.wording(it.text)).map(word => Text(word))
}

fn numbered(trace: Trace, side: Side) -> Text {
  shown(trace, side)
    .map(it => match it.marking {
      :plain | :ignored => it.text
      :differs(index) | :lacks(index) => "[{index}{it.text}]"
    })
    .join("")
}

test "each difference has a place on both sides, and an ignored passage doesn't make it two" {
  trace = trace_of("New: a b, x y z, c d e. X y z", "“a d f e g”", 1, ignoring: ["x y z"])
  expect differences_in(trace).size == 4
  expect numbered(trace, :a) == "[0New]: a [1b], x y z, [1c] d [2]e[3]. X y z"
  expect numbered(trace, :b) == "“[0]a [1]d [2f] e [3g]”"
}

test "the differences are in the same places among the words that both sides have" (
  a: List<Token>,
  b: List<Token>,
) {
  trace = trace_of("桥{text_of(a)}", "{text_of(b)}桥", 1, ignoring: ["red tape fee"])
  outlines = Side.all.map(side => {
    var outline = List<Text>()
    for piece in shown(trace, side) {
      match piece.marking {
        :plain => outline.append(words_in([piece]))
        :differs(index) | :lacks(index) if outline.last() != "#{index}" => outline.push("#{index}")
        else => {}
      }
    }

    outline
  })

  expect outlines[0] == outlines[1]
  expect outlines[0].filter(it => it.starts_with("#"))
    == List.filled_by(differences_in(trace).size, index => "#{index}")
  expect outlines[0].map(it => it.first_bytes(1)).join(" ").contains("# #") == false
}
