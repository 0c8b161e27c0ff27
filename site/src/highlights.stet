// Divides a pair's texts into the pieces that the exact check draws.
import ./differences { Difference, PausedWords, Stretch }
import ./pauses { pauses_in }
import ./trace { Side, Trace, Version }

// The stretches count remaining words. Finding them can take a while, so the functions that need
// them are given them as `found`.
pub fn differences_in(trace: Trace) -> List<Difference> {
  differences.between(with_pauses(trace.a), with_pauses(trace.b))
}

fn with_pauses(version: Version) -> PausedWords {
  PausedWords { words: version.wording(), pauses: pauses_in(version) }
}

// The number is a difference's index. `lacks` has no text, and is where the other side's would be.
pub type Marking = plain | ignored | differs(Size) | lacks(Size)

pub data Piece { text: Text, marking: Marking }

// One side's whole text, divided into what's ignored, what the other side has in the same order,
// and what it lacks.
pub fn pieces(trace: Trace, side: Side, found: [Difference]) -> List<Piece> {
  claim result.flat_map(piece => piece.text.bytes) == trace.version(side).entry.document.text

  text = trace.version(side).entry.document.text
  var laid = List<Piece>(), reached: Size = 0
  for span in marked_spans(trace, side, found) {
    laid.push(Piece { text: text[reached..span.start], marking: :plain })
    laid.push(Piece { text: text[span.start..span.end], marking: span.marking })
    reached = span.end
  }

  laid.push(Piece { text: text[reached..], marking: :plain })
  laid
}

// How each of one side's `all_words` is marked.
pub fn markings(trace: Trace, side: Side, found: [Difference]) -> List<Marking> {
  version = trace.version(side)
  var compared = List.filled(version.words.size, Marking.plain)
  for index, stretch in stretches_on(side, found) {
    compared[stretch.from..stretch.to].fill(:differs(index))
  }

  version.places().map(place => if place is some(at) { compared[at] } else { Marking.ignored })
}

data Span { start: Size, end: Size, marking: Marking }

// Words that are next to each other and marked alike make one span, from its first byte to its
// last.
fn marked_spans(trace: Trace, side: Side, found: [Difference]) -> List<Span> {
  version = trace.version(side)
  var gaps = List<Span>()
  for index, stretch in stretches_on(side, found) {
    if stretch.from == stretch.to {
      byte = version.words.get(stretch.to)?.start else version.words[stretch.to - 1].end
      gaps.push(Span { start: byte, end: byte, marking: :lacks(index) })
    }
  }

  var spans = List<Span>()
  for at, marking in markings(trace, side, found) {
    word = version.all_words[at]
    if edit spans.last() is some(last) and last.marking == marking {
      last.end = word.end
    } else {
      spans.push(Span { start: word.start, end: word.end, marking })
    }
  }

  (gaps + spans.filter(span => span.marking != :plain)).sorted_by(span => span.start)
}

fn stretches_on(side: Side, found: [Difference]) -> List<Stretch> {
  found.map(difference => if side == :a { difference.a } else { difference.b })
}
