// How one scrambling orders a document's phrases, which is what a signature leaves out.
import ./signatures { Scrambling, phrase_number }
import ./trace { Side, Trace }

pub data Ranked { key phrase: Text, scrambled: u32 }

// The smallest comes first.
pub fn rank(trace: Trace, side: Side, index: Size) -> List<Ranked> {
  scrambling = Scrambling(trace.settings.draw, index)
  trace.version(side).entry.phrases
    .map(phrase => Ranked { phrase, scrambled: scrambling.apply(phrase_number(phrase)) })
    .sorted_by(ranked => ranked.scrambled)
}

// The scramblings under which this phrase has the document's smallest number.
pub fn wins(trace: Trace, side: Side, phrase: Str) -> List<Size> {
  number = phrase_number(phrase)
  var won = List<Size>()
  for index, kept in trace.version(side).signature {
    if kept == Scrambling(trace.settings.draw, index).apply(number) { won.push(index) }
  }

  won
}

// Where a line that shows both rankings should end, so that it has about `room` phrases of the
// longer one. It always reaches each document's smallest.
pub fn line_end(first: [Ranked], second: [Ranked], room: Size) -> u32 {
  whole = u32.max_value()
  crowded_from = min(first.get(room)?.scrambled else whole, second.get(room)?.scrambled else whole)
  max(crowded_from, max(first[0].scrambled, second[0].scrambled))
}
