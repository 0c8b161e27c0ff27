// Places in a pair's texts, and what the phrases there have in common with the other text.
import ./trace { Side, Trace }

// The phrase that starts at one word of one document.
pub data Spot { side: Side, at: Size }

// The last few words start no phrase, so they stand for the last one.
pub fn nearest(trace: Trace, spot: Spot) -> Spot {
  Spot { ..spot, at: min(spot.at, trace.version(spot.side).in_order.size - 1) }
}

pub fn phrase_at(trace: Trace, spot: Spot) -> Text { trace.version(spot.side).in_order[spot.at] }

pub fn find(trace: Trace, side: Side, phrase: Str) -> Spot? {
  Spot { side, at: try trace.version(side).in_order.find_where(other => other == phrase) }
}

// The first phrase that the two don't share, or else the first phrase of all.
pub fn first_difference(trace: Trace) -> Spot {
  for side in Side.all {
    if trace.version(side).in_order.find_where(phrase => not trace.shares(phrase)) is some(at) {
      return Spot { side, at }
    }
  }

  Spot { side: :a, at: 0 }
}

// A word as it's written, and the text after it. `at` is its place among the remaining words, and
// `heat` is the percentage of the phrases that it's part of which the other document lacks. A run
// of ignored words makes one tile, which has no place.
pub data Tile { word: Text, after: Text, at: Size? = none, heat: Int = 0 }

pub fn tiles(trace: Trace, side: Side) -> List<Tile> {
  version = trace.version(side)
  text = version.entry.document.text
  is_shared = version.in_order.map(phrase => trace.shares(phrase))
  var laid = List<Tile>()
  for index, place in version.places() {
    found = version.all_words[index]
    word = text[found.start..found.end]
    after = version.text_before(version.all_words, index + 1)
    if place is some(at) {
      covering = is_shared[max(0, at + 1 - version.entry.length)..min(at + 1, is_shared.size)]
      heat = 100 * covering.count(shared => not shared) / covering.size
      laid.push(Tile { word, after, at, heat })
    } else if edit laid.last() is some(run) and run.at is none {
      run.word.add("{run.after}{word}")
      run.after = after
    } else {
      laid.push(Tile { word, after })
    }
  }

  laid
}
