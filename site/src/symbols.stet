// Symbols aren't wording, so no count or highlight shows a change to one. This finds such changes.
import unicode
import ./differences { Difference }
import ./highlights
import ./trace { Side, Trace }

// Whether a symbol was added, dropped, changed, reordered, or moved past a word that isn't marked.
pub fn differ(trace: Trace, found: [Difference]) -> Bool {
  symbols_on(trace, :a, found) != symbols_on(trace, :b, found)
}

// The symbols that aren't between two ignored words, each with how many plain words come before it.
fn symbols_on(trace: Trace, side: Side, found: [Difference]) -> List<(Int, Char)> {
  version = trace.version(side)
  markings = highlights.markings(trace, side, found)
  var seen = List<(Int, Char)>(), plain_words = 0
  for at in 0..=markings.size {
    (before, after) = (markings.get(at - 1), markings.get(at))
    if before == :plain { plain_words += 1 }
    if before == :ignored and after == :ignored { continue }

    for char in version.text_before(version.all_words, at).chars {
      if is_symbol(char) { seen.push((plain_words, char)) }
    }
  }

  seen
}

// Currency signs are always words.
fn is_symbol(char: Char) -> Bool {
  unicode.category(char) is :math_symbol | :modifier_symbol | :other_symbol
}
