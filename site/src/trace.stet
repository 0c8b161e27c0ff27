// One pair of documents, with all that the stages show about it.
import unicode
import ./buckets
import ./corpus { Entry }
import ./differences { Difference, Stretch, PausedWords }
import ./documents { Document }
import ./matching { remaining }
import ./phrases { Overlap }
import ./report { Pair, Report }
import ./settings { Settings }
import ./signatures { Signature }
import ./words { Spelling, Word }

pub table Stage | label: Str {
  phrases       | "Phrases"
  signatures    | "Signatures"
  buckets       | "Buckets"
  exact         | "Exact check"
}

pub table Side | letter: Str {
  a            | "A"
  b            | "B"
}

// `words` are those of `all_words` that aren't ignored. `in_order` has the phrase that starts at
// each of them, so it has repeats where the text does.
pub data Version {
  entry: Entry,
  signature: Signature,
  all_words: List<Word>,
  words: List<Word>,
  in_order: List<Text>,
}

fn Version.of(report: Report, at: Size) -> Version {
  claim identical(result.entry, report.corpus.entries[at])
    and result.signature == report.signatures[at]
  claim result.all_words == words.find_words(result.entry.document.text)
  claim result.words == remaining(result.all_words, result.entry.ignored)
  claim identical(Set.of(result.in_order), result.entry.phrases)

  entry = report.corpus.entries[at]
  all_words = words.find_words(entry.document.text)
  found = remaining(all_words, entry.ignored)
  in_order = phrases.cut(found.map(word => word.spelling), entry.length)
  Version { entry, signature: report.signatures[at], all_words, words: found, in_order }
}

fn Version.wording(self) -> List<Spelling> { @words.map(word => word.spelling) }

fn Version.full_wording(self) -> List<Spelling> { @all_words.map(word => word.spelling) }

fn Version.all_phrases(self) -> Set<Text> { Set.of(phrases.cut(@full_wording(), @entry.length)) }

pub data Trace { pair: Pair, settings: Settings, a: Version, b: Version }

pub fn Trace.of(report: Report, first: Size, second: Size) -> Trace {
  claim result.pair.first == first
    and result.pair.second == second
    and report.vouches_for(result.pair)
  claim result.a == Version.of(report, first) and result.b == Version.of(report, second)

  Trace {
    pair: report.pair(first, second),
    settings: Settings {
      phrase_length: report.corpus.length,
      banding: report.banding,
      threshold: report.threshold,
      draw: report.draw,
    },
    a: Version.of(report, first),
    b: Version.of(report, second),
  }
}

pub fn Trace.version(self, side: Side) -> read Version {
  if side == :a { @a } else { @b }
}

pub fn Trace.shares(self, phrase: Str) -> Bool {
  @a.entry.phrases.has(phrase) and @b.entry.phrases.has(phrase)
}

pub fn Trace.agrees_at(self, index: Size) -> Bool { @a.signature[index] == @b.signature[index] }

pub fn Trace.agreements(self) -> Int { signatures.agreements(@a.signature, @b.signature) }

pub fn Trace.has_identical_wording(self) -> Bool { @a.full_wording() == @b.full_wording() }

pub fn Trace.has_same_remaining_words(self) -> Bool { @a.wording() == @b.wording() }

pub fn Trace.has_ignored_words(self) -> Bool {
  @a.entry.ignored.has(true) or @b.entry.ignored.has(true)
}

pub fn Trace.overlap_with_nothing_ignored(self) -> Overlap {
  Overlap.of(@a.all_phrases(), @b.all_phrases())
}

// The documents outside the pair that are in one side's bucket.
pub fn Trace.neighbors(self, report: Report, side: Side, band: Size) -> List<Document> {
  size = report.banding.size
  filled = buckets.fill(report.signatures, band, size)
  members = filled.get(buckets.band_of(@version(side).signature, band, size))
    else panic("each document is in a bucket")
  members.filter(at => at != @pair.first and at != @pair.second).map(at => copy report.document(at))
}

// The stretches count remaining words. Finding them can take a while, so the functions below are
// given them as `found`.
pub fn Trace.differences(self) -> List<Difference> {
  differences.between(@a.with_pauses(), @b.with_pauses())
}

fn Version.with_pauses(self) -> PausedWords {
  PausedWords {
    words: @wording(),
    pauses: List.filled_by(@words.size + 1, at => @pause_before(at)),
  }
}

// The end of a sentence counts for more than the end of a line, since prose may be wrapped.
fn Version.pause_before(self, at: Size) -> Int {
  gap = @text_before(@words, at)
  if at == 0 or at == @words.size or gap.chars.any(char => char is '.' | '!' | '?' | '。') {
    return 2
  }

  if gap.has('\n') { 1 } else { 0 }
}

fn stretches_on(side: Side, found: [Difference]) -> List<Stretch> {
  found.map(difference => if side == :a { difference.a } else { difference.b })
}

// The number is a difference's index. `lacks` has no text, and is where the other side's would be.
pub type Marking = plain | ignored | differs(Size) | lacks(Size)

pub data Piece { text: Text, marking: Marking }

// One side's whole text, divided into what's ignored, what the other side has in the same order,
// and what it lacks.
pub fn Trace.pieces(self, side: Side, found: [Difference]) -> List<Piece> {
  claim result.flat_map(piece => piece.text.bytes) == @version(side).entry.document.text

  version = @version(side)
  text = version.entry.document.text
  var pieces = List<Piece>(), reached: Size = 0
  for span in version.marked_spans(stretches_on(side, found)) {
    pieces.push(Piece { text: text[reached..span.start], marking: :plain })
    pieces.push(Piece { text: text[span.start..span.end], marking: span.marking })
    reached = span.end
  }

  pieces.push(Piece { text: text[reached..], marking: :plain })
  pieces
}

// How each of `all_words` is marked.
fn Version.markings(self, stretches: [Stretch]) -> List<Marking> {
  var compared = List.filled(@words.size, Marking.plain)
  for index, stretch in stretches { compared[stretch.from..stretch.to].fill(:differs(index)) }

  var markings = List<Marking>(), passed = 0
  for is_ignored in @entry.ignored {
    markings.push(if is_ignored { Marking.ignored } else { compared[passed] })
    if not is_ignored { passed += 1 }
  }

  markings
}

data Span { start: Size, end: Size, marking: Marking }

// Words that are next to each other and marked alike make one span, from its first byte to its
// last.
fn Version.marked_spans(self, stretches: [Stretch]) -> List<Span> {
  var gaps = List<Span>()
  for index, stretch in stretches {
    if stretch.from == stretch.to {
      place = @words.get(stretch.to)?.start else @words[stretch.to - 1].end
      gaps.push(Span { start: place, end: place, marking: :lacks(index) })
    }
  }

  var spans = List<Span>()
  for at, marking in @markings(stretches) {
    word = @all_words[at]
    if edit spans.last() is some(last) and last.marking == marking {
      last.end = word.end
    } else {
      spans.push(Span { start: word.start, end: word.end, marking })
    }
  }

  (gaps + spans.filter(span => span.marking != :plain)).sorted_by(span => span.start)
}

// Whether a symbol was added, dropped, changed, reordered, or moved past a word that isn't marked.
pub fn Trace.has_different_symbols(self, found: [Difference]) -> Bool {
  @a.symbols(stretches_on(:a, found)) != @b.symbols(stretches_on(:b, found))
}

// The symbols that aren't between two ignored words, each with how many plain words come before it.
fn Version.symbols(self, stretches: [Stretch]) -> List<(Int, Char)> {
  markings = @markings(stretches)
  var found = List<(Int, Char)>(), plain_words = 0
  for at in 0..=markings.size {
    (before, after) = (markings.get(at - 1), markings.get(at))
    if before == :plain { plain_words += 1 }
    if before == :ignored and after == :ignored { continue }

    for char in @text_before(@all_words, at).chars {
      if is_symbol(char) { found.push((plain_words, char)) }
    }
  }

  found
}

// The text between the word at `at` and the one before it. An end of the text may stand for either.
fn Version.text_before(self, some_words: [Word], at: Size) -> Str {
  text = @entry.document.text
  text[(some_words.get(at - 1)?.end else 0)..(some_words.get(at)?.start else text.size)]
}

// Currency signs are always words.
fn is_symbol(char: Char) -> Bool {
  unicode.category(char) is :math_symbol | :modifier_symbol | :other_symbol
}
