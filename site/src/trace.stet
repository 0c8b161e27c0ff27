// One pair of documents, with all that the stages show about it.
import diff
import unicode
import ./buckets
import ./corpus { Entry }
import ./documents { Document }
import ./matching { remaining }
import ./phrases { Overlap }
import ./report { Pair, Report }
import ./settings { Settings }
import ./signatures { Signature }
import ./words { Spelling, Word }

pub table Stage | label: Str {
  phrases       | "Phrases"
  signatures    | "Signatures"
  buckets       | "Buckets"
  exact         | "Exact check"
}

pub table Side | letter: Str {
  a            | "A"
  b            | "B"
}

// `words` are those of `all_words` that aren't ignored. `in_order` has the phrase that starts at
// each of them, so it has repeats where the text does.
pub data Version {
  entry: Entry,
  signature: Signature,
  all_words: List<Word>,
  words: List<Word>,
  in_order: List<Text>,
}

fn Version.of(report: Report, at: Size) -> Version {
  claim identical(result.entry, report.corpus.entries[at])
    and result.signature == report.signatures[at]
  claim result.all_words == words.find_words(result.entry.document.text)
  claim result.words == remaining(result.all_words, result.entry.ignored)
  claim identical(Set.of(result.in_order), result.entry.phrases)

  entry = report.corpus.entries[at]
  all_words = words.find_words(entry.document.text)
  found = remaining(all_words, entry.ignored)
  in_order = phrases.cut(found.map(word => word.spelling), entry.length)
  Version { entry, signature: report.signatures[at], all_words, words: found, in_order }
}

fn Version.wording(self) -> List<Spelling> { @words.map(word => word.spelling) }

fn Version.full_wording(self) -> List<Spelling> { @all_words.map(word => word.spelling) }

fn Version.all_phrases(self) -> Set<Text> { Set.of(phrases.cut(@full_wording(), @entry.length)) }

pub data Trace { pair: Pair, settings: Settings, a: Version, b: Version }

pub fn Trace.of(report: Report, first: Size, second: Size) -> Trace {
  claim result.pair.first == first
    and result.pair.second == second
    and report.vouches_for(result.pair)
  claim result.a == Version.of(report, first) and result.b == Version.of(report, second)

  Trace {
    pair: report.pair(first, second),
    settings: Settings {
      phrase_length: report.corpus.length,
      banding: report.banding,
      threshold: report.threshold,
      draw: report.draw,
    },
    a: Version.of(report, first),
    b: Version.of(report, second),
  }
}

pub fn Trace.version(self, side: Side) -> read Version {
  if side == :a { @a } else { @b }
}

pub fn Trace.shares(self, phrase: Str) -> Bool {
  @a.entry.phrases.has(phrase) and @b.entry.phrases.has(phrase)
}

pub fn Trace.agrees_at(self, index: Size) -> Bool { @a.signature[index] == @b.signature[index] }

pub fn Trace.agreements(self) -> Int { signatures.agreements(@a.signature, @b.signature) }

pub fn Trace.has_identical_wording(self) -> Bool { @a.full_wording() == @b.full_wording() }

pub fn Trace.has_same_remaining_words(self) -> Bool { @a.wording() == @b.wording() }

pub fn Trace.has_ignored_words(self) -> Bool {
  @a.entry.ignored.has(true) or @b.entry.ignored.has(true)
}

pub fn Trace.overlap_with_nothing_ignored(self) -> Overlap {
  Overlap.of(@a.all_phrases(), @b.all_phrases())
}

// The documents outside the pair that are in one side's bucket.
pub fn Trace.neighbors(self, report: Report, side: Side, band: Size) -> List<Document> {
  size = report.banding.size
  filled = buckets.fill(report.signatures, band, size)
  members = filled.get(buckets.band_of(@version(side).signature, band, size))
    else panic("each document is in a bucket")
  members.filter(at => at != @pair.first and at != @pair.second).map(at => copy report.document(at))
}

// Some of one side's remaining words, up to but not including `to`.
pub data Stretch { from: Size, to: Size }

// What each side has between two words that they have in common. One of them may have nothing.
pub data Difference { a: Stretch, b: Stretch }

pub fn Trace.differences(self) -> List<Difference> {
  var found = List<Difference>(), next_a: Size = 0, next_b: Size = 0
  in_common = diff.items(@a.wording(), @b.wording()).filter_map(change => match change {
    :same(in_a, in_b) => (in_a, in_b)
    else => none
  })

  for (in_a, in_b) in in_common + [(@a.words.size, @b.words.size)] {
    if in_a > next_a or in_b > next_b {
      found.push(Difference {
        a: Stretch { from: next_a, to: in_a },
        b: Stretch { from: next_b, to: in_b },
      })
    }

    (next_a, next_b) = (in_a + 1, in_b + 1)
  }

  found
}

fn stretches_on(side: Side, differences: [Difference]) -> List<Stretch> {
  differences.map(difference => if side == :a { difference.a } else { difference.b })
}

// The number is a difference's index. `lacks` has no text, and is where the other side's would be.
pub type Marking = plain | ignored | differs(Size) | lacks(Size)

pub data Passage { text: Text, marking: Marking }

// One side's whole text, divided into what's ignored, what the other side has in the same order,
// and what it lacks.
pub fn Trace.passages(self, side: Side) -> List<Passage> {
  claim result.flat_map(passage => passage.text.bytes) == @version(side).entry.document.text

  version = @version(side)
  text = version.entry.document.text
  var passages = List<Passage>(), reached: Size = 0
  for span in version.marked_spans(stretches_on(side, @differences())) {
    passages.push(Passage { text: text[reached..span.start], marking: :plain })
    passages.push(Passage { text: text[span.start..span.end], marking: span.marking })
    reached = span.end
  }

  passages.push(Passage { text: text[reached..], marking: :plain })
  passages
}

// How each of `all_words` is marked.
fn Version.markings(self, stretches: [Stretch]) -> List<Marking> {
  var compared = List.filled(@words.size, Marking.plain)
  for index, stretch in stretches { compared[stretch.from..stretch.to].fill(:differs(index)) }

  var markings = List<Marking>(), passed = 0
  for is_ignored in @entry.ignored {
    markings.push(if is_ignored { Marking.ignored } else { compared[passed] })
    if not is_ignored { passed += 1 }
  }

  markings
}

data Span { start: Size, end: Size, marking: Marking }

// Words that are next to each other and marked alike make one span, from its first byte to its
// last.
fn Version.marked_spans(self, stretches: [Stretch]) -> List<Span> {
  var gaps = List<Span>()
  for index, stretch in stretches {
    if stretch.from == stretch.to {
      place = @words.get(stretch.to)?.start else @words[stretch.to - 1].end
      gaps.push(Span { start: place, end: place, marking: :lacks(index) })
    }
  }

  var spans = List<Span>()
  for at, marking in @markings(stretches) {
    word = @all_words[at]
    if edit spans.last() is some(last) and last.marking == marking {
      last.end = word.end
    } else {
      spans.push(Span { start: word.start, end: word.end, marking })
    }
  }

  (gaps + spans.filter(span => span.marking != :plain)).sorted_by(span => span.start)
}

// Whether a symbol was added, dropped, changed, reordered, or moved past a word that isn't marked.
pub fn Trace.has_different_symbols(self) -> Bool {
  differences = @differences()
  @a.symbols(stretches_on(:a, differences)) != @b.symbols(stretches_on(:b, differences))
}

// The symbols that aren't between two ignored words, each with how many plain words come before it.
fn Version.symbols(self, stretches: [Stretch]) -> List<(Int, Char)> {
  markings = @markings(stretches)
  var found = List<(Int, Char)>(), plain_words = 0
  for at in 0..=markings.size {
    (before, after) = (markings.get(at - 1), markings.get(at))
    if before == :plain { plain_words += 1 }
    if before == :ignored and after == :ignored { continue }

    for char in @between(@all_words, at).chars {
      if is_symbol(char) { found.push((plain_words, char)) }
    }
  }

  found
}

// The text between the word at `at` and the one before it. An end of the text may stand for either.
fn Version.between(self, some_words: [Word], at: Size) -> Str {
  text = @entry.document.text
  text[(some_words.get(at - 1)?.end else 0)..(some_words.get(at)?.start else text.size)]
}

// Currency signs are always words.
fn is_symbol(char: Char) -> Bool {
  unicode.category(char) is :math_symbol | :modifier_symbol | :other_symbol
}
