// One pair of documents, and how it fared at each stage.
import ./buckets
import ./corpus { Entry }
import ./documents { Document }
import ./matching { remaining }
import ./phrases { Overlap }
import ./report { Pair, Report }
import ./settings { Settings }
import ./signatures { Signature }
import ./words { Spelling, Word }

pub table Stage | label: Str {
  phrases       | "Phrases"
  signatures    | "Signatures"
  buckets       | "Buckets"
  exact         | "Exact check"
}

pub table Side | letter: Str {
  a            | "A"
  b            | "B"
}

// `words` are those of `all_words` that aren't ignored. `in_order` has the phrase that starts at
// each of them, so it has repeats where the text does.
pub data Version {
  entry: Entry,
  signature: Signature,
  all_words: List<Word>,
  words: List<Word>,
  in_order: List<Text>,
}

fn Version.of(report: Report, at: Size) -> Version {
  claim identical(result.entry, report.corpus.entries[at])
    and result.signature == report.signatures[at]
  claim result.all_words == words.find_words(result.entry.document.text)
  claim result.words == remaining(result.all_words, result.entry.ignored)
  claim identical(Set.of(result.in_order), result.entry.phrases)

  entry = report.corpus.entries[at]
  all_words = words.find_words(entry.document.text)
  found = remaining(all_words, entry.ignored)
  in_order = phrases.cut(found.map(word => word.spelling), entry.length)
  Version { entry, signature: report.signatures[at], all_words, words: found, in_order }
}

pub fn Version.wording(self) -> List<Spelling> { @words.map(word => word.spelling) }

fn Version.full_wording(self) -> List<Spelling> { @all_words.map(word => word.spelling) }

fn Version.all_phrases(self) -> Set<Text> { Set.of(phrases.cut(@full_wording(), @entry.length)) }

// For each of `all_words`, its place among the remaining `words`, or none if it's ignored.
pub fn Version.places(self) -> List<Size?> {
  var places = List<Size?>(), passed: Size = 0
  for is_ignored in @entry.ignored {
    places.push(if is_ignored { none } else { passed })
    if not is_ignored { passed += 1 }
  }

  places
}

// The text between the word at `at` and the one before it, in either `all_words` or `words`. An end
// of the text may stand for either word.
pub fn Version.text_before(self, some_words: [Word], at: Size) -> Str {
  text = @entry.document.text
  text[(some_words.get(at - 1)?.end else 0)..(some_words.get(at)?.start else text.size)]
}

pub data Trace { pair: Pair, settings: Settings, a: Version, b: Version }

pub fn Trace.of(report: Report, first: Size, second: Size) -> Trace {
  claim result.pair.first == first
    and result.pair.second == second
    and report.vouches_for(result.pair)
  claim result.a == Version.of(report, first) and result.b == Version.of(report, second)

  Trace {
    pair: report.pair(first, second),
    settings: Settings {
      phrase_length: report.corpus.length,
      banding: report.banding,
      threshold: report.threshold,
      draw: report.draw,
    },
    a: Version.of(report, first),
    b: Version.of(report, second),
  }
}

pub fn Trace.version(self, side: Side) -> read Version {
  if side == :a { @a } else { @b }
}

pub fn Trace.shares(self, phrase: Str) -> Bool {
  @a.entry.phrases.has(phrase) and @b.entry.phrases.has(phrase)
}

pub fn Trace.agrees_at(self, index: Size) -> Bool { @a.signature[index] == @b.signature[index] }

pub fn Trace.agreements(self) -> Int { signatures.agreements(@a.signature, @b.signature) }

pub fn Trace.has_identical_wording(self) -> Bool { @a.full_wording() == @b.full_wording() }

pub fn Trace.has_same_remaining_words(self) -> Bool { @a.wording() == @b.wording() }

pub fn Trace.has_ignored_words(self) -> Bool {
  @a.entry.ignored.has(true) or @b.entry.ignored.has(true)
}

pub fn Trace.overlap_with_nothing_ignored(self) -> Overlap {
  Overlap.of(@a.all_phrases(), @b.all_phrases())
}

// The documents outside the pair that are in one side's bucket.
pub fn Trace.neighbors(self, report: Report, side: Side, band: Size) -> List<Document> {
  size = report.banding.size
  filled = buckets.fill(report.signatures, band, size)
  members = filled.get(buckets.band_of(@version(side).signature, band, size))
    else panic("each document is in a bucket")
  members.filter(at => at != @pair.first and at != @pair.second).map(at => copy report.document(at))
}
