// The documents once they've been cut into phrases. This is the slow part of the work, so it's kept
// apart from what the other settings change.
import ./documents { Document }
import ./matching { Pattern, count_ignored, ignored_words, remaining }
import ./phrases { Overlap, is_exact }
import ./reading { Reading }
import ./settings { PhraseLength }
import ./signatures { phrase_number }
import ./words { Spelling, wording }

// A document that has at least one phrase. `ignored` says of each of its words whether it's left
// out.
pub type Entry {
  pub readonly document: Document,
  pub readonly ignored: List<Bool>,
  pub readonly length: PhraseLength,
  pub readonly phrases: Set<Text>,
  pub readonly numbers: List<u32>,
}
  claim @ignored.size == wording(@document.text).size
  claim identical(
    @phrases,
    Set.of(phrases.cut(remaining(wording(@document.text), @ignored), @length)),
  )
  claim @numbers == @phrases.keys().map(phrase => phrase_number(phrase))
  claim not @phrases.is_empty()

fn Entry.of(whole: Reading, ignored: List<Bool>, length: PhraseLength) -> Entry? {
  require ignored.size == whole.wording.size
  claim (result is none) == (remaining(whole.wording, ignored).size < length)
  claim if result is some(entry) {
    entry.document == whole.document and entry.ignored == ignored and entry.length == length
  }

  found = Set.of(phrases.cut(remaining(whole.wording, ignored), length))
  if found.is_empty() { return none }
  Entry {
    document: whole.document,
    ignored,
    length,
    numbers: found.keys().map(phrase => phrase_number(phrase)),
    phrases: found,
  }
}

// A document that has no phrase, and how many of its words were ignored.
pub data Short { document: Document, ignored: Size }

pub spec fn remaining_words(document: Document, passages: [Pattern]) -> List<Spelling> {
  remaining(wording(document.text), ignored_words(wording(document.text), passages))
}

pub spec fn is_too_short(document: Document, passages: [Pattern], length: PhraseLength) -> Bool {
  remaining_words(document, passages).size < length
}

pub type Corpus {
  pub readonly passages: List<Pattern>,
  pub readonly length: PhraseLength,
  pub readonly entries: List<Entry>,
  pub readonly too_short: List<Short>,

  // There's a row for each entry, which has its overlap with each earlier one.
  overlaps: List<List<Overlap>>,
}
  claim every entry in @entries { entry.length == @length }
  claim every entry in @entries {
    entry.ignored == ignored_words(wording(entry.document.text), @passages)
  }
  claim every short in @too_short {
    short.ignored == count_ignored(ignored_words(wording(short.document.text), @passages))
  }
  claim @overlaps.size == @entries.size
  claim every later, row in @overlaps {
    row.size == later and every earlier, overlap in row {
      is_exact(overlap, @entries[earlier].phrases, @entries[later].phrases)
    }
  }

pub fn Corpus.new(readings: [Reading], passages: List<Pattern>, length: PhraseLength) -> Corpus {
  // Each document is either compared or listed as too short, and only the number of its remaining
  // words decides which.
  spec documents = readings.map(whole => whole.document)
  claim result.too_short.map(short => short.document)
    == documents.filter(document => is_too_short(document, passages, length))
  claim result.entries.map(entry => entry.document)
    == documents.filter(document => not is_too_short(document, passages, length))
  claim result.passages == passages and result.length == length

  var entries = List<Entry>(), too_short = List<Short>()
  for whole in readings {
    ignored = ignored_words(whole.wording, passages)
    match Entry.of(whole, ignored, length) {
      some(entry) => entries.push(entry)
      none => too_short.push(Short { document: whole.document, ignored: count_ignored(ignored) })
    }
  }

  overlaps = List.filled_by(entries.size, later => overlaps_before(entries, later))
  Corpus { passages, length, entries, too_short, overlaps }
}

fn overlaps_before(entries: [Entry], later: Size) -> List<Overlap> {
  require later < entries.size

  List.filled_by(later, earlier => Overlap.of(entries[earlier].phrases, entries[later].phrases))
}

pub fn Corpus.overlap(self, first: Size, second: Size) -> Overlap {
  require first < @entries.size and second < @entries.size
  claim is_exact(result, @entries[first].phrases, @entries[second].phrases)

  if first < second { return @overlaps[second][first] }
  Overlap.of(@entries[first].phrases, @entries[second].phrases)
}

// Where a document is in `entries`, unless it's too short or isn't here at all.
pub fn Corpus.position(self, id: Int) -> Size? {
  claim (result is none) == @entries.all(entry => entry.document.id != id)
  claim if result is some(at) { at < @entries.size and @entries[at].document.id == id }

  @entries.find_where(entry => entry.document.id == id)
}

// How many words are ignored in each document, whether or not it's too short.
pub fn Corpus.ignored_counts(self) -> List<Size> {
  @entries.map(entry => count_ignored(entry.ignored)) + @too_short.map(short => short.ignored)
}
