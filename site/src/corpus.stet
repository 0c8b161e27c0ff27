// The documents once they've been cut into phrases. This is the slow part of the work, so it's kept
// apart from what the other settings change.
import ./documents { Document }
import ./phrases { Overlap, is_exact }
import ./settings { PhraseLength }
import ./signatures { phrase_number }
import ./words { wording }

// A document that has at least one phrase.
pub type Entry {
  pub readonly document: Document,
  pub readonly length: PhraseLength,
  pub readonly phrases: Set<Text>,
  pub readonly numbers: List<u32>,
}
  claim identical(@phrases, Set.of(phrases.cut(wording(@document.text), @length)))
  claim @numbers == @phrases.keys().map(phrase => phrase_number(phrase))
  claim not @phrases.is_empty()

fn Entry.of(document: Document, length: PhraseLength) -> Entry? {
  claim (result is none) == is_too_short(document, length)
  claim if result is some(entry) { entry.document == document and entry.length == length }

  found = Set.of(phrases.cut(wording(document.text), length))
  if found.is_empty() { return none }
  Entry {
    document,
    length,
    numbers: found.keys().map(phrase => phrase_number(phrase)),
    phrases: found,
  }
}

pub spec fn is_too_short(document: Document, length: PhraseLength) -> Bool {
  wording(document.text).size < length
}

pub type Corpus {
  pub readonly length: PhraseLength,
  pub readonly entries: List<Entry>,
  pub readonly too_short: List<Document>,

  // There's a row for each entry, which has its overlap with each earlier one.
  overlaps: List<List<Overlap>>,
}
  claim every entry in @entries { entry.length == @length }
  claim @overlaps.size == @entries.size
  claim every later, row in @overlaps {
    row.size == later and every earlier, overlap in row {
      is_exact(overlap, @entries[earlier].phrases, @entries[later].phrases)
    }
  }

pub fn Corpus.new(documents: [Document], length: PhraseLength) -> Corpus {
  // Each document is either compared or listed as too short, and only its length decides which.
  claim result.too_short == documents.filter(document => is_too_short(document, length))
  claim result.entries.map(entry => entry.document)
    == documents.filter(document => not is_too_short(document, length))
  claim result.length == length

  var entries = List<Entry>(), too_short = List<Document>()
  for document in documents {
    match Entry.of(document, length) {
      some(entry) => entries.push(entry)
      none => too_short.push(document)
    }
  }

  overlaps = List.filled_by(entries.size, later => overlaps_before(entries, later))
  Corpus { length, entries, too_short, overlaps }
}

fn overlaps_before(entries: [Entry], later: Size) -> List<Overlap> {
  require later < entries.size

  List.filled_by(later, earlier => Overlap.of(entries[earlier].phrases, entries[later].phrases))
}

pub fn Corpus.overlap(self, first: Size, second: Size) -> Overlap {
  require first < @entries.size and second < @entries.size
  claim is_exact(result, @entries[first].phrases, @entries[second].phrases)

  if first < second { return @overlaps[second][first] }
  Overlap.of(@entries[first].phrases, @entries[second].phrases)
}

// Where a document is in `entries`, unless it's too short or isn't here at all.
pub fn Corpus.position(self, id: Int) -> Size? {
  claim (result is none) == @entries.all(entry => entry.document.id != id)
  claim if result is some(at) { at < @entries.size and @entries[at].document.id == id }

  @entries.find_where(entry => entry.document.id == id)
}
