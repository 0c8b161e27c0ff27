// What the buckets found, checked against the exact count of each pair's shared phrases.
import ./buckets
import ./corpus { Corpus, remaining_words }
import ./documents { Document }
import ./phrases { Overlap, is_exact }
import ./settings { Banding, Draw, Threshold }
import ./signatures { Signature, sign }
import ./words { wording }

pub table Outcome | label: Str            | plural: Str {
  found           | "Near duplicate"      | "Near duplicates"
  missed          | "Missed pair"         | "Missed pairs"
  false_lead      | "False lead"          | "False leads"
  passed_over     | "Rightly passed over" | "Rightly passed over"
}

table outcome_of(shares_a_bucket: Bool, meets_threshold: Bool) -> Outcome {
  true  | true  => :found
  false | true  => :missed
  true  | false => :false_lead
  false | false => :passed_over
}

// `first` and `second` are positions among the corpus's entries.
pub data Pair {
  first: Size,
  second: Size,
  overlap: Overlap,
  shared_bands: List<Size>,
  outcome: Outcome,
}

pub type Report {
  pub readonly corpus: Corpus,
  pub readonly banding: Banding,
  pub readonly draw: Draw,
  pub readonly threshold: Threshold,
  pub readonly signatures: List<Signature>,
}
  claim @signatures.size == @corpus.entries.size
  claim every signature in @signatures { signature.size == @banding.bands * @banding.size }
  claim every at, signature in @signatures {
    signature == sign(@corpus.entries[at].numbers, @draw, @banding.scramblings())
  }

pub fn Report.new(corpus: Corpus, banding: Banding, draw: Draw, threshold: Threshold) -> Report {
  claim identical(result.corpus, corpus)
  claim result.banding == banding and result.draw == draw and result.threshold == threshold

  signed = corpus.entries.map(entry => sign(entry.numbers, draw, banding.scramblings()))
  Report { corpus, banding, draw, threshold, signatures: signed }
}

// The number of documents that are long enough to compare.
pub fn Report.size(self) -> Size { @corpus.entries.size }

pub fn Report.document(self, at: Size) -> read Document { @corpus.entries[at].document }

// The rule for a near duplicate, in terms of the two documents' own phrases.
pub spec fn Report.are_alike(self, first: Size, second: Size) -> Bool {
  require first < @size() and second < @size()

  ours = @corpus.entries[first].phrases
  theirs = @corpus.entries[second].phrases
  shared = ours.keys().count(phrase => theirs.has(phrase))
  100 * shared >= @threshold * (ours.size + theirs.size - shared)
}

// The rule for sharing a bucket, in terms of the two documents' own signatures.
pub spec fn Report.share_a_bucket(self, first: Size, second: Size) -> Bool {
  require first < @size() and second < @size()

  size = @banding.size
  any band in 0..@banding.bands {
    @signatures[first][band * size..band * size + size]
      == @signatures[second][band * size..band * size + size]
  }
}

// Whether all that `pair` says is true.
pub spec fn Report.vouches_for(self, pair: Pair) -> Bool {
  (first, second) = (pair.first, pair.second)
  first < @size()
    and second < @size()
    and is_exact(pair.overlap, @corpus.entries[first].phrases, @corpus.entries[second].phrases)
    and (pair.outcome is :found | :missed) == @are_alike(first, second)
    and buckets.are_shared_bands(
      pair.shared_bands,
      @signatures[first],
      @signatures[second],
      @banding,
    )
    and (pair.outcome is :found | :false_lead) == (pair.shared_bands.size > 0)
}

pub fn Report.pair(self, first: Size, second: Size) -> Pair {
  require first < @size() and second < @size()
  claim result.first == first and result.second == second and @vouches_for(result)
  claim (result.outcome is :found | :false_lead) == @share_a_bucket(first, second)

  // Whatever the settings, documents with no phrase in common are never called alike.
  claim if result.outcome is :found | :missed { result.overlap.shared > 0 }

  overlap = @corpus.overlap(first, second)
  shared_bands = buckets.shared_bands(@signatures[first], @signatures[second], @banding)
  prove if shared_bands.first() is some(band) {
    shared_bands.has(band) and @share_a_bucket(first, second)
  }

  outcome = outcome_of(not shared_bands.is_empty(), overlap.meets(@threshold))
  Pair { first, second, overlap, shared_bands, outcome }
}

// Each pair once, with its earlier document first.
pub fn Report.pairs(self) -> List<Pair> {
  claim every pair in result { pair.first < pair.second and @vouches_for(pair) }
  claim every second in 0..@size() {
    every first in 0..second {
      any pair in result { pair.first == first and pair.second == second }
    }
  }

  claim 2 * result.size == @size() * (@size() - 1)

  var pairs = List<Pair>()
  for second in 0..@size() {
    for first in 0..second { pairs.push(@pair(first, second)) }
  }

  pairs
}

// Whether two documents have identical wording, either in full or in the words that remain.
pub spec fn Report.read_alike(self, first: Size, second: Size) -> Bool {
  require first < @size() and second < @size()

  wording(@document(first).text) == wording(@document(second).text)
    or remaining_words(@document(first), @corpus.passages)
      == remaining_words(@document(second), @corpus.passages)
}

// This holds for every list of passages, phrase length, banding, draw and threshold.
pub proof fn identical_wording_is_always_found(report: Report, pair: Pair) {
  require report.vouches_for(pair)
  require report.read_alike(pair.first, pair.second)

  claim report.signatures[pair.first] == report.signatures[pair.second]
  claim every band in 0..report.banding.bands { pair.shared_bands.has(band) }
  claim pair.outcome == :found
}

// The same, in the terms that thinning uses.
pub proof fn identical_wording_is_paired(report: Report, first: Size, second: Size) {
  require first < report.size() and second < report.size()
  require report.read_alike(first, second)

  claim report.are_alike(first, second) and report.share_a_bucket(first, second)

  prove report.signatures[first] == report.signatures[second]
}

// Two piles with the same remaining words have the same phrases, signatures and outcomes, whatever
// was ignored in each to leave them.
pub proof fn only_remaining_words_count(ours: Report, theirs: Report, first: Size, second: Size) {
  require first < ours.size() and second < ours.size() and ours.size() == theirs.size()
  require ours.corpus.length == theirs.corpus.length and ours.banding == theirs.banding
  require ours.draw == theirs.draw and ours.threshold == theirs.threshold
  require every at in 0..ours.size() {
    remaining_words(ours.document(at), ours.corpus.passages)
      == remaining_words(theirs.document(at), theirs.corpus.passages)
  }

  claim identical(ours.corpus.entries[first].phrases, theirs.corpus.entries[first].phrases)
  claim ours.signatures[first] == theirs.signatures[first]
  claim ours.are_alike(first, second) == theirs.are_alike(first, second)
  claim ours.share_a_bucket(first, second) == theirs.share_a_bucket(first, second)
}
