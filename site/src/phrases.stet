// Cuts a wording into overlapping phrases, and counts exactly how many two documents share.
import ./settings { PhraseLength, Threshold }
import ./words { Spelling }

// A phrase starts at each word that has enough words after it.
pub fn cut(wording: [Spelling], length: PhraseLength) -> List<Text> {
  claim result.size == max(0, wording.size - length + 1)
  claim every at, phrase in result { phrase == wording[at..at + length].join(" ") }

  var phrases = List<Text>()
  for at in 0..wording.size - length + 1 { phrases.push(wording[at..at + length].join(" ")) }
  phrases
}

// Comparing two phrases as text is the same as comparing them word for word.
pub proof fn phrases_match_word_for_word(
  first: [Spelling],
  second: [Spelling],
  length: PhraseLength,
  i: Size,
  j: Size,
) {
  require i + length <= first.size and j + length <= second.size
  claim (cut(first, length)[i] == cut(second, length)[j])
    == (first[i..i + length] == second[j..j + length])

  // Each phrase splits back into its own words, so equal phrases have equal words.
  splits_back(first[i..i + length])
  splits_back(second[j..j + length])  // The same goes for the other.
}

proof fn splits_back(phrase: [Spelling]) {
  require phrase.size > 0
  claim phrase.join(" ").parts(' ') == phrase

  last = phrase.size - 1
  if last > 0 { splits_back(phrase[..last]) }
}

// A phrase that a document repeats is only counted once.
pub data Overlap { shared: Size, only_first: Size, only_second: Size }

// Whether `overlap` has the true counts for these two documents' phrases.
pub spec fn is_exact(overlap: Overlap, first: Set<Text>, second: Set<Text>) -> Bool {
  overlap.shared == first.keys().count(phrase => second.has(phrase))
    and overlap.shared + overlap.only_first == first.size
    and overlap.shared + overlap.only_second == second.size
}

pub fn Overlap.of(first: Set<Text>, second: Set<Text>) -> Overlap {
  claim is_exact(result, first, second)

  shared = first.count(phrase => second.has(phrase))
  Overlap { shared, only_first: first.size - shared, only_second: second.size - shared }
}

// The number of different phrases in the two documents together.
pub fn Overlap.total(self) -> Int { @shared + @only_first + @only_second }

// The fewest shared phrases that would meet the threshold.
pub fn Overlap.needed(self, threshold: Threshold) -> Int {
  claim (@shared >= result) == @meets(threshold)

  (@total() * threshold).ceil_div(100)
}

pub fn Overlap.meets(self, threshold: Threshold) -> Bool {
  claim result == (100 * @shared >= threshold * (@shared + @only_first + @only_second))

  100 * @shared >= threshold * @total()
}

pub fn Overlap.share(self) -> F64 { F64(@shared) / F64(@total()) }

// This rounds down, so that a pair which falls just short never seems to have met the threshold.
pub fn Overlap.percent(self) -> Int {
  require @total() > 0
  claim result * @total() <= 100 * @shared < (result + 1) * @total()
  claim every threshold: Threshold { (result >= threshold) == @meets(threshold) }

  100 * @shared / @total()
}
