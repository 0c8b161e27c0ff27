// Paragraphs that several documents have, which the reporter may want to ignore.
import ./matching { Pattern }
import ./phrases
import ./reading { Reading }
import ./words { Spelling }

const min_words = 8
const min_documents = 3
const most_shown = 5

// `text` is the paragraph as it's written where it first appears.
pub data Suggestion { key text: Text, wording: List<Spelling>, documents: Size }

pub fn suggest(readings: [Reading], listed: [Pattern]) -> List<Suggestion> {
  claim result.size <= most_shown

  candidates = repeated_paragraphs(readings)
  if candidates.is_empty() { return [] }

  index = PhraseIndex(listed)
  var shown = List<Suggestion>()
  for candidate in candidates {
    if shown.size == most_shown { break }
    if not index.finds(candidate.wording, listed) { shown.push(candidate) }
  }

  shown
}

// Those in the most documents come first, then the longest, and then the first in the pile.
fn repeated_paragraphs(readings: [Reading]) -> List<Suggestion> {
  var all = Map<Text, Suggestion>()
  for whole in readings {
    var counted = Set<Text>()
    for paragraph in whole.paragraphs() {
      if paragraph.wording.size < min_words { continue }
      spelled = paragraph.wording.join(" ")
      if counted.has(spelled) { continue }
      counted.add(spelled)
      if edit all.get(spelled) is some(seen) {
        seen.documents += 1
      } else {
        all[spelled] = Suggestion { text: paragraph.text, wording: paragraph.wording, documents: 1 }
      }
    }
  }

  all.values()
    .filter(it => it.documents >= min_documents)
    .sorted_by(it => (-it.documents, -it.wording.size))
}

// Where each phrase of `min_words` is in the listed passages. They may contain thousands of the
// paragraphs, and searching the whole list for each of those would take far too long.
type PhraseIndex { places: Map<Text, List<Place>> }

data Place { passage: Size, at: Size }

fn PhraseIndex.new(listed: [Pattern]) -> PhraseIndex {
  var places = Map<Text, List<Place>>()
  for passage, pattern in listed {
    for at, phrase in phrases.cut(pattern.wording, min_words) {
      places.get_or_insert(phrase, []).push(Place { passage, at })
    }
  }

  PhraseIndex { places }
}

// Whether a listed passage contains the wording. It can only be where its rarest phrase is.
fn PhraseIndex.finds(self, wording: [Spelling], listed: [Pattern]) -> Bool {
  own = phrases.cut(wording, min_words)
  rarest = own.find_min_by(phrase => @places.get(phrase)?.size else 0)
    else panic("a paragraph has a phrase")
  places = @places.get(own[rarest]) else return false
  places.any(
    place => place.at >= rarest
      and listed[place.passage].wording[place.at - rarest..].starts_with(wording)
  )
}
