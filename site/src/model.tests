// A slow, plain version of the whole method, and piles to try it on. It calls none of the code that
// it checks, and knows each text's words because it chose them.
import json { Json }
import random { Rng }
import test_tabs { BrowserTab, open_blank_tab }
import ./documents { Document }
import ./settings { Banding, Settings }

pub data Memo { id: Int, words: List<Text>, text: Text }

pub fn Memo.name(self) -> Text { "{@id}. Memo {@id}" }

// `passages` are the ones to ignore, each as a list of its words. `clicks` has the numbers of the
// memos that she chose to keep, in the order that she chose them.
pub data Case {
  memos: List<Memo>,
  settings: Settings,
  passages: List<List<Text>> = [],
  clicks: List<Int> = [],
}

// A page takes a second or two to try, so its tests use only the first few piles. Raise this for a
// longer search.
pub const page_seeds = 16

// Each word's spelling, and another way to type it.
const vocabulary: List<(Text, Text)> = [
  ("red", "RED"),
  ("$", "＄"),
  ("fee", "\u{ff46}ee"),
  ("café", "CAFE\u{301}"),
  ("don't", "Don’t"),
  ("4,800.50", "４,８００．５０"),
  ("мост", "Мост"),
  ("桥", "桥"),
  ("pier", "Pi\u{ad}er"),
  ("7", "7"),
]

const gaps: List<Text> = [" ", " ", " ", ", ", ".\n", " — ", " >", "” ("]

// Most of the memos are edits of an earlier one, so that pairs fall on both sides of the threshold.
// Their numbers have gaps, so that a number can't pass for a position.
pub fn drawn_case(seed: Int) -> Case {
  var rng = random.new(seed), memos = List<Memo>(), id = 0
  for _ in 0..rng.between(4, 8) {
    var words = List.filled_by(rng.between(8, 16), _ => drawn_word(edit rng))
    if rng.choice(memos) is some(earlier) and rng.chance(0.8) { words = earlier.words }
    for _ in 0..rng.below(3) { change_a_word(edit rng, edit words) }
    if rng.chance(0.15) { words.truncate(rng.below(4)) }

    id += rng.between(1, 3)
    text = rng.choice(memos.filter(memo => memo.words == words))?.text
    memos.push(Memo {
      id,
      text: if text is some(same) and rng.chance(0.5) { same } else { typed(edit rng, words) },
      words,
    })
  }

  Case { memos, settings: drawn_settings(edit rng) }
}

// The same pile, with a few passages to ignore that are cut from its memos, and often overlap.
pub fn ignoring_case(seed: Int) -> Case {
  var drawn = drawn_case(seed), rng = random.stream(seed, 2)
  for _ in 0..rng.between(1, 3) {
    memo = rng.choice(drawn.memos.filter(memo => memo.words.size >= 4)) else break
    size = rng.between(3, 4)
    start = rng.below(memo.words.size - size + 1)
    passage = memo.words[start..start + size]
    if not drawn.passages.has(passage) { drawn.passages.push(passage) }
  }

  drawn
}

// The same pile, after a few choices. Some are made twice, and some are of memos that are too
// short.
pub fn Case.with_choices(self, seed: Int) -> Case {
  var rng = random.stream(seed, 3)
  Case { ..self, clicks: List.filled_by(rng.between(1, 5), _ => @memos[rng.below(@memos.size)].id) }
}

pub fn Case.passage_texts(self) -> List<Text> { @passages.map(passage => passage.join(" ")) }

fn drawn_settings(edit rng: Rng) -> Settings {
  is_extreme = rng.chance(0.2)
  Settings {
    phrase_length: rng.between(1, if is_extreme { 8 } else { 3 }),
    banding: Banding {
      bands: rng.between(1, if is_extreme { 24 } else { 4 }),
      size: rng.between(1, if is_extreme { 8 } else { 4 }),
    },
    threshold: if is_extreme { rng.between(1, 100) } else { 5 * rng.between(8, 15) },
    draw: rng.between(1, 9999),
  }
}

fn drawn_word(edit rng: Rng) -> Text { vocabulary[rng.below(vocabulary.size)].0 }

fn change_a_word(edit rng: Rng, edit words: List<Text>) {
  at = rng.below(words.size + 1)
  if at < words.size and rng.chance(0.7) { _ = words.remove(at) }
  if rng.chance(0.7) { words.insert(at, drawn_word(edit rng)) }
}

fn typed(edit rng: Rng, words: [Text]) -> Text {
  var text = "“"
  for word in words {
    (_, other) = vocabulary.first_where(it => it.0 == word) else panic("each word is listed")
    text.add(if rng.chance(0.3) { other } else { word })
    text.add(gaps[rng.below(gaps.size)])
  }

  text + "!"
}

pub fn Case.documents(self) -> List<Document> {
  @memos.map(memo => Document { id: memo.id, title: "Memo {memo.id}", text: memo.text })
}

data SavedList { passages: List<Text> }
SavedList is Json

pub data SavedPile { documents: List<Document> }
pub SavedPile is Json

pub fn Case.open(self, address: Str) -> BrowserTab {
  tab = open_blank_tab()
  tab.store(:session, "pile", json.encode(SavedPile { documents: @documents() }))
  tab.store(:session, "settings", json.encode(@settings))
  if not @passages.is_empty() {
    tab.store(:session, "boilerplate", json.encode(SavedList { passages: @passage_texts() }))
  }

  tab.visit(address)
  tab
}

// Whether some stretch of the memo that takes in this word is one of the passages.
fn Case.is_ignored(self, memo: Memo, at: Int) -> Bool {
  for passage in @passages {
    for start in max(0, at + 1 - passage.size)..=at {
      if memo.words[start..].starts_with(passage) { return true }
    }
  }

  false
}

// A memo's words, divided into those that are ignored and those that remain.
fn Case.sift(self, memo: Memo) -> (List<Text>, List<Text>) {
  var ignored = List<Text>(), remaining = List<Text>()
  for at, word in memo.words {
    if @is_ignored(memo, at) { ignored.push(word) } else { remaining.push(word) }
  }

  (ignored, remaining)
}

pub fn Case.ignored(self, memo: Memo) -> List<Text> { @sift(memo).0 }

pub fn Case.remaining(self, memo: Memo) -> List<Text> { @sift(memo).1 }

// A memo's different phrases, each as a list of its words.
pub fn Case.phrases(self, memo: Memo) -> List<List<Text>> {
  words = @remaining(memo)
  var found = List<List<Text>>()
  for end in @settings.phrase_length..=words.size {
    phrase = words[end - @settings.phrase_length..end]
    if not found.has(phrase) { found.push(phrase) }
  }

  found
}

pub fn Case.compared(self) -> List<Memo> { @memos.filter(memo => not @phrases(memo).is_empty()) }

pub fn Case.too_short(self) -> List<Memo> { @memos.filter(memo => @phrases(memo).is_empty()) }

// MurmurHash3's finalizer, in wide arithmetic.
fn stirred(number: Int) -> Int {
  var bits = i128(number)
  for (shift, factor) in [(16, 0x85eb_ca6b), (13, 0xc2b2_ae35), (16, 1)] {
    bits = (bits ^ (bits >> shift)) * factor % 0x1_0000_0000
  }

  Int(bits)
}

// This stirs the phrase's FNV-1a hash.
pub fn number_of(phrase: [Text]) -> Int {
  var hash = 2_166_136_261
  for byte in phrase.join(" ").bytes { hash = (hash ^ Int(byte)) * 16_777_619 % 0x1_0000_0000 }
  stirred(hash)
}

pub fn Case.scrambled(self, phrase: [Text], index: Int) -> Int {
  stirred(number_of(phrase) ^ stirred((stirred(@settings.draw) + index) % 0x1_0000_0000))
}

pub fn Case.signature(self, memo: Memo) -> List<Int> {
  phrases = @phrases(memo)
  List.filled_by(@settings.banding.bands * @settings.banding.size, index => {
    phrases.map(phrase => @scrambled(phrase, index)).sorted()[0]
  })
}

// `meetings` has a Bool for each band, which says whether the two share its bucket.
pub data Judged { a: Memo, b: Memo, shared: Int, total: Int, meetings: List<Bool>, verdict: Text }

pub fn Judged.percent(self) -> Int { 100 * @shared / @total }

pub fn Judged.buckets(self) -> Int { @meetings.count(met => met) }

pub fn Case.judge(self, a: Memo, b: Memo) -> Judged {
  (ours, theirs) = (@phrases(a), @phrases(b))
  shared = theirs.count(phrase => ours.has(phrase))
  total = ours.size + theirs.count(phrase => not ours.has(phrase))

  var meetings = List.filled(@settings.banding.bands, true)
  (first, second) = (@signature(a), @signature(b))
  for index, number in first {
    if number != second[index] { meetings[index / @settings.banding.size] = false }
  }

  verdict = match (meetings.has(true), 100 * shared >= @settings.threshold * total) {
    (true, true) => "Near duplicate"
    (false, true) => "Missed pair"
    (true, false) => "False lead"
    (false, false) => "Rightly passed over"
  }

  Judged { a, b, shared, total, meetings, verdict }
}

pub fn Case.pairs(self) -> List<Judged> {
  compared = @compared()
  compared.flat_map(b => compared.filter(a => a.id < b.id).map(a => @judge(a, b)))
}

// The three counts that stay beside every screen.
pub fn Case.scores(self) -> List<Text> {
  pairs = @pairs()
  ["Near duplicate", "Missed pair", "False lead"].map(verdict => {
    "{pairs.count(it => it.verdict == verdict)}"
  })
}

// How often a pair with these counts would meet in a bucket, in the page's words.
pub fn Case.chance(self, shared: Int, total: Int) -> Text {
  if shared == 0 { return "0%" }
  if shared == total { return "100%" }

  var agrees = 1.0, misses = 1.0
  for _ in 0..@settings.banding.size { agrees *= F64(shared) / F64(total) }
  for _ in 0..@settings.banding.bands { misses *= 1.0 - agrees }
  percent = 100.0 * (1.0 - misses)
  if percent < 1.0 {
    "under 1%"
  } else if percent > 99.0 {
    "over 99%"
  } else {
    "{percent.to_fixed(0)}%"
  }
}

// The pairs in which `a` stays and `b` goes. Each memo that stays takes away all of its copies,
// and the next to stay is her last choice among those that are left, or else the earliest.
pub fn Case.thinned(self) -> List<Judged> {
  var left = @compared(), losses = List<Judged>()
  while not left.is_empty() {
    wanted = @clicks.last_where(id => left.any(memo => memo.id == id))
    kept = left.remove(left.find_where(memo => wanted == memo.id) else 0)
    copies = left.map(memo => @judge(kept, memo)).filter(it => it.verdict == "Near duplicate")
    left.retain(memo => not copies.any(it => it.b == memo))
    losses.append(copies)
  }

  losses.sorted_by(it => it.b.id)
}

// The memos that can be reached from this one by pairs that weren't passed over.
pub fn Case.reachable(self, start: Memo) -> List<Memo> {
  links = @pairs().filter(it => it.verdict != "Rightly passed over")
  var reached: List<Int> = [start.id]
  for _ in @memos {
    for link in links {
      if reached.has(link.a.id) != reached.has(link.b.id) { reached.extend([link.a.id, link.b.id]) }
    }
  }

  @memos.filter(memo => reached.has(memo.id))
}

// Otherwise the tests that use them could pass without trying much.
test "the piles that the page gets have each kind of pair, exact copies, ties and short memos" {
  cases = List.filled_by(page_seeds, seed => drawn_case(seed))
  for verdict in ["Near duplicate", "Missed pair", "False lead", "Rightly passed over"] {
    expect cases.count(it => it.pairs().any(pair => pair.verdict == verdict)) >= page_seeds / 4
  }

  expect cases.count(it => not it.too_short().is_empty()) >= page_seeds / 4
  expect cases.any(it => it.pairs().any(pair => pair.a.text == pair.b.text))
  expect cases.any(
    it => it.pairs().any(pair => 100 * pair.shared == it.settings.threshold * pair.total)
  )
}

test "the piles with passages have pairs to compare, and memos that are left too short" {
  cases = List.filled_by(page_seeds, seed => ignoring_case(seed))
  expect cases.count(it => it.pairs().size > 0 and it.passages.size > 1) >= page_seeds / 4
  expect cases.any(it => it.too_short().any(memo => it.ignored(memo).size > 0))
}

// Moves the page's sliders to other settings, and returns the case that it should then show.
pub fn Case.turn_dials(self, tab: BrowserTab, seed: Int) -> Case {
  var rng = random.stream(seed, 1)
  settings = Settings { ..drawn_settings(edit rng), draw: @settings.draw }
  tab.type("Threshold", "{settings.threshold}")
  tab.type("Words in a phrase", "{settings.phrase_length}")
  tab.type("Bands", "{settings.banding.bands}")
  tab.type("Numbers in a band", "{settings.banding.size}")
  Case { ..self, settings }
}
