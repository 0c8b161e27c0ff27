// Drawn pairs that differ in their words, symbols, punctuation and ignored passages. No word comes
// twice or changes its place, so the ones that aren't highlighted are just those that both have.
import random { Rng }
import test_tabs
import ./helpers { trace_of }
import ./model { Case, Memo }
import ./settings { Settings }

// A footer is an ignored passage, with something between two of its words.
type Item = word(Text) | symbol(Text) | punctuation(Text) | footer(Text)

// These have each of Unicode's kinds but currency signs, which are wording.
const some_symbols: List<Text> = [">", "<", "+", "−", "^", "☒", "☐", "👍"]
const some_punctuation: List<Text> = [",", "(", "*", "#", "&", "—", "\u{ad}"]

// The last few are words, though Unicode classes them as symbols.
const some_words: List<Text> = ["lead", "was", "5", "−7", "€", "\u{2f24}"]

fn one_of(edit rng: Rng, texts: [Text]) -> Text { texts[rng.below(texts.size)] }

fn drawn_extra(edit rng: Rng) -> Item {
  match rng.below(4) {
    0 => :punctuation(one_of(edit rng, some_punctuation))
    1 => :footer(one_of(edit rng, some_symbols + some_punctuation))
    else => :symbol(one_of(edit rng, some_symbols))
  }
}

fn drawn_pair(seed: Int) -> (List<Item>, List<Item>) {
  var rng = random.new(seed), first = some_words.map(word => Item.word(word))
  for _ in 0..rng.below(8) {
    first.insert(rng.below(first.size + 1), drawn_extra(edit rng))
  }

  var second = first
  for round in 0..rng.between(1, 3) {
    at = rng.below(second.size)
    match rng.below(5) {
      0 => _ = second.remove(at)
      1 => second.insert(at, :word("new{round}"))
      2 => second.insert(at, drawn_extra(edit rng))
      3 => second[at] = drawn_extra(edit rng)
      else => if second[at] is not :word(_) { second.swap(at, min(at + 1, second.size - 1)) }
    }
  }

  (first, second)
}

// The semicolons keep a − from being the next figure's minus.
fn typed(items: [Item]) -> Text {
  items
    .map(item => match item {
      :word(text) | :symbol(text) | :punctuation(text) => copy text
      :footer(inner) => "Sent from {inner} me"
    })
    .join(" ; ")
}

// The words that both have, and the symbols that aren't between two footers.
fn outline(own: [Item], other: [Item]) -> List<Item> {
  var kept = List<Item>()
  for at, item in own {
    before = own[..at].last_where(it => it is :word(_) | :footer(_))
    after = own[at..].first_where(it => it is :word(_) | :footer(_))
    is_enclosed = before is some(:footer(_)) and after is some(:footer(_))
    if (item is :word(_) and other.has(item)) or (item is :symbol(_) and not is_enclosed) {
      kept.push(item)
    }
  }

  kept
}

fn deserves_warning(first: [Item], second: [Item]) -> Bool {
  outline(first, second) != outline(second, first)
}

fn symbols_differ(first: Str, second: Str) -> Bool {
  trace = trace_of(first, second, 1, ignoring: ["sent from me"])
  differ(trace, highlights.differences_in(trace))
}

test "symbols differ exactly when one is added, dropped, changed or moved" (seed: u32) {
  (first, second) = drawn_pair(seed)
  for (a, b) in [(first, second), (second, first)] {
    expect symbols_differ(typed(a), typed(b)) == deserves_warning(a, b)
  }
}

test "a symbol counts wherever it is, unless it's wording or has only passed marked words" {
  (first, second, differs) = each(
    ("lead>5", "lead > 5", false),
    ("lead >=5", "lead =>5", true),
    ("lead 5", "lead 5+", true),
    ("lead was −5", "lead was €5", false),
    ("lead + new 5", "lead old + 5", false),
    ("lead 5", "lead up > to 5", true),
    ("lead + sent from me 5", "lead sent from me + 5", false),
    ("lead 5 sent from me", "lead 5 sent from me +", true),
    ("lead 5", "lead 5 sent from me + sent from me", false),
  )

  expect symbols_differ(first, second) == differs
}

const page_pairs = 24

test "the page warns exactly when a symbol is added, dropped, changed or moved" with test_tabs {
  set_time_limit(120s)
  (first, second) = drawn_pair(each(0..page_pairs))
  pile = Case {
    memos: [
      Memo { id: 1, words: [], text: typed(first) },
      Memo { id: 2, words: [], text: typed(second) },
    ],
    settings: Settings { phrase_length: 1 },
    passages: [["sent", "from", "me"]],
  }

  tab = pile.open("/?show=pair&a=1&b=2&stage=exact")
  expect tab.is_visible("Compare every character")
  expect tab.is_visible("Symbols differ too, and may not be highlighted.")
    == deserves_warning(first, second)
}

test "the page gets plenty of pairs of each kind" {
  pairs = List.filled_by(page_pairs, seed => drawn_pair(seed))
  expect page_pairs / 4 <= pairs.count(((a, b)) => deserves_warning(a, b)) <= page_pairs * 3 / 4
}
