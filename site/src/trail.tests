import random
import test_tabs { BrowserTab, css }
import ./helpers { most_in_common }
import ./model { Case, Judged, Memo, drawn_case, ignoring_case, number_of, page_seeds }
import ./words { wording }

with test_tabs

test "each stage of a pair matches the plain model, whichever document is A" {
  set_time_limit(120s)
  seed = each(0..page_seeds)
  expect_stages(drawn_case(seed), seed)
}

test "each stage of a pair matches the plain model while passages are ignored" {
  set_time_limit(120s)
  seed = each(0..page_seeds)
  expect_stages(ignoring_case(seed), seed)
}

fn expect_stages(drawn: Case, seed: Int) {
  // The seeds take turns to ask for each kind of pair.
  wanted = ["Near duplicate", "Missed pair", "False lead", "Rightly passed over"][seed % 4]
  var rng = random.new(seed), pairs = drawn.pairs()
  rng.shuffle(edit pairs)
  picked = pairs.max_by(it => it.verdict == wanted) else return
  pair = if rng.chance(0.5) { picked } else { drawn.judge(picked.b, picked.a) }

  tab = drawn.open("/?show=pair&a={pair.a.id}&b={pair.b.id}")
  expect_summary(tab, drawn, pair)
  expect_phrases(
    tab,
    drawn,
    pair,
    rng.below(drawn.remaining(pair.a).size - drawn.settings.phrase_length + 1),
  )
  tab.click("Next: Signatures")
  expect_signatures(tab, drawn, pair, rng.below(drawn.signature(pair.a).size))
  tab.click("Next: Buckets")
  expect_buckets(tab, drawn, pair)
  tab.click("Next: Exact check")
  expect_exact_check(tab, drawn, pair)
}

fn agreeing_places(drawn: Case, pair: Judged) -> List<Int> {
  (first, second) = (drawn.signature(pair.a), drawn.signature(pair.b))
  List.filled_by(first.size, index => Int(index)).filter(index => first[index] == second[index])
}

fn expect_summary(tab: BrowserTab, drawn: Case, pair: Judged) {
  expect tab.texts(css(".verdict")) == [pair.verdict]
  expect tab.has_text(css(".finding"), " {pair.percent()}% of their phrases")
  expect tab.texts(css("[role=tab] small")) == [
    "{drawn.phrases(pair.a).size} in A, {drawn.phrases(pair.b).size} in B",
    "{agreeing_places(drawn, pair).size} of {drawn.signature(pair.a).size} agree",
    "{pair.buckets()} of {pair.meetings.size} shared",
    "{pair.percent()}% shared",
  ]
}

// Each sheet has its own document's whole text, with its ignored words struck through. The browser
// may set the spaces differently.
fn expect_whole_texts(tab: BrowserTab, drawn: Case, pair: Judged) {
  expect tab.texts(css(".sheet p")).map(text => text.words().list().join(""))
    == [pair.a, pair.b].map(memo => memo.text.words().list().join(""))
  for (side, memo) in [("a", pair.a), ("b", pair.b)] {
    expect wording(tab.texts(css("[data-side={side}] s")).join(" ")) == drawn.ignored(memo)
  }

  expect tab.is_visible(css(".ignored-key")) == has_ignored_words(drawn, pair)
}

fn has_ignored_words(drawn: Case, pair: Judged) -> Bool {
  drawn.ignored(pair.a).size + drawn.ignored(pair.b).size > 0
}

fn expect_phrases(tab: BrowserTab, drawn: Case, pair: Judged, at: Int) {
  expect_whole_texts(tab, drawn, pair)
  tab.click("Slide along A")
  tab.type("Word that the phrase starts at", "{at + 1}")

  phrase = drawn.remaining(pair.a)[at..at + drawn.settings.phrase_length]
  is_shared = drawn.phrases(pair.b).has(phrase)
  expect tab.texts(css(".staircase [aria-current=true] :is(.phrase, .number, .holders)")) == [
    phrase.join(" "),
    number_of(phrase).with_commas(),
    if is_shared { "in both" } else { "only in A" },
  ]
  expect wording(tab.texts(css("[data-side=a] .framed")).join(" ")) == phrase
  expect wording(tab.texts(css("[data-side=b] .framed")).join(" "))
    == if is_shared { phrase } else { [] }

  var wins = List<Text>()
  for index, kept in drawn.signature(pair.a) {
    if kept == drawn.scrambled(phrase, index) { wins.push("scrambling {index + 1}") }
  }

  expect tab.texts(css(".wins button")) == wins
}

fn expect_signatures(tab: BrowserTab, drawn: Case, pair: Judged, index: Int) {
  agreeing = agreeing_places(drawn, pair)
  expect tab.texts(css(".agrees small")) == agreeing.map(place => "{place + 1}")

  tab.click("Scrambling {index + 1}, {if agreeing.has(index) { "agrees" } else { "differs" }}")
  for (side, memo, other) in [("a", pair.a, pair.b), ("b", pair.b, pair.a)] {
    ranked = drawn.phrases(memo).sorted_by(phrase => drawn.scrambled(phrase, index))
    expect tab.texts(css(".leaders[data-side={side}] li > *"))
      == ranked[..min(4, ranked.size)].flat_map(phrase => [
        drawn.scrambled(phrase, index).with_commas(),
        phrase.join(" "),
        if drawn.phrases(other).has(phrase) { "in both" } else { "only in {side.upper_ascii()}" },
      ])
  }
}

// The numbers of the memos outside the pair that are in this one's bucket.
fn neighbors(drawn: Case, pair: Judged, memo: Memo, band: Int) -> List<Text> {
  drawn.compared()
    .filter(
      other => other != pair.a and other != pair.b and drawn.judge(memo, other).meetings[band]
    )
    .map(other => "{other.id}")
}

fn expect_buckets(tab: BrowserTab, drawn: Case, pair: Judged) {
  (first, second) = (drawn.signature(pair.a), drawn.signature(pair.b))
  expect tab.texts(css(".band .numbers")) == List.filled_by(first.size, index => {
    sign = if first[index] == second[index] { "=" } else { "≠" }
    "{first[index].with_commas()} {sign} {second[index].with_commas()}"
  })

  for band, met in pair.meetings {
    (with_a, with_b) = (neighbors(drawn, pair, pair.a, band), neighbors(drawn, pair, pair.b, band))
    expect tab.texts(css(".band:nth-child({band + 1}) .bucket"))
        .map(it => it.words().list().map(word => Text(word)))
      == if met { [["A", "B"] + with_a] } else { [["A"] + with_a, ["B"] + with_b] }
  }

  expect tab.texts(css(".luck b")) == [drawn.chance(pair.shared, pair.total)]
}

fn expect_exact_check(tab: BrowserTab, drawn: Case, pair: Judged) {
  expect tab.texts(css(".tally li")) == [
    "{pair.shared} in both",
    "{drawn.phrases(pair.a).size - pair.shared} only in A",
    "{drawn.phrases(pair.b).size - pair.shared} only in B",
  ]

  var needed = 0
  while 100 * needed < drawn.settings.threshold * pair.total { needed += 1 }
  ending = if pair.shared >= needed { "meets it" } else { "is {needed - pair.shared} short" }
  expect tab.has_text(css(".tally figcaption"), "takes {needed}, so the pair {ending}.")

  whole = Case { ..drawn, passages: [] }.judge(pair.a, pair.b)
  expect tab.texts(css(".nothing-ignored b")).join("")
    == if has_ignored_words(drawn, pair) {
      "{whole.shared} of {whole.total.with_noun("phrase", "phrases")} ({whole.percent()}%)"
    } else {
      ""
    }

  expect_whole_texts(tab, drawn, pair)
  (ours, theirs) = (drawn.remaining(pair.a), drawn.remaining(pair.b))
  for (side, memo) in [("a", pair.a), ("b", pair.b)] {
    expect wording(tab.texts(css("[data-side={side}] mark")).join(" ")).size
      == drawn.remaining(memo).size - most_in_common(ours, theirs)
  }

  expect tab.is_visible("These are exact copies") == (pair.a.text == pair.b.text)
  expect tab.is_visible("Where the wording differs") == (ours != theirs)
  expect tab.is_visible("Only ignored passages, capitals, spacing, punctuation or symbols differ")
    == (ours == theirs and pair.a.words != pair.b.words)
}
