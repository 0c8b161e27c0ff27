import csv
import random
import test_tabs { BrowserTab, css, open_tab }
import ./helpers { ignore, open_pile, score_headings }
import ./model { Case, Judged, drawn_case, ignoring_case, page_seeds }

with test_tabs

test "the first screen scores the buckets on the made-up memos" {
  tab = open_tab("/")
  expect tab.is_visible("The buckets picked 9 of 231 pairs for a closer look")
  expect score_headings(tab) == ["8 Near duplicates", "2 Missed pairs", "1 False lead"]
}

test "the documents that are too short are listed, and depend on the phrase length" {
  tab = open_tab("/")
  expect tab.texts(css(".too-short b")) == ["23. Sticky note", "24. Margin note"]
  tab.type("Words in a phrase", "2")
  expect tab.texts(css(".too-short b")) == ["24. Margin note"]
  tab.type("Words in a phrase", "1")
  expect not tab.is_visible(css(".too-short"))
}

test "with too few documents to compare, the results ask for more" {
  tab = open_pile(["One is not enough", "No"])
  tab.click("Results")
  expect score_headings(tab) == [] and tab.texts(css(".too-short b")) == ["2. No"]
  tab.click("Add documents")
  expect tab.is_visible("2 documents in the pile")
}

test "the results match the plain model, before and after the settings change" {
  set_time_limit(120s)
  seed = each(0..page_seeds)
  drawn = drawn_case(seed)
  tab = drawn.open("/")
  expect_results(tab, drawn)

  turned = drawn.turn_dials(tab, seed)
  expect_results(tab, turned)
  if not turned.pairs().is_empty() { expect_download(tab, turned) }
}

test "the results match the plain model while passages are ignored, and once they aren't" {
  set_time_limit(120s)
  seed = each(0..page_seeds)
  drawn = ignoring_case(seed)
  tab = drawn.open("/")
  expect_results(tab, drawn)
  if drawn.passages.is_empty() { return }

  tab.press_in("Ignore passages", "space")
  expect_results(tab, drawn_case(seed))
}

test "the results match the plain model as she makes choices, and once the settings change" {
  set_time_limit(120s)
  seed = each(0..page_seeds)
  var drawn = drawn_case(seed), rng = random.stream(seed, 4)
  tab = drawn.open("/")
  for _ in 0..3 {
    loss = rng.choice(drawn.thinned()) else return
    tab.click("Keep this one instead: {loss.b.name()}")
    drawn.clicks.push(loss.b.id)
    expect_losses(tab, drawn)
  }

  expect_results(tab, drawn)
  expect_results(tab, drawn.turn_dials(tab, seed))
}

test "documents that are left too short say how many words they lost, and aren't set aside" {
  tab = open_pile([
    "Yes. Sent from my phone, please excuse typos.",
    "No. Sent from my phone, please excuse typos.",
    "Yes. Sent from my tablet, please excuse typos.",
  ])
  tab.click("Results")
  expect tab.texts(css(".pair-table tbody tr:first-child td"))[2] == "5 of 7"
  expect tab.texts(css(".losses li b")) == ["2. No. Sent from my phone, please excuse typos."]

  tab.click("Documents")
  ignore(tab, "Sent from my phone, please excuse typos")
  expect tab.texts(css(".cards small"))
    == ["Too short to compare", "Too short to compare", "6 phrases"]
  tab.click("Results")
  expect tab.texts(css(".too-short small")) == ["7 words ignored", "7 words ignored"]
  expect tab.texts(css(".ignored")) == ["14 words are ignored in 2 documents. See the list"]
  expect tab.count(css(".losses")) == 0

  tab.visit("/?show=pair&a=2&b=3")
  expect tab.has_text(css(".following .alert"), "takes 3 words. It has 7 words ignored.")
}

test "the link to the list keeps the pair that she's following" {
  tab = open_tab("/?show=documents&a=11&b=12")
  ignore(tab, "Nobody wrote this")
  tab.click("Results")
  expect tab.texts(css(".ignored")) == ["0 words are ignored in 0 documents. See the list"]
  tab.click("See the list")
  expect tab.address().ends_with("/?show=documents&a=11&b=12#passages")
}

fn expect_ignored_counts(tab: BrowserTab, drawn: Case) {
  counts = drawn.memos.map(memo => Int(drawn.ignored(memo).size)).filter(count => count > 0)
  documents = counts.size.with_noun("document", "documents")
  expect tab.texts(css(".ignored")).join("")
    == if drawn.passages.is_empty() {
      ""
    } else {
      "{counts.sum()} words are ignored in {documents}. See the list"
    }

  expect tab.texts(css(".too-short small"))
    == drawn.too_short()
      .map(memo => drawn.ignored(memo).size)
      .filter(count => count > 0)
      .map(count => "{count} words ignored")
}

fn expect_download(tab: BrowserTab, drawn: Case) {
  tab.press_in("Download as CSV", "enter")
  expect csv.rows(tab.downloads()[0].text(), ',')[1..].map(row => row.join("|"))
    == most_alike_first(drawn.pairs()).map(it => {
      "{it.a.name()}|{it.b.name()}|{it.shared}|{it.total}|{it.percent()}|{it.buckets()}|{it.verdict}"
    })
}

fn most_alike_first(pairs: [Judged]) -> List<Judged> { pairs.sorted_by(it => -it.percent()) }

fn expect_results(tab: BrowserTab, drawn: Case) {
  pairs = drawn.pairs()
  expect tab.texts(css(".running b")) == drawn.scores()
  expect tab.texts(css(".too-short b")) == drawn.too_short().map(memo => memo.name())
  expect_ignored_counts(tab, drawn)
  if pairs.is_empty() {
    expect tab.count(css(".score, .cluster, .losses, .pair-table")) == 0
    return
  }

  leads = pairs.count(it => it.buckets() > 0)
  expect tab.texts(css(".score b")) == drawn.scores()
  expect tab.texts(css(".scoreboard h2"))
    == ["The buckets picked {leads} of {pairs.size.with_noun("pair", "pairs")} for a closer look"]
  expect tab.texts(css(".pair-table tbody td"))
    == most_alike_first(pairs)[..min(10, pairs.size)].flat_map(it => [
      it.a.name(),
      it.b.name(),
      "{it.shared} of {it.total}",
      "{it.percent()}%",
      "{it.buckets()}",
      copy it.verdict,
    ])
  expect_board(tab, drawn)
  expect_losses(tab, drawn)
  expect_odds(tab, drawn)
}

fn expect_board(tab: BrowserTab, drawn: Case) {
  groups = Set.of(drawn.compared().map(memo => drawn.reachable(memo))).keys()
  clusters = groups.filter(group => group.size > 1)
  expect tab.texts(css(".cluster ul")).sorted()
    == clusters.map(group => group.map(memo => memo.name()).join(" ")).sorted()

  alone = groups.size - clusters.size
  expect tab.texts(css(".unlinked")).join("")
    == if alone == 0 {
      ""
    } else {
      "{alone.with_noun("document was", "documents were")} paired with nothing."
    }

  links = drawn.pairs().filter(it => it.verdict != "Rightly passed over")
  expect tab.count(css(".cluster a")) == links.size
  for link in links {
    thread = ".cluster a[href*='a={link.a.id}&b={link.b.id}&']"
    expect tab.attribute(css(thread), "aria-label")
      == "{link.verdict}: {link.a.id} and {link.b.id}, {link.percent()}%"

    // A thread starts in the middle of one memo's row, and goes down by 50 for each row after it.
    rows = drawn.reachable(link.a).map(memo => memo.id)
    (from, to) = (rows.count(id => id < link.a.id), rows.count(id => id < link.b.id))
    path = tab.attribute(css("{thread} path"), "d") else ""
    expect path.starts_with("M0 {25 + 50 * from}a") and path.ends_with(" 0 {50 * (to - from)}")
  }
}

fn expect_losses(tab: BrowserTab, drawn: Case) {
  losses = drawn.thinned()
  expect tab.texts(css(".losses h2"))
    == ["Thinning would set aside {losses.size} of {drawn.memos.size} documents"]
  expect tab.texts(css(".losses li")) == losses.map(it => {
    ending = if it.a.text == it.b.text { "Exact copy" } else { "What's different" }
    mark = if drawn.clicks.has(it.a.id) { " (your choice)" } else { "" }
    "{it.b.name()} keeping {it.a.name()}{mark} {ending} Keep this one instead"
  })

  expect tab.is_visible("Forget my choices") == not drawn.clicks.is_empty()

  for loss in losses.filter(it => it.a.text != it.b.text) {
    expect tab.attribute("What's different in {loss.b.name()}", "href")
      == "/?show=pair&a={loss.a.id}&b={loss.b.id}&stage=exact"
  }
}

fn expect_odds(tab: BrowserTab, drawn: Case) {
  expect tab.texts(css(".odds b")) == [drawn.chance(drawn.settings.threshold, 100)]

  dots = Set.of(drawn.pairs().map(it => (4 * it.percent(), if it.buckets() > 0 { 0 } else { 200 })))
  expect tab.count(css(".odds circle")) == dots.size
  for (x, y) in dots {
    expect tab.count(css(".odds circle[cx='{x}'][cy='{y}']")) == 1
  }
}
