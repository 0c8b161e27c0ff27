import csv
import test_tabs { BrowserTab, css }
import ./model { Case, Judged, drawn_case, page_seeds }

with test_tabs

test "the results match the plain model, before and after the settings change" {
  set_time_limit(120s)
  seed = each(0..page_seeds)
  drawn = drawn_case(seed)
  tab = drawn.open("/")
  expect_results(tab, drawn)

  turned = drawn.turn_dials(tab, seed)
  expect_results(tab, turned)
  if not turned.pairs().is_empty() { expect_download(tab, turned) }
}

fn expect_download(tab: BrowserTab, drawn: Case) {
  tab.press_in("Download as CSV", "enter")
  expect csv.rows(tab.downloads()[0].text(), ',')[1..].map(row => row.join("|"))
    == most_alike_first(drawn.pairs()).map(it => {
      "{it.a.name()}|{it.b.name()}|{it.shared}|{it.total}|{it.percent()}|{it.buckets()}|{it.verdict}"
    })
}

fn most_alike_first(pairs: [Judged]) -> List<Judged> { pairs.sorted_by(it => -it.percent()) }

fn expect_results(tab: BrowserTab, drawn: Case) {
  pairs = drawn.pairs()
  expect tab.texts(css(".running b")) == drawn.scores()
  expect tab.texts(css(".too-short b")) == drawn.too_short().map(memo => memo.name())
  if pairs.is_empty() {
    expect tab.count(css(".score, .cluster, .losses, .pair-table")) == 0
    return
  }

  leads = pairs.count(it => it.buckets() > 0)
  expect tab.texts(css(".score b")) == drawn.scores()
  expect tab.texts(css(".scoreboard h2"))
    == ["The buckets picked {leads} of {pairs.size.with_noun("pair", "pairs")} for a closer look"]
  expect tab.texts(css(".pair-table tbody td"))
    == most_alike_first(pairs)[..min(10, pairs.size)].flat_map(it => [
      it.a.name(),
      it.b.name(),
      "{it.shared} of {it.total}",
      "{it.percent()}%",
      "{it.buckets()}",
      copy it.verdict,
    ])
  expect_board(tab, drawn)
  expect_losses(tab, drawn)
  expect_odds(tab, drawn)
}

fn expect_board(tab: BrowserTab, drawn: Case) {
  groups = Set.of(drawn.compared().map(memo => drawn.reachable(memo))).keys()
  clusters = groups.filter(group => group.size > 1)
  expect tab.texts(css(".cluster ul")).sorted()
    == clusters.map(group => group.map(memo => memo.name()).join(" ")).sorted()

  alone = groups.size - clusters.size
  expect tab.texts(css(".unlinked")).join("")
    == if alone == 0 {
      ""
    } else {
      "{alone.with_noun("document was", "documents were")} paired with nothing."
    }

  links = drawn.pairs().filter(it => it.verdict != "Rightly passed over")
  expect tab.count(css(".cluster a")) == links.size
  for link in links {
    thread = ".cluster a[href*='a={link.a.id}&b={link.b.id}&']"
    expect tab.attribute(css(thread), "aria-label")
      == "{link.verdict}: {link.a.id} and {link.b.id}, {link.percent()}%"

    // A thread starts in the middle of one memo's row, and goes down by 50 for each row after it.
    rows = drawn.reachable(link.a).map(memo => memo.id)
    (from, to) = (rows.count(id => id < link.a.id), rows.count(id => id < link.b.id))
    path = tab.attribute(css("{thread} path"), "d") else ""
    expect path.starts_with("M0 {25 + 50 * from}a") and path.ends_with(" 0 {50 * (to - from)}")
  }
}

fn expect_losses(tab: BrowserTab, drawn: Case) {
  losses = drawn.thinned()
  expect tab.texts(css(".losses h2"))
    == ["Thinning would set aside {losses.size} of {drawn.memos.size} documents"]
  expect tab.texts(css(".losses li")) == losses.map(it => {
    ending = if it.a.text == it.b.text { "Exact copy" } else { "What's different" }
    "{it.b.name()} keeping {it.a.name()} {ending}"
  })

  for loss in losses.filter(it => it.a.text != it.b.text) {
    expect tab.attribute("What's different in {loss.b.name()}", "href")
      == "/?show=pair&a={loss.a.id}&b={loss.b.id}&stage=exact"
  }
}

fn expect_odds(tab: BrowserTab, drawn: Case) {
  expect tab.texts(css(".odds b")) == [drawn.chance(drawn.settings.threshold, 100)]

  dots = Set.of(drawn.pairs().map(it => (4 * it.percent(), if it.buckets() > 0 { 0 } else { 200 })))
  expect tab.count(css(".odds circle")) == dots.size
  for (x, y) in dots {
    expect tab.count(css(".odds circle[cx='{x}'][cy='{y}']")) == 1
  }
}
