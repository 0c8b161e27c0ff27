import test_tabs { css, open_tab }
import ./helpers { open_pile }
import ./model { Case, Memo }
import ./settings { Banding, Settings }

with test_tabs

test "each linked pair has a thread, with its outcome and its share" {
  tab = open_tab("/")
  expect tab.texts(css("a[data-outcome=found] text")).join(" ")
    == "71% 89% 90% 100% 73% 56% 57% 92%"
  expect tab.texts(css("a[data-outcome=missed] text")) == ["64%", "57%"]
  expect tab.texts(css(".cluster:has([data-outcome=false_lead]) li"))
    == ["11. Email about shredding", "12. Email about parking"]
  expect tab.is_visible("6 documents were paired with nothing.")
}

test "a thread runs between its own two documents, and leads to their pair" {
  tab = open_tab("/")

  // The first and third rows have their middles at 25 and 125.
  expect tab.attribute(css(".cluster:first-child [data-outcome=missed] path"), "d")
    == "M0 25a70 50 0 0 0 0 100"
  tab.click(css("text", text: "64%"))
  expect (tab.value("Document A"), tab.value("Document B")) == ("1", "3")
  tab.back()
  expect tab.is_visible("What was paired with what")
}

test "a crowded cluster has every thread, but no labels" {
  tab = open_pile(List.filled(6, "the same words"))
  tab.click("Results")
  expect (tab.count(css(".cluster path")), tab.count(css(".cluster text"))) == (15, 0)
}

test "a cluster has threads up to 8 documents, and is summed up from 9" {
  size = each(8, 9)
  tab = open_pile(List.filled(size, "the same words"))
  tab.click("Results")
  expect (tab.count(css(".cluster path")), tab.count(css(".large-cluster")))
    == if size == 8 { (28, 0) } else { (0, 1) }
}

test "100 copies take little room, and open to their pairs, which are still open on her return" {
  set_time_limit(120s)
  tab = open_pile(List.filled(100, "the same words"))
  tab.click("Results")
  expect tab.texts(css(".large-cluster :is(h3, p, li)")) == [
    "A cluster of 100 documents",
    "1. the same words; 2. the same words; 3. the same words; and 97 more",
    "Near duplicates 4,950",
    "Missed pairs 0",
    "False leads 0",
  ]
  expect tab.bounding_box(css(".clusters")).height < 200.0

  tab.click("Show its 4,950 pairs")
  tab.type(css(".large-cluster [spellcheck=false] input[type=search]"), "100.")
  tab.click(css(".large-cluster tbody a", text: "2. the same words"))
  expect (tab.value("Document A"), tab.value("Document B")) == ("2", "100")
  tab.back()
  expect tab.value(css(".large-cluster input[type=search]")) == "100."
  expect tab.value(css(".pair-table input[type=search]")) == ""
  tab.resize(360, 740)
  expect not tab.overflows_horizontally(css("html"))
  tab.click("Hide its 4,950 pairs")
  expect tab.count(css(".large-cluster table")) == 0
}

test "a large cluster counts each outcome of its own pairs alone, as the plain model does" {
  // Each memo is the one before it, moved along by a word. The last two are a cluster of their own.
  var wordings = List.filled_by(14, first => List.filled_by(12, n => "w{first + n}"))
  wordings.extend([["x", "y", "z"], ["x", "y", "z"]])
  memos =
    List.filled_by(16, at => Memo { id: at + 1, words: wordings[at], text: wordings[at].join(" ") })
  drawn = Case { memos, settings: Settings { banding: Banding { bands: 6, size: 3 } } }
  links = drawn.pairs().filter(it => it.b.id <= 14 and it.verdict != "Rightly passed over")
  counts = ["Near duplicate", "Missed pair", "False lead"].map(
    verdict => links.count(it => it.verdict == verdict)
  )
  expect Set.of(counts).size == 3 and not counts.has(0)

  tab = drawn.open("/")
  expect tab.texts(css(".large-cluster b")) == counts.map(count => "{count}")
  expect tab.count(css(".cluster path")) == 1
  tab.click("Show its {links.size} pairs")
  expect tab.texts(css(".large-cluster tbody :is(td:nth-child(1), td:nth-child(2))"))
    == links.sorted_by(it => -it.percent())[..10].flat_map(it => [it.a.name(), it.b.name()])
}
