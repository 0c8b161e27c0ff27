import random
import test_tabs { BrowserTab, TabStorageArea, css, open_tab, wait }
import ./helpers { add_documents, edit_text, open_pile, paste_box, titles }
import ./model { Case, Memo, drawn_case, page_seeds }

with test_tabs

test "a removal can be undone, without undoing what was done since" {
  tab = open_tab("/?show=documents")
  tab.click("Remove 2. Bridge inspection, as released")
  expect tab.is_visible("23 documents in the pile")
  tab.click("Edit 1. Bridge inspection, draft")
  tab.type("Title", " First draft ")
  tab.click("Save")
  tab.click("Undo")
  expect titles(tab)[..2] == ["1. First draft", "2. Bridge inspection, as released"]
}

test "Undo is offered for about ten seconds" {
  tab = open_tab("/?show=documents")
  tab.click("Remove 24. Margin note")
  wait(8s)
  expect tab.is_visible("Undo")
  wait(4s)
  expect not tab.is_visible("Undo") and tab.is_visible("23 documents in the pile")
}

test "an undo that has no room can be tried again, once she has made some" {
  tab = open_pile(List.filled(77, "Mine"))
  tab.click("Remove all")
  tab.click("Add the made-up memos")
  tab.click("Undo")
  expect titles(tab).size == 24

  wait(1h)
  tab.click("Remove 24. Margin note")
  tab.click("Try again")
  expect titles(tab).count(title => title.ends_with("Mine")) == 77
}

test "the pile can be emptied, and the memos brought back once" {
  tab = open_tab("/?show=documents")
  expect not tab.is_visible("Add the made-up memos")
  tab.click("Remove all")
  expect titles(tab) == [] and tab.is_visible("Removed 24 documents.")
  tab.click("Add the made-up memos")
  expect titles(tab).size == 24 and not tab.is_visible("Add the made-up memos")
}

fn expect_cards(tab: BrowserTab, drawn: Case) {
  expect titles(tab) == drawn.memos.map(memo => memo.name())
  expect tab.texts(css(".cards p")).map(text => text.words().list().join(" "))
    == drawn.memos.map(memo => memo.text.words().list().join(" "))
  expect tab.texts(css(".cards small")) == drawn.memos.map(memo => {
    count = drawn.phrases(memo).size
    if count == 0 { "Too short to compare" } else { count.with_noun("phrase", "phrases") }
  })

  expect tab.texts(css(".running b")) == drawn.scores()
}

test "removing one document, editing another and undoing match the plain model" {
  set_time_limit(120s)
  seed = each(0..page_seeds)
  var drawn = drawn_case(seed), rng = random.new(seed)
  tab = drawn.open("/?show=documents")
  expect_cards(tab, drawn)

  removed = drawn.memos.remove(rng.below(drawn.memos.size))
  tab.click("Remove {removed.name()}")
  expect_cards(tab, drawn)

  at = rng.below(drawn.memos.size)
  drawn.memos[at] = Memo { ..removed, id: drawn.memos[at].id }
  edit_text(tab, drawn.memos[at].name(), removed.text)
  expect_cards(tab, drawn)

  drawn.memos = (drawn.memos + [removed]).sorted_by(memo => memo.id)
  tab.click("Undo")
  tab.reload()
  expect_cards(tab, drawn)
}

fn saved_in(tab: BrowserTab, area: TabStorageArea) -> Text {
  tab.stored_keys(area).filter_map(key => tab.stored(area, key)).join("\n")
}

test "a document is saved for this tab alone, and removing all erases it" {
  tab = open_tab("/?show=documents")
  tab.type(paste_box, "The source is Deepwater")
  wait(5s)
  expect not saved_in(tab, :local).contains("Deepwater")
  tab.click("Add 1 document")
  wait(5s)
  expect saved_in(tab, :session).contains("Deepwater")
  expect not saved_in(tab, :local).contains("Deepwater")

  tab.click("Remove all")
  wait(5s)
  for area in TabStorageArea.all { expect not saved_in(tab, area).contains("Deepwater") }
}

fn add_numbered(tab: BrowserTab, word: Str, count: Size) {
  add_documents(tab, List.filled_by(count, n => "{word} {n}"))
}

// She removes some documents, fills their place, and asks for them back. `excess` is how many the
// pile would then have beyond its limit.
test "documents that she asks to have back stay on offer until they fit, and come back once" {
  set_time_limit(120s)
  (removed, excess) = (each(1, 3, 100), each(0, 1, 3))
  if excess > removed { return }

  tab = open_tab("/?show=documents")
  add_numbered(tab, "Old", removed)
  tab.click(if removed == 1 { "Remove 1. Old 0" } else { "Remove all" })
  if removed - excess < 100 { add_numbered(tab, "New", 100 - removed + excess) }
  tab.click("Undo")
  for n in 0..excess {
    expect not titles(tab).any(title => title.contains("Old"))
    tab.click("Remove {n + 1}. New {n}")
    wait(1h)
    tab.click("Try again")
  }

  expect not tab.is_visible("Try again")
  tab.reload()
  staying = List.filled_by(100 - removed, n => "New {excess + n}")
  expect tab.texts(css(".cards p")).sorted()
    == (staying + List.filled_by(removed, n => "Old {n}")).sorted()
}
