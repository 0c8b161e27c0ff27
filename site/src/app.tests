import json
import test_tabs { BrowserTab, css, open_blank_tab, open_tab, role, wait }
import unicode
import ./helpers { add_documents, edit_text, ignore, open_pile, paste_box, score_headings }
import ./settings { Settings }

with test_tabs

test "a pair opens at the top of the page, however far down its link was" {
  tab = open_tab("/")
  tab.click(role(:link, "4. Water test results"))
  expect tab.bounding_box("Document A").y > 0.0
}

test "an address that makes no sense still shows a page" {
  tab = open_tab("/?show=nonsense&a=x&stage=9")
  expect tab.is_visible("What was paired with what")
}

test "every screen keeps up when longer phrases leave fewer documents to compare" {
  set_time_limit(120s)
  (screen, stage) =
    each(("results", "phrases"), ("pair", "phrases"), ("pair", "signatures"), ("pair", "buckets"))
  tab = open_pile(["a b c", "a b c", "d e f g h", "d e f g h"])
  tab.visit("/?a=3&b=4&show={screen}&stage={stage}")
  for length in ["5", "6", "1"] { tab.type("Words in a phrase", length) }
  for bands in ["24", "1"] { tab.type("Bands", bands) }
  expect tab.texts(css(".verdict")).first() == "Near duplicate"
}

test "documents can still be compared when the browser has no room to save them" {
  tab = open_tab("/?show=documents")
  tab.set_storage_full(true)
  add_documents(tab, ["a b c", "a b c"])
  tab.click("Results")
  expect score_headings(tab) == ["1 Near duplicate", "0 Missed pairs", "0 False leads"]
}

test "no screen is wider than a phone" {
  set_time_limit(120s)
  tab = open_tab("/?show=pair&a=1&b=3")
  tab.type("Words in a phrase", "8")
  tab.type("Numbers in a band", "8")
  tab.resize(360, 740)
  for step in [
    "Next: Signatures", "Next: Buckets", "Next: Exact check", "Results", "Documents",
    "Follow a pair",
  ] {
    tab.click(step)
    expect not tab.overflows_horizontally(css("html"))
  }
}

test "nothing that's clicked or typed at random breaks the page" {
  set_time_limit(120s)
  tab = open_tab("/")
  tab.click(each("Results", "Follow a pair", "Documents"))
  tab.run_random_steps(40)
}

test "nothing that's clicked or typed at random breaks the page while a passage is ignored" {
  set_time_limit(120s)
  tab = open_tab("/?show=documents&a=11&b=12")
  tab.click("Ignore suggestion 1")
  tab.click(each("Results", "Follow a pair", "Documents"))
  tab.run_random_steps(40)
}

type Work = paste | added_paste | unsaved_pile | undo | undo_without_room | saved_edit

test "a reload asks first, on any screen, just when it would lose something of hers" {
  set_time_limit(120s)
  (work, screen) = (each(Work.all), each("Follow a pair", "Documents"))
  tab = open_tab("/?show=documents")
  match work {
    :paste => tab.paste(paste_box, "Mine")
    :added_paste | :unsaved_pile => {
      tab.set_storage_full(work == :unsaved_pile)
      add_documents(tab, ["Mine"])
    }
    :undo | :undo_without_room => {
      tab.click("Remove all")
      add_documents(tab, List.filled(77, "Mine"))
      tab.click("Undo")
      if work == :undo {
        tab.click("Remove 77. Mine")
        tab.click("Try again")
      }
    }
    :saved_edit => edit_text(tab, "24. Margin note", "Mine")
  }

  tab.click(screen)
  tab.reload()
  is_at_risk = work is :paste | :unsaved_pile | :undo_without_room
  expect tab.browser_messages() == if is_at_risk { ["Leave site?"] } else { [] }
}

// Each removal leaves a notice. The keyboard reaches a button even if a notice is over it.
fn remove_first(tab: BrowserTab, count: Int) {
  for _ in 0..count {
    tab.press_in(css(".cards li:first-child button:last-child"), "enter")
  }

  expect tab.count(css(".toast")) == count
}

fn is_under_a_notice(tab: BrowserTab, target: Str) -> Bool {
  (boxes, notices) = (tab.bounding_boxes(target), tab.bounding_boxes(css(".toast")))
  expect not boxes.is_empty() and not notices.is_empty()
  boxes.any(box => notices.any(notice => notice.overlaps(box)))
}

test "the notices of several removals don't hide the sliders" {
  tab = open_tab("/?show=documents")
  tab.resize(1280, 720)
  remove_first(tab, 8)
  expect not is_under_a_notice(tab, css(".dial input"))
}

test "any number of notices leave the settings and the stages' buttons clear, and can be undone" {
  set_time_limit(120s)
  (width, height) = each((1920, 1080), (1280, 600), (900, 700), (768, 1024), (390, 800))
  count = each(1, 12)
  tab = open_tab("/?show=documents")
  tab.resize(width, height)
  remove_first(tab, count)
  tab.click("Follow a pair")

  // On a narrow screen the settings are as wide as the page, and run on past the window's foot.
  is_narrow = tab.is_visible(css(".fold"))
  if is_narrow { tab.click(css(".fold")) }
  expect not is_under_a_notice(tab, css(if is_narrow { ".dial input" } else { ".dials" }))

  tab.press_in("Next: Signatures", "enter")
  tab.scroll_by(css(".finding"), 0.0, 9000.0)
  wait(500ms)
  expect tab.bounding_box("Next: Buckets").y < F64(height)
  expect not is_under_a_notice(tab, css(".trail > footer button"))

  tab.click(css(".toast:last-child button", text: "Undo"))
  tab.click("Documents")
  expect tab.is_visible("1. Bridge inspection, draft")
}

test "a notice that asks for room doesn't hide the last document" {
  set_time_limit(120s)
  tab = open_tab("/?show=documents")
  tab.resize(each(1280, 390), 760)
  tab.click("Remove all")
  add_documents(tab, List.filled(77, "Mine"))
  tab.click("Undo")
  tab.scroll_by(css(".shelf h2"), 0.0, 90_000.0)
  wait(500ms)
  card = tab.bounding_box(css(".cards li:last-child"))
  expect tab.is_visible("Try again") and card.y + card.height <= tab.bounding_box(css(".toasts")).y
}

// Different words with no digits in them, so that any number on the screen is the page's own.
fn lettered(from: Int, count: Size) -> Text {
  List
    .filled_by(count, n => "{from + n}".bytes.map(digit => "{Char(digit - '0' + 'a')}").join(""))
    .join(" ")
}

fn numbers_without_commas(tab: BrowserTab) -> List<Text> {
  shown = tab.texts(css("body, option")).join(" ")
  unicode
    .split_where(shown, char => not char.is_digit())
    .filter(run => run.size > 3)
    .map(run => Text(run))
}

test "every count of 1,000 or more has its comma, on every screen" {
  set_time_limit(120s)
  tab = open_blank_tab()
  tab.store(:session, "settings", json.encode(Settings { threshold: 90, draw: 1234 }))
  tab.visit("/?show=documents")
  texts =
    [lettered(0, 2200), lettered(1100, 2200)] + List.filled_by(45, n => lettered(4000 + 3 * n, 3))
  tab.paste(paste_box, texts.join("\n---\n"))
  var found = List<Text>()
  for step in [
    "Add 47 documents", "Results", "Outcome", "Follow a pair", "Next: Signatures", "Next: Buckets",
    "Next: Exact check", "Compare every character",
  ] {
    tab.click(step)
    if step == "Follow a pair" { tab.type("Word that the phrase starts at", "2000") }
    found.append(numbers_without_commas(tab).map(number => "{step}: {number}"))
  }

  expect found == [] and tab.is_visible("1,098 in both")
}

test "the counts of ignored words and of differences have their commas too" {
  set_time_limit(120s)
  footer = lettered(5000, 1100)
  body = lettered(0, 1100)
  tab = open_pile(["{body} {footer}", "{body.replace(" ", " x ")} {footer}", footer])
  ignore(tab, footer)
  tab.click("Results")
  expect numbers_without_commas(tab) == [] and tab.is_visible("1,100 words ignored")
  tab.visit("/?show=pair&a=1&b=2&stage=exact")
  expect numbers_without_commas(tab) == [] and tab.is_visible("1,099 differences")
  tab.click("Previous")
  expect tab.is_visible("Difference 1,099 of 1,099")
}

// Some browsers send what's typed to a server to check it.
test "spell checking is off in every field that takes text" {
  set_time_limit(120s)
  field = ":is(textarea, [contenteditable], input:not([type=range], [type=checkbox], [type=file]))"
  tab = open_tab("/")
  for (step, count) in [("Results", 1), ("Documents", 2), ("Follow a pair", 0), ("Edit A", 2)] {
    tab.click(step)
    unchecked = tab.count(css("{field}[spellcheck=false], [spellcheck=false] {field}"))
    expect (step, tab.count(css(field)), unchecked) == (step, count, count)
  }
}

test "the example in README.md works as shown" {
  set_time_limit(120s)
  tab = open_pile([
    "Inspectors found deep cracks in the north span,\nand the city will close the bridge on Friday.",
    "Inspectors found ordinary wear in the north span,\nand the city will close the bridge on Friday.",
    "Lunch is at noon on Friday in the staff room.",
    "Approved.",
  ])
  tab.click("Results")
  expect tab.is_visible("The buckets picked 1 of 3 pairs for a closer look")
  expect score_headings(tab) == ["1 Near duplicate", "0 Missed pairs", "0 False leads"]
  expect tab.is_visible("Thinning would set aside 1 of 4 documents")
  expect tab.texts(css(".losses li b, .too-short b"))
    == ["2. Inspectors found ordinary wear in the north spa…", "4. Approved."]

  tab.click("Follow a pair")
  expect (tab.value("Document A"), tab.value("Document B")) == ("1", "2")
  expect tab.texts(css(".staircase [aria-current=true] :is(.phrase, .holders)"))
    == ["inspectors found deep", "only in A"]
  expect tab.texts(css("[role=tab] small"))
    == ["15 in A, 15 in B", "16 of 24 agree", "2 of 8 shared", "57% shared"]
  for step in ["Next: Signatures", "Next: Buckets"] { tab.click(step) }
  expect tab.texts(css(".shared h3")) == ["Band 6 Same bucket", "Band 8 Same bucket"]
  tab.click("Next: Exact check")
  expect tab.texts(css(".verdict, .tally b, mark"))
    == ["Near duplicate", "11 of 19 phrases shared (57%).", "deep cracks", "ordinary wear"]

  tab.type("Bands", "5")
  expect tab.texts(css(".verdict")) == ["Missed pair"]
  tab.click("Reset the settings")
  tab.type("Threshold", "60")
  expect tab.texts(css(".verdict")) == ["False lead"]
}
