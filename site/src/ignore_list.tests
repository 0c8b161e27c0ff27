import test_tabs { BrowserTab, TabStorageArea, css, open_tab, wait }
import ./helpers { add_documents, edit_text, ignore, open_pile }
import ./words { wording }

with test_tabs

fn listed(tab: BrowserTab) -> List<Text> { tab.texts(css(".listed :is(p, small)")) }

fn suggested(tab: BrowserTab) -> List<Text> { tab.texts(css(".suggested :is(p, small)")) }

fn running_scores(tab: BrowserTab) -> Text { tab.texts(css(".running b")).join(" ") }

const disclaimer = "This message and any files sent with it are confidential and meant only for the person named above."

test "the switch is there while passages are listed, is saved, and is turned on by adding one" {
  tab = open_tab("/?show=documents")
  expect listed(tab) == [] and not tab.is_visible("Ignore passages")
  ignore(tab, " {disclaimer}\n")
  expect tab.is_checked("Ignore passages") and running_scores(tab) == "8 2 0"
  expect tab.value("Paste a passage") == ""

  tab.click("Ignore passages")
  tab.reload()
  expect not tab.is_checked("Ignore passages") and running_scores(tab) == "8 2 1"
  expect listed(tab) == [disclaimer, "In 3 documents"]
  expect tab.is_visible("“Ignore passages” is off in the settings, so these still count.")

  ignore(tab, "Thank you")
  expect not tab.is_checked("Ignore passages")
  tab.type("Paste a passage", "")
  ignore(tab, "Nobody wrote this")
  expect tab.is_checked("Ignore passages") and tab.count(css(".ignore-list .alert")) == 0
  expect listed(tab) == [disclaimer, "In 3 documents", "Nobody wrote this", "In 0 documents"]

  tab.click("Remove passage 1")
  expect listed(tab) == ["Nobody wrote this", "In 0 documents"] and running_scores(tab) == "8 2 1"
  wait(1s)
  tab.click("Remove passage 1")
  expect listed(tab) == [] and not tab.is_visible("Ignore passages")
}

test "the list outlasts Remove all and a reset, and applies to what's added or edited later" {
  tab = open_tab("/?show=documents")
  ignore(tab, "Sent from my phone")
  tab.click("Scramble again")
  tab.click("Reset the settings")
  tab.click("Remove all")
  add_documents(tab, ["One two three four. Sent from my phone.", "Mine"])
  expect listed(tab) == ["Sent from my phone", "In 1 document"]

  edit_text(tab, "2. Mine", "Sent from my phone. Sent from my phone.")
  expect listed(tab) == ["Sent from my phone", "In 2 documents"]
  expect tab.texts(css(".cards small")) == ["2 phrases", "Too short to compare"]

  tab.click("Ignore passages")
  tab.click("Scramble again")
  tab.click("Reset the settings")
  expect not tab.is_checked("Ignore passages")
  expect tab.texts(css(".cards small")) == ["6 phrases", "4 phrases"]
}

test "a passage that's refused stays in the box, with the reason, and the list is as it was" {
  set_time_limit(120s)
  (count, passage, reason) = each(
    (1, "SENT FROM MY PHONE!", "A passage with that wording is already listed."),
    (1, "Thank you", "That passage is too short. It takes at least 3 words."),
    (
      1,
      "a b {"c".repeat(39_997)}",
      "That passage is too long. Cut it to 40 KB, or about 6,000 words.",
    ),
    (20, "One too many", "The list holds up to 20 passages. Remove one to make room."),
  )

  tab = open_pile(["Mine"])
  ignore(tab, "Sent from my phone")
  for n in 1..count { ignore(tab, "Passage number {n}") }
  before = listed(tab)
  ignore(tab, passage)
  expect tab.texts(css(".ignore-list .alert")) == [reason]
  expect before.size == 2 * count and listed(tab) == before
  expect tab.value("Paste a passage") == passage
}

test "thirty different emails with one disclaimer are all kept once it's ignored" {
  set_time_limit(120s)
  footer = List.filled_by(112, n => "legal{n}").join(" ")
  tab = open_pile(List.filled_by(30, n => "Item{n} went{n} out{n} today{n}.\n\n{footer}"))
  ignore(tab, footer)
  tab.click("Results")
  expect tab.is_visible("Thinning would set aside 0 of 30 documents")
  tab.click("Ignore passages")
  expect tab.is_visible("Thinning would set aside 29 of 30 documents")
}

test "the list is saved for this tab alone, and removing a passage erases it" {
  tab = open_tab("/?show=documents")
  ignore(tab, "Deepwater told us")
  wait(5s)
  expect tab.stored(:session, "boilerplate")?.contains("Deepwater") == true
  expect tab.stored_keys(:local) == []
  tab.click("Remove passage 1")
  wait(5s)
  for area in TabStorageArea.all {
    expect tab.stored_keys(area).all(key => tab.stored(area, key)?.contains("Deepwater") == false)
  }
}

test "a reload asks first, on any screen, if a passage is half typed or couldn't be saved" {
  (is_added, has_room) = each((false, true), (true, false), (true, true))
  tab = open_tab("/?show=documents")
  tab.set_storage_full(not has_room)
  tab.paste("Paste a passage", disclaimer)
  if is_added { tab.click("Ignore this passage") }
  tab.click("Follow a pair")
  expect running_scores(tab) == if is_added { "8 2 0" } else { "8 2 1" }
  tab.reload()
  expect tab.browser_messages() == if is_added and has_room { [] } else { ["Leave site?"] }
}

test "the memos suggest their disclaimer, and ignoring it clears the false lead" {
  set_time_limit(120s)
  heading = "To: Office of the Mayor From: Department of Public Works"
  tab = open_tab("/")
  tab.click("See 2 suggested passages to ignore")
  first = suggested(tab)[0]
  expect first.starts_with(disclaimer) and wording(first).size == 51
  expect suggested(tab)[1..] == ["In 3 documents", heading, "In 3 documents"]
  expect listed(tab) == [] and running_scores(tab) == "8 2 1"

  tab.click("Ignore suggestion 1")
  expect listed(tab) == [first, "In 3 documents"] and suggested(tab) == [heading, "In 3 documents"]
  tab.click("Results")
  expect tab.texts(css(".ignored")) == ["153 words are ignored in 3 documents. See the list"]
  expect tab.is_visible("See 1 suggested passage to ignore") and running_scores(tab) == "8 2 0"

  tab.visit("/?show=pair&a=11&b=12&stage=exact")
  expect tab.texts(css(".verdict, .tally b, .nothing-ignored b"))
    == ["Rightly passed over", "0 of 49 phrases shared (0%).", "49 of 102 phrases (48%)"]
  tab.click("Ignore passages")
  expect tab.texts(css(".verdict, .tally b, .nothing-ignored b, s"))
    == ["False lead", "49 of 102 phrases shared (48%)."]

  tab.click("Documents")
  tab.reload()
  expect listed(tab) == [first, "In 3 documents"] and not tab.is_checked("Ignore passages")
  tab.click("Ignore suggestion 1")
  expect tab.is_checked("Ignore passages") and not tab.is_visible("Suggestions")
  tab.click("Results")
  expect tab.count(css(".suggesting")) == 0 and tab.count(css(".ignored")) == 1
}

test "a suggestion counts whole paragraphs, but once it's listed it counts wherever it is" {
  finding = "We found lead above the state limit in the water."
  tab = open_pile(List.filled(3, Text(finding)) + List.filled(2, "Note this. {finding}"))
  expect suggested(tab) == [finding, "In 3 documents"]
  tab.click("Ignore suggestion 1")
  expect listed(tab) == [finding, "In 5 documents"]
  tab.click("Results")
  expect tab.count(css(".too-short li")) == 5
  expect tab.texts(css(".ignored")) == ["50 words are ignored in 5 documents. See the list"]
}

test "a full list refuses a suggestion too, and what she typed stays in the box" {
  set_time_limit(120s)
  tab = open_tab("/?show=documents")
  for n in 0..20 { ignore(tab, "Passage number {n}") }
  before = (listed(tab), suggested(tab))
  tab.paste("Paste a passage", "Half a thought")
  tab.click("Ignore suggestion 1")
  expect tab.is_visible("The list holds up to 20 passages. Remove one to make room.")
  expect before.0.size == 40 and (listed(tab), suggested(tab)) == before
  expect tab.value("Paste a passage") == "Half a thought"
}

const three_passages: List<Text> = [
  "Sent from my phone",
  "Not for public release",
  "City of Port Alder",
]

fn passages_left(tab: BrowserTab) -> List<Text> { tab.texts(css(".listed p")) }

// This clicks wherever the pointer is, whatever has come to be there.
fn click_in_place(tab: BrowserTab) {
  tab.pointer_down()
  tab.pointer_up()
}

test "a double click removes just one passage, and a later click removes the next" {
  set_time_limit(120s)
  tab = open_pile(["Mine"])
  for passage in three_passages { ignore(tab, passage) }
  tab.hover("Remove passage 1")
  click_in_place(tab)
  wait(each(30ms, 200ms, 450ms))
  click_in_place(tab)
  expect passages_left(tab) == three_passages[1..]

  wait(1s)
  click_in_place(tab)
  expect passages_left(tab) == ["City of Port Alder"]
}

test "a quick click on another row's button, or a key, removes that passage too" {
  set_time_limit(120s)
  tab = open_pile(["Mine"])
  for passage in three_passages { ignore(tab, passage) }
  tab.click("Remove passage 3")
  tab.click("Remove passage 1")
  expect passages_left(tab) == ["Not for public release"]

  ignore(tab, "Sent from my phone")
  for left in [1, 0] {
    tab.press_in("Remove passage 1", "enter")
    expect passages_left(tab).size == left
  }
}

// What the tab has saved once it has the memos and three passages, and she has pressed the button.
fn saved_after(address: Str, button: Str, is_double: Bool) -> List<Text?> {
  tab = open_tab("/?show=documents")
  for passage in three_passages { ignore(tab, passage) }
  tab.visit(address)
  if is_double { tab.double_click(button) } else { tab.click(button) }
  wait(5s)
  ["pile", "boilerplate"].map(key => tab.stored(:session, key))
}

test "in any list whose rows move up, a double click does what one click does" {
  set_time_limit(120s)
  (address, button) = each(
    ("/?show=documents", "Remove passage 1"),
    ("/?show=documents", "Remove passage 2"),
    ("/?show=documents", "Remove passage 3"),
    ("/?show=documents", "Ignore suggestion 1"),
    ("/?show=documents", "Ignore suggestion 2"),
    ("/?show=documents", css(".cards li:first-child button:last-child")),
    ("/", css(".losses li:first-child button")),
  )

  expect saved_after(address, button, true) == saved_after(address, button, false)
}
