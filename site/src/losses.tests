import test_tabs { BrowserTab, css, open_tab }
import ./helpers { add_documents, edit_text, ignore, open_pile, score_headings, titles }

with test_tabs

test "thinning lists what would go, and keeps the documents whose pair was missed" {
  tab = open_tab("/")
  expect tab.is_visible("Thinning would set aside 6 of 24 documents")
  expect tab.texts(css(".losses li"))
    == [
      "2. Bridge inspection, as released keeping 1. Bridge inspection, draft What's different",
      "7. Paving contract, amended keeping 6. Paving contract What's different",
      "9. Mayor's statement, wire copy keeping 8. Mayor's statement What's different",
      "14. Marina letter from T. Lindqvist keeping 13. Marina letter from R. Okafor What's different",
      "15. Marina letter from M. Abara keeping 13. Marina letter from R. Okafor What's different",
      "17. Council minutes, reordered keeping 16. Council minutes What's different",
    ].map(row => "{row} Keep this one instead")
}

test "a document that would go leads to the change that would be lost" {
  tab = open_tab("/")
  tab.click("What's different in 7. Paving contract, amended")
  expect tab.texts(css("mark")) == ["480,000", "840,000"]
}

test "a changed symbol isn't passed off as an exact copy" {
  tab = open_pile(["Profit was $500", "Profit was $500", "Profit was >$500"])
  tab.click("Results")
  expect tab.texts(css(".losses li > :is(a, span)")) == ["Exact copy", "What's different"]
  tab.click("What's different in 3. Profit was >$500")
  tab.click("Compare every character")
  expect tab.texts(css("ins")) == [">"]
}

fn keep(tab: BrowserTab, id: Int) {
  tab.click(css(".losses button[aria-label^='Keep this one instead: {id}. ']"))
}

// The rows in short. "6 for 7*" sets 6 aside and keeps 7, which it says is her choice.
fn rows(tab: BrowserTab) -> Text {
  (going, staying) = (tab.texts(css(".losses li b")), tab.texts(css(".losses li small")))
  List
    .filled_by(going.size, at => {
      mark = if staying[at].ends_with(" (your choice)") { "*" } else { "" }
      "{going[at].cut('.').0} for {staying[at].cut('.').0.replace("keeping ", "")}{mark}"
    })
    .join(", ")
}

fn shared_phrases(tab: BrowserTab) -> Text {
  tab.texts(css(".pair-table tbody tr:first-child td"))[2]
}

test "she keeps the amended contract instead, and only thinning changes" {
  set_time_limit(120s)
  tab = open_tab("/")
  tab.press_in("Download as CSV", "enter")
  keep(tab, 7)
  expect tab.is_visible("Thinning would set aside 6 of 24 documents")
  expect rows(tab) == "2 for 1, 6 for 7*, 9 for 8, 14 for 13, 15 for 13, 17 for 16"
  expect tab.is_visible("keeping 7. Paving contract, amended (your choice)")
  expect score_headings(tab) == ["8 Near duplicates", "2 Missed pairs", "1 False lead"]
  tab.press_in("Download as CSV", "enter")
  expect tab.downloads()[1].text() == tab.downloads()[0].text()

  tab.click("What's different in 6. Paving contract")
  expect (tab.value("Document A"), tab.value("Document B")) == ("7", "6")
  expect tab.texts(css(".sheet[data-side=a] mark")) == ["840,000"]
  expect tab.texts(css(".sheet[data-side=b] mark")) == ["480,000"]
}

test "where two choices are near duplicates, the newer one stays" {
  tab = open_tab("/")
  keep(tab, 15)
  expect rows(tab) == "2 for 1, 7 for 6, 9 for 8, 13 for 15*, 14 for 15*, 17 for 16"
  expect tab.is_visible("Thinning would set aside 6 of 24 documents")
  keep(tab, 14)
  expect rows(tab) == "2 for 1, 7 for 6, 9 for 8, 13 for 14*, 15 for 14*, 17 for 16"
  expect tab.is_visible("Thinning would set aside 6 of 24 documents")
}

test "a choice sets aside all its near duplicates, until she forgets her choices" {
  tab = open_tab("/")
  expect not tab.is_visible("Forget my choices")
  keep(tab, 2)
  expect rows(tab) == "1 for 2*, 3 for 2*, 7 for 6, 9 for 8, 14 for 13, 15 for 13, 17 for 16"
  expect tab.is_visible("Thinning would set aside 7 of 24 documents")
  tab.click("Forget my choices")
  expect rows(tab) == "2 for 1, 7 for 6, 9 for 8, 14 for 13, 15 for 13, 17 for 16"
  expect tab.is_visible("Thinning would set aside 6 of 24 documents")
  expect not tab.is_visible("Forget my choices")
}

test "choices outlast a reload, a change to the settings and their reset" {
  set_time_limit(120s)
  tab = open_tab("/")
  keep(tab, 7)
  keep(tab, 17)
  tab.reload()
  tab.type("Threshold", "60")
  expect rows(tab) == "2 for 1, 6 for 7*, 9 for 8, 14 for 13, 16 for 17*"
  expect tab.is_visible("Thinning would set aside 5 of 24 documents")
  tab.click("Reset the settings")
  expect rows(tab) == "2 for 1, 6 for 7*, 9 for 8, 14 for 13, 15 for 13, 16 for 17*"
}

test "a choice outlasts an edit, but not a removal that's undone" {
  redacted = "The purchasing committee recommends that the harbor road paving contract go to "
    + "REDACTED before the first of June."
  whole = redacted.replace("REDACTED", "Corvane Brothers")
  tab = open_pile([redacted, whole])
  tab.click("Results")
  expect (shared_phrases(tab), rows(tab)) == ("13 of 20", "2 for 1")
  keep(tab, 2)
  expect rows(tab) == "1 for 2*"

  tab.click("Documents")
  edit_text(tab, titles(tab)[1], whole.replace("June", "July"))
  tab.click("Results")
  expect (shared_phrases(tab), rows(tab)) == ("12 of 21", "1 for 2*")

  tab.click("Documents")
  tab.click(css("button[aria-label^='Remove 2. ']"))
  tab.click("Undo")
  tab.click("Results")
  expect rows(tab) == "2 for 1" and not tab.is_visible("Forget my choices")
}

test "a copy that's added later goes for her choice, and one that takes its number isn't chosen" {
  copies: List<Text> = List.filled(3, "The bridge is not safe for school buses.")
  tab = open_pile(copies)
  tab.click("Results")
  keep(tab, 3)
  expect rows(tab) == "1 for 3*, 2 for 3*"
  expect tab.texts(css(".losses li > span")) == ["Exact copy", "Exact copy"]

  tab.click("Documents")
  add_documents(tab, copies[..1])
  tab.click("Results")
  expect rows(tab) == "1 for 3*, 2 for 3*, 4 for 3*"

  tab.click("Documents")
  tab.click("Remove all")
  add_documents(tab, copies)
  tab.click("Results")
  expect rows(tab) == "2 for 1, 3 for 1"
}

test "a choice outlasts a new passage, and its switch" {
  tab = open_pile([
    "The harbor road paving contract goes to Corvane Brothers for $480,000. Sent from my phone.",
    "The harbor road paving contract goes to Corvane Brothers for $840,000.",
  ])
  tab.click("Results")
  expect shared_phrases(tab) == "9 of 15"
  keep(tab, 2)

  tab.click("Documents")
  ignore(tab, "Sent from my phone")
  tab.click("Results")
  expect (shared_phrases(tab), rows(tab)) == ("9 of 11", "1 for 2*")
  tab.press_in("Ignore passages", "space")
  expect (shared_phrases(tab), rows(tab)) == ("9 of 15", "1 for 2*")
}

test "a choice doesn't take over a copy that wasn't found to be its own near duplicate" {
  tab = open_tab("/")
  keep(tab, 2)

  // 1 and 3 are a missed pair.
  keep(tab, 1)
  expect rows(tab) == "2 for 1*, 7 for 6, 9 for 8, 14 for 13, 15 for 13, 17 for 16"
}

test "an overruled choice counts again once the newer one's document is removed" {
  tab = open_tab("/")
  keep(tab, 15)
  keep(tab, 14)
  tab.click("Documents")
  tab.click("Remove 14. Marina letter from T. Lindqvist")
  tab.click("Results")
  expect rows(tab) == "2 for 1, 7 for 6, 9 for 8, 13 for 15*, 17 for 16"
}

test "a choice waits while its document is too short, and the button to forget it stays" {
  tab = open_pile(["a b c", "a b c", "d e f g", "h i j k"])
  tab.click("Results")
  keep(tab, 2)
  tab.type("Words in a phrase", "4")
  expect rows(tab) == "" and tab.is_visible("Forget my choices")
  tab.type("Words in a phrase", "3")
  expect rows(tab) == "1 for 2*"
}

test "a choice that the browser has no room for still counts, and a reload asks first" {
  tab = open_tab("/")
  tab.set_storage_full(true)
  keep(tab, 7)
  expect rows(tab).contains("6 for 7*")
  tab.reload()
  expect tab.browser_messages() == ["Leave site?"]
}

test "the focus stays in the thinning section when the button that had it goes" {
  tab = open_tab("/")
  tab.press_in("Keep this one instead: 7. Paving contract, amended", "enter")
  expect tab.is_focused(css(".losses ul"))
  tab.press_in("Forget my choices", "enter")
  expect tab.is_focused(css(".losses"))
}
