// The figures for the made-up memos were worked out by a separate program, written in Python.
import test_tabs { BrowserTab, css, open_tab }

with test_tabs

fn scores(tab: BrowserTab) -> List<Text> { tab.texts(css(".score h3")) }

test "the first screen scores the buckets on the made-up memos" {
  tab = open_tab("/")
  expect tab.is_visible("The buckets picked 9 of 231 pairs for a closer look")
  expect scores(tab) == ["8 Near duplicates", "2 Missed pairs", "1 False lead"]
}

test "each setting changes the scores" {
  (dial, setting, expected) = each(
    ("Threshold", "72", "5 0 4"),
    ("Words in a phrase", "5", "7 0 2"),
    ("Bands", "2", "5 5 0"),
    ("Numbers in a band", "1", "10 0 4"),
  )

  tab = open_tab("/")
  tab.type(dial, setting)
  expect tab.texts(css(".score b")).join(" ") == expected
}

test "another draw changes the luck, and the settings outlast a reload until they're reset" {
  tab = open_tab("/")
  expect tab.is_disabled("Reset the settings")
  tab.click("Scramble again")
  tab.reload()
  expect scores(tab) == ["8 Near duplicates", "2 Missed pairs", "3 False leads"]
  tab.click("Reset the settings")
  expect scores(tab) == ["8 Near duplicates", "2 Missed pairs", "1 False lead"]
}

test "the documents that are too short are listed, and depend on the phrase length" {
  tab = open_tab("/")
  expect tab.texts(css(".too-short b")) == ["23. Sticky note", "24. Margin note"]
  tab.type("Words in a phrase", "2")
  expect tab.texts(css(".too-short b")) == ["24. Margin note"]
  tab.type("Words in a phrase", "1")
  expect not tab.is_visible(css(".too-short"))
}

test "with too few documents to compare, the results ask for more" {
  tab = open_tab("/?show=documents")
  tab.type("Paste documents, with a line of --- between them", "One is not enough\n---\nNo")
  tab.click("Add 2 documents")
  tab.click("Results")
  expect scores(tab) == [] and tab.texts(css(".too-short b")) == ["2. No"]
  tab.click("Add documents")
  expect tab.is_visible("2 documents in the pile")
}
