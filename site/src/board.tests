// The figures for the made-up memos were worked out by a separate program, written in Python.
import test_tabs { css, open_tab }

with test_tabs

test "each linked pair has a thread, with its outcome and its share" {
  tab = open_tab("/")
  expect tab.texts(css("a[data-outcome=found] text")).join(" ")
    == "71% 89% 90% 100% 73% 56% 57% 92%"
  expect tab.texts(css("a[data-outcome=missed] text")) == ["64%", "57%"]
  expect tab.texts(css(".cluster:has([data-outcome=false_lead]) li"))
    == ["11. Email about shredding", "12. Email about parking"]
  expect tab.is_visible("6 documents were paired with nothing.")
}

test "a thread runs between its own two documents, and leads to their pair" {
  tab = open_tab("/")

  // The first and third rows have their middles at 25 and 125.
  expect tab.attribute(css(".cluster:first-child [data-outcome=missed] path"), "d")
    == "M0 25a70 50 0 0 0 0 100"
  tab.click(css("text", text: "64%"))
  expect (tab.value("Document A"), tab.value("Document B")) == ("1", "3")
  tab.back()
  expect tab.is_visible("What was paired with what")
}

test "a large cluster has every thread, but no labels" {
  tab = open_tab("/?show=documents")
  tab.paste("Paste documents, with a line of --- between them", "the same words\n---\n".repeat(6))
  tab.click("Add 6 documents")
  tab.click("Results")
  expect (tab.count(css(".cluster path")), tab.count(css(".cluster text"))) == (15, 0)
}
