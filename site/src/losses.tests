import test_tabs { css, open_tab }

with test_tabs

test "thinning lists what would go, and keeps the documents whose pair was missed" {
  tab = open_tab("/")
  expect tab.is_visible("Thinning would set aside 6 of 24 documents")
  expect tab.texts(css(".losses li")) == [
    "2. Bridge inspection, as released keeping 1. Bridge inspection, draft What's different",
    "7. Paving contract, amended keeping 6. Paving contract What's different",
    "9. Mayor's statement, wire copy keeping 8. Mayor's statement What's different",
    "14. Marina letter from T. Lindqvist keeping 13. Marina letter from R. Okafor What's different",
    "15. Marina letter from M. Abara keeping 13. Marina letter from R. Okafor What's different",
    "17. Council minutes, reordered keeping 16. Council minutes What's different",
  ]
}

test "a document that would go leads to the change that would be lost" {
  tab = open_tab("/")
  tab.click("What's different in 7. Paving contract, amended")
  expect tab.texts(css("mark")) == ["480,000", "840,000"]
}

test "a changed symbol isn't passed off as an exact copy" {
  tab = open_tab("/?show=documents")
  tab.paste(
    "Paste documents, with a line of --- between them",
    "Profit was $500\n---\nProfit was $500\n---\nProfit was >$500",
  )
  tab.click("Add 3 documents")
  tab.click("Results")
  expect tab.texts(css(".losses li > :last-child")) == ["Exact copy", "What's different"]
  tab.click("What's different in 3. Profit was >$500")
  tab.click("Compare every character")
  expect tab.texts(css("ins")) == [">"]
}
