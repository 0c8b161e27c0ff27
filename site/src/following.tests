import test_tabs { BrowserTab, css, open_tab }
import ./helpers { edit_text }

with test_tabs

fn finding(tab: BrowserTab) -> Text { tab.texts(css(".finding")).join("|") }

test "following starts with a missed pair, and stays with it when the settings change" {
  tab = open_tab("/")
  tab.click("Follow a pair")
  expect (tab.value("Document A"), tab.value("Document B")) == ("1", "3")
  expect finding(tab)
    == "Missed pair They share 64% of their phrases, which meets your 50%, but they never met in a bucket."

  tab.type("Threshold", "65")
  tab.click("Documents")
  tab.click("Follow a pair")
  expect finding(tab)
    == "Rightly passed over They never met in a bucket, and share 64% of their phrases, which is under your 65%."
}

test "any two documents can be chosen, in either order, and a reload keeps them" {
  tab = open_tab("/?show=pair&a=1&b=3")
  tab.type("Document A", "12. Email about parking")
  tab.type("Document B", "11. Email about shredding")
  tab.reload()
  expect finding(tab)
    == "False lead They met in 1 bucket, but share only 48% of their phrases, which is under your 50%."
  tab.type("Threshold", "48")
  expect finding(tab)
    == "Near duplicate They met in 1 bucket, and share 48% of their phrases, which meets your 48%."
}

test "a pair that can't be followed says why" {
  (query, message) = each(
    ("a=3&b=3", "Choose two different documents to follow."),
    ("a=3&b=99", "Choose two different documents to follow."),
    ("a=3&b=23", "“Sticky note” is too short to compare, since a phrase takes 3 words."),
  )

  tab = open_tab("/?show=pair&{query}")
  expect tab.is_visible(message) and finding(tab) == ""
}

test "two documents that are too short each get a warning" {
  tab = open_tab("/?show=pair&a=23&b=24")
  expect tab.texts(css(".following .alert")) == [
    "“Sticky note” is too short to compare, since a phrase takes 3 words.",
    "“Margin note” is too short to compare, since a phrase takes 3 words.",
  ]
}

test "an empty pile has no pair to follow" {
  tab = open_tab("/?show=documents&a=1&b=2")
  tab.click("Remove all")
  tab.click("Follow a pair")
  expect tab.texts(css(".empty")) == ["It takes two documents to make a pair. Add documents"]
}

test "a pair can be walked forward through the stages, and back" {
  tab = open_tab("/?show=pair&a=2&b=3")
  expect tab.texts(css("[role=tab] small"))
    == ["75 in A, 84 in B", "20 of 24 agree", "4 of 8 shared", "89% shared"]

  var visited = List<Text>()
  for step in [
    "Next: Signatures", "Next: Buckets", "Next: Exact check", "Back: Buckets", "Back: Signatures",
    "Back: Phrases",
  ] {
    tab.click(step)
    visited.append(tab.texts(css("[aria-selected=true] b")))
  }

  expect visited.join(", ")
    == "2. Signatures, 3. Buckets, 4. Exact check, 3. Buckets, 2. Signatures, 1. Phrases"
}

test "a document can be edited in the middle of following it, and the pile's scores keep up" {
  tab = open_tab("/?show=pair&a=4&b=5&stage=signatures")
  expect tab.texts(css(".running li")) == ["Near duplicates 8", "Missed pairs 2", "False leads 1"]
  tab.click("Edit A")
  original = tab.value("Text")
  tab.click("Cancel")
  edit_text(tab, "B", original)
  expect tab.texts(css(".estimate b")) == ["The signatures agree in 24 of 24 places (100%)."]
  expect tab.texts(css(".running b")) == ["9", "1", "1"]
}
