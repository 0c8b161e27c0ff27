import test_tabs { css, open_tab }

with test_tabs

test "the exact count is set against the threshold" {
  tab = open_tab("/?show=pair&a=1&b=3&stage=exact")
  expect tab.texts(css(".tally li")) == ["63 in both", "13 only in A", "21 only in B"]
  expect tab.texts(css(".tally figcaption"))
    == ["63 of 97 phrases shared (64%). Your threshold of 50% takes 49, so the pair meets it."]

  tab.type("Threshold", "70")
  expect tab.texts(css(".tally figcaption"))
    == ["63 of 97 phrases shared (64%). Your threshold of 70% takes 68, so the pair is 5 short."]
  for (side, count) in [("both", 63), ("a", 13), ("b", 21)] {
    expect tab.attribute(css(".bar [data-side={side}]"), "style") == "flex-grow: {count};"
  }

  expect tab.attribute(css(".bar i"), "style") == "left: 70%;"
}

test "the differing passages are highlighted in the document that has them" {
  tab = open_tab("/?show=pair&a=1&b=2&stage=exact")
  expect tab.texts(css("[data-side=a] mark")) == ["deep cracks", "heavy", "not", "closed"]
  expect tab.texts(css("[data-side=b] mark")) == ["ordinary wear", "some", "watched"]
}

test "identical wording has no highlights, until every character is compared" {
  tab = open_tab("/?show=pair&a=8&b=9&stage=exact")
  expect tab.is_visible("Only capitals, spacing, punctuation or symbols differ")
    and tab.count(css("mark, ins")) == 0
  tab.click("Compare every character")
  expect tab.texts(css("ins")).join(" ").contains("SAFETY")
}
