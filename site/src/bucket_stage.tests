import test_tabs { BrowserTab, css, open_tab }
import ./helpers { open_pile }

with test_tabs

fn contents(tab: BrowserTab, band: Int) -> List<Text> {
  tab.texts(css(".band:nth-child({band}) .bucket"))
}

test "a missed pair is in different buckets in every band" {
  tab = open_tab("/?show=pair&a=1&b=3&stage=buckets")
  expect tab.texts(css(".band h3 small")) == List.filled(8, "Different buckets")
  expect tab.texts(css(".band:first-child .numbers"))
    == ["29,504,157 ≠ 34,892,406", "50,637,232 = 50,637,232", "139,933,623 ≠ 120,500,337"]
  expect [1, 2, 6].map(band => contents(tab, band)) == [["A", "B 2"], ["A", "B"], ["A 2", "B"]]
  expect tab.texts(css(".luck b")) == ["92%"]
}

test "a pair that's found shares a bucket in just the bands that agree" {
  tab = open_tab("/?show=pair&a=2&b=3&stage=buckets")
  expect tab.texts(css(".shared h3")) == [1, 3, 4, 8].map(band => "Band {band} Same bucket")
  expect contents(tab, 1) == ["A B"]
  expect tab.texts(css(".luck b")) == ["over 99%"] and not tab.is_visible("Try that")
}

test "identical wording shares every bucket, for certain" {
  tab = open_tab("/?show=pair&a=8&b=9&stage=buckets")
  expect tab.texts(css(".bucket")) == List.filled(8, "A B")
  expect tab.texts(css(".luck b")) == ["100%"]
}

test "the suggested bands do what they promise" {
  (query, promise, verdict) = each(
    ("a=1&b=3", "12 bands of 2 numbers, the same signatures would meet", "Near duplicate"),
    (
      "a=11&b=12",
      "6 bands of 4 numbers, the same signatures would stay apart",
      "Rightly passed over",
    ),
  )

  tab = open_tab("/?show=pair&stage=buckets&{query}")
  expect tab.texts(css(".remedy")) == ["Split into {promise}. Try that"]
  tab.click("Try that")
  expect tab.texts(css(".verdict")) == [verdict]
}

test "a band's numbers lead back to their scrambling" {
  tab = open_tab("/?show=pair&a=1&b=3&stage=buckets")
  tab.click("40,007,125 ≠ 121,949,633")
  expect tab.is_visible("Inside scrambling 5")
}

test "a slim chance is told apart from none at all" {
  (query, chance) = each(("a=1&b=16", "under 1%"), ("a=1&b=4", "0%"))
  tab = open_tab("/?show=pair&stage=buckets&{query}")
  expect tab.texts(css(".luck b")) == [chance]
}

test "a full bucket names its first few documents, and counts the rest" {
  tab = open_pile(List.filled(13, "the same words"))
  tab.visit("/?show=pair&a=2&b=5&stage=buckets")
  expect contents(tab, 1) == ["A B 1 3 4 6 7 8 9 10 +3"]
}
