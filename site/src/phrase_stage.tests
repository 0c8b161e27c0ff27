import test_tabs { BrowserTab, css, open_tab }
import ./helpers { ignore, open_pile }

with test_tabs

fn current(tab: BrowserTab, part: Str) -> Text {
  tab.texts(css(".staircase [aria-current=true] {part}")).join("|")
}

fn framed(tab: BrowserTab, side: Str) -> Text {
  tab.texts(css("[data-side={side}] .framed")).join(" ")
}

test "the stage opens on the first phrase that differs" {
  tab = open_tab("/?show=pair&a=1&b=2")
  expect tab.texts(css(".staircase .phrase")) == [
    "six piers they", "piers they found", "they found deep", "found deep cracks", "deep cracks in",
  ]
  expect tab.texts(css(".staircase .holders"))
    == ["in both", "in both", "only in A", "only in A", "only in A"]
  expect current(tab, ".number") == "862,534,035"
  expect (framed(tab, "a"), framed(tab, "b")) == ("They found deep", "")
}

test "a shared phrase is framed in both documents, wherever it is in each" {
  tab = open_tab("/?show=pair&a=1&b=3")
  tab.type("Word that the phrase starts at", "2")
  expect (framed(tab, "a"), framed(tab, "b")) == ("Office of the", "Office of the")
  tab.click("Slide along B")
  expect (framed(tab, "a"), framed(tab, "b")) == ("", "this is the")
  expect current(tab, ".holders") == "only in B"
}

test "the last word picks the last phrase, even after the phrases get longer" {
  tab = open_tab("/?show=pair&a=1&b=2")
  tab.click(css("[data-side=b] .word", text: "engineer"))
  expect current(tab, ".phrase") == "the city engineer"
  tab.type("Words in a phrase", "5")
  expect current(tab, ".phrase") == "sent to the city engineer"
}

test "a long document scrolls to the phrase" {
  lines = List.filled_by(200, n => "line{n}").join("\n")
  tab = open_pile([lines, lines])
  tab.click("Follow a pair")
  tab.type("Word that the phrase starts at", "150")
  word = tab.bounding_box(css("[data-side=b] .framed", text: "line149"))
  paper = tab.bounding_box(css(".sheet[data-side=b] p"))
  expect paper.y < word.y < paper.y + paper.height
}

test "a word is as yellow as the share of its phrases that the other document lacks" {
  tab = open_tab("/?show=pair&a=6&b=7")
  for (word, heat) in [
    ("committee", 0), ("total", 0), ("$", 66), ("firms", 33), ("480,000", 100), ("Three", 66),
  ] {
    expect tab.attribute(css("[data-side=a] .word", text: word), "style") == "--heat: {heat}%;"
  }
}

test "a phrase is framed across an ignored footer, and a word after it picks its own phrase" {
  tab = open_pile([
    "Page 1 of 2. One two, page 1 of 2, three four five.",
    "One two three four five",
  ])
  ignore(tab, "page 1 of 2")
  tab.click("Follow a pair")
  expect tab.texts(css(".sheet s")) == ["Page 1 of 2", "page 1 of 2"]
  expect (framed(tab, "a"), framed(tab, "b")) == ("One two three", "One two three")
  tab.click(css("[data-side=a] .word", text: "three"))
  expect current(tab, ".phrase") == "three four five"
}
