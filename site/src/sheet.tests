import test_tabs { BrowserTab, css }
import ./helpers { edit_text, open_pile }

with test_tabs

// A short line is at the side of its sheet where it starts.
fn directions(tab: BrowserTab) -> List<Text> {
  ["a", "b"].map(side => {
    paper = tab.bounding_box(css(".sheet[data-side={side}] p"))
    word = tab.bounding_boxes(css(".sheet[data-side={side}] :is(.word, mark)"))[0]
    if word.x < paper.x + paper.width / 2.0 { "left to right" } else { "right to left" }
  })
}

test "a sheet runs the way of its text's first letter, and keeps up with an edit" {
  set_time_limit(120s)
  tab = open_pile(["1 2 3 4", "2026: הגשר סגור היום"])
  tab.resize(1280, 720)
  tab.visit("/?show=pair&a=1&b=2&stage={each("phrases", "exact")}")
  expect directions(tab) == ["left to right", "right to left"]
  edit_text(tab, "A", "1 2 3 4 הגשר")
  expect directions(tab) == ["right to left", "right to left"]
  edit_text(tab, "B", "2026: no הגשר סגור")
  expect directions(tab) == ["right to left", "left to right"]
}

// A test's clock can't show the seconds that this costs, so it looks for the cause.
test "no piece of a text is drawn where the browser would search it for a direction" {
  tab = open_pile(["1 2 3 4", "1 2 3 5"])
  tab.visit("/?show=pair&a=1&b=2&stage={each("phrases", "exact")}")
  expect tab.count(css(".sheet :is(.word, mark)")) > 0
  expect tab.count(css("[dir=auto] :is(.word, mark)")) == 0
}
