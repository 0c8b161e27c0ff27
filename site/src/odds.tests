import test_tabs { BrowserTab, css, open_tab }

with test_tabs

fn points(tab: BrowserTab, shape: Str) -> List<Text> {
  (tab.attribute(css(".odds {shape}"), "points") else "").words().list().map(point => Text(point))
}

test "the curve and the odds follow the bands" {
  tab = open_tab("/")

  // At 50%, each of 8 bands agrees one time in 8, and 1 - (7/8)^8 is 0.656.
  expect tab.texts(css(".odds b")) == ["66%"]
  expect [0, 50, 100].map(at => copy points(tab, "polyline")[at])
    == ["0,200.0", "200,68.7", "400,0.0"]

  tab.type("Bands", "1")
  expect points(tab, "polyline")[50] == "200,175.0"
}

test "the risks are shaded on either side of the threshold" {
  tab = open_tab("/")
  tab.type("Threshold", "25")
  expect tab.attribute(css(".odds .threshold"), "x1") == "100"
  expect points(tab, "polygon[data-outcome=false_lead]")[25..] == ["100,176.3", "100,200"]
  expect points(tab, "polygon[data-outcome=missed]")[75..] == ["400,0.0", "100,0"]
}

test "a dot is placed by its pair's share, and by whether the two met" {
  tab = open_tab("/")
  expect tab.count(css("circle[data-outcome=false_lead][cx='192'][cy='0']")) == 1
  expect tab.count(css("circle[data-outcome=missed][cx='256'][cy='200']")) == 1
  expect tab.count(css("circle[data-outcome=found][cy='0']")) == 8
}
