import test_tabs { BrowserTab, css, open_tab, role, wait }

with test_tabs

fn column_of(tab: BrowserTab, number: Int) -> List<Text> {
  tab.texts(css(".pair-table tbody td:nth-child({number})"))
}

fn search(tab: BrowserTab, words: Str) {
  tab.type(css(".pair-table input[type=search]"), words)
  wait(1s)
}

test "the pairs that are most alike come first" {
  tab = open_tab("/")
  expect column_of(tab, 4).join(" ") == "100% 92% 90% 89% 73% 71% 64% 57% 57% 56%"
  expect tab.texts(css(".pair-table tbody tr:nth-child(7) td")) == [
    "1. Bridge inspection, draft",
    "3. Bridge inspection, forwarded",
    "63 of 97",
    "64%",
    "0",
    "Missed pair",
  ]
}

test "a row leads to its pair, and the search is still there afterward" {
  tab = open_tab("/")
  search(tab, "shredding parking")
  expect column_of(tab, 6) == ["False lead"]
  tab.click(role(:link, "11. Email about shredding"))
  expect (tab.value("Document A"), tab.value("Document B")) == ("11", "12")
  tab.back()
  expect column_of(tab, 6) == ["False lead"]
}

test "the download has the pairs from every page" {
  tab = open_tab("/")
  tab.click("Download as CSV")
  rows = csv.rows(tab.downloads()[0].body.utf8_lossy(), ',')
  expect rows.size == 1 + 231
  expect rows[2] == [
    "16. Council minutes",
    "17. Council minutes, reordered",
    "48",
    "52",
    "92",
    "6",
    "Near duplicate",
  ]
}

test "the download has only the pairs that match the search" {
  tab = open_tab("/")
  search(tab, "shredding parking")
  tab.click("Download as CSV")
  rows = csv.rows(tab.downloads()[0].body.utf8_lossy(), ',')
  expect rows.map(row => copy row[6]) == ["Outcome", "False lead"]
}
