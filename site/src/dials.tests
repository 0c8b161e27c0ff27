import test_tabs { css, open_tab }
import ./helpers { score_headings }

with test_tabs

test "each setting changes the scores" {
  set_time_limit(120s)
  (dial, setting, expected) = each(
    ("Threshold", "72", "5 0 4"),
    ("Words in a phrase", "5", "7 0 2"),
    ("Bands", "2", "5 5 0"),
    ("Numbers in a band", "1", "10 0 4"),
  )

  tab = open_tab("/")
  tab.type(dial, setting)
  expect tab.texts(css(".score b")).join(" ") == expected
}

test "another draw changes the luck, and the settings outlast a reload until they're reset" {
  tab = open_tab("/")
  expect tab.is_disabled("Reset the settings")
  tab.click("Scramble again")
  tab.reload()
  expect score_headings(tab) == ["8 Near duplicates", "2 Missed pairs", "3 False leads"]
  tab.click("Reset the settings")
  expect score_headings(tab) == ["8 Near duplicates", "2 Missed pairs", "1 False lead"]
}
