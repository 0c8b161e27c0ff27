import test_tabs { css, open_blank_tab, open_tab }
import ./helpers { score_headings }

with test_tabs

test "each setting changes the scores" {
  set_time_limit(120s)
  (dial, setting, expected) = each(
    ("Threshold", "72", "5 0 4"),
    ("Words in a phrase", "5", "7 0 2"),
    ("Bands", "2", "5 5 0"),
    ("Numbers in a band", "1", "10 0 4"),
  )

  tab = open_tab("/")
  tab.type(dial, setting)
  expect tab.texts(css(".score b")).join(" ") == expected
}

test "another draw changes the luck, and the settings outlast a reload until they're reset" {
  tab = open_tab("/")
  expect tab.is_disabled("Reset the settings")
  tab.click("Scramble again")
  tab.reload()
  expect score_headings(tab) == ["8 Near duplicates", "2 Missed pairs", "3 False leads"]
  tab.click("Reset the settings")
  expect score_headings(tab) == ["8 Near duplicates", "2 Missed pairs", "1 False lead"]
}

test "settings that a tab has saved still open, and the last draw is followed by the first" {
  tab = open_blank_tab()
  saved = `{"phrase_length":3,"banding":{"bands":8,"size":3},"threshold":50,"draw":9999}`
  tab.store(:session, "settings", saved)
  tab.visit("/")
  expect tab.has_text(css(".dials"), "This is draw 9,999.")
  expect score_headings(tab) == ["9 Near duplicates", "1 Missed pair", "2 False leads"]
  tab.click("Scramble again")
  expect tab.has_text(css(".dials"), "This is draw 1.")
  expect score_headings(tab) == ["8 Near duplicates", "2 Missed pairs", "1 False lead"]
}
