import test_tabs { css, open_tab }
import ./helpers { titles }

with test_tabs

test "an edit changes the results, and a canceled one is forgotten" {
  tab = open_tab("/?show=documents")
  tab.click("Edit 7. Paving contract, amended")
  tab.type("Text", "Withdrawn")
  tab.click("Cancel")
  tab.click("Edit 7. Paving contract, amended")
  expect tab.value("Text").contains("$840,000")

  tab.type("Title", "")
  tab.type("Text", "Withdrawn")
  tab.click("Save")
  tab.click("Results")
  expect tab.texts(css(".score b")) == ["7", "2", "1"]
  expect tab.texts(css(".too-short b")) == ["7. Withdrawn", "23. Sticky note", "24. Margin note"]
}

test "a title that looks blank is replaced by the first line" {
  tab = open_tab("/?show=documents")
  tab.click("Edit 24. Margin note")
  tab.type("Title", "\u{a0}\u{200b}")
  tab.click("Save")
  expect titles(tab).last() == "24. Approved."
}

test "an edit that's too long stays in its dialog" {
  tab = open_tab("/?show=documents")
  tab.click("Edit 24. Margin note")
  tab.paste("Text", "a".repeat(40_001))
  tab.click("Save")
  expect tab.texts(css("dialog .alert"))
    == ["“Margin note” is too long. Cut it to 40 KB, or about 6,000 words."]
}

test "Escape asks before it throws an edit away" {
  tab = open_tab("/?show=documents")
  tab.click("Edit 24. Margin note")
  tab.type("Text", "An hour of corrections")
  tab.press("escape")
  tab.click("Keep editing")
  expect tab.value("Text") == "An hour of corrections"

  tab.press("escape")
  tab.click("Discard")
  expect tab.count(css("dialog")) == 0 and tab.texts(css(".cards p")).last() == "Approved."
}

type Exit = escape | back | reload

test "every way out of the editor but its buttons asks first, just when something was changed" {
  set_time_limit(120s)
  (screen, button) =
    each(("Documents", "Edit 1. Bridge inspection, draft"), ("Follow a pair", "Edit A"))
  changed: Text? = each(some("Title"), some("Text"), none)
  exit = each(Exit.all)

  tab = open_tab("/")
  tab.click(screen)
  tab.click(button)
  if changed is some(field) { tab.type(field, "My work") }
  match exit {
    :escape => tab.press("escape")
    :back => tab.back()
    :reload => tab.reload()
  }

  was_asked = tab.is_visible("Keep editing") or not tab.browser_messages().is_empty()
  expect was_asked == (changed is not none)

  // A test's tab agrees to a reload, and declines the rest.
  if changed is some(field) and exit != :reload {
    if exit == :escape { tab.click("Keep editing") }
    expect tab.value(field) == "My work"
  } else {
    expect tab.count(css("dialog")) == 0
  }
}
