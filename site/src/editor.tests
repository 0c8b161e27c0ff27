import test_tabs { css, open_tab }

with test_tabs

type Exit = escape | back | reload

test "every way out of the editor but its buttons asks first, just when something was changed" {
  set_time_limit(120s)
  (screen, button) =
    each(("Documents", "Edit 1. Bridge inspection, draft"), ("Follow a pair", "Edit A"))
  changed: Text? = each(some("Title"), some("Text"), none)
  exit = each(Exit.all)

  tab = open_tab("/")
  tab.click(screen)
  tab.click(button)
  if changed is some(field) { tab.type(field, "My work") }
  match exit {
    :escape => tab.press("escape")
    :back => tab.back()
    :reload => tab.reload()
  }

  was_asked = tab.is_visible("Keep editing") or not tab.browser_messages().is_empty()
  expect was_asked == (changed is not none)

  // A test's tab agrees to a reload, and declines the rest.
  if changed is some(field) and exit != :reload {
    if exit == :escape { tab.click("Keep editing") }
    expect tab.value(field) == "My work"
  } else {
    expect tab.count(css("dialog")) == 0
  }
}
