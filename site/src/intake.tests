import test_tabs { css, open_tab }
import ./helpers { add_documents, edit_text, form_alerts, paste_box, titles }

with test_tabs

test "a paste replaces the made-up memos, and outlasts a reload" {
  tab = open_tab("/")
  tab.click("Documents")
  expect tab.is_disabled("Add documents")
  tab.type(paste_box, "Pay the man\non Friday\n---\nPAY THE MAN, on Friday!\n---\nNo")
  tab.click("Add 3 documents")
  expect tab.value(paste_box) == ""

  tab.reload()
  expect titles(tab) == ["1. Pay the man", "2. PAY THE MAN, on Friday!", "3. No"]
  expect tab.texts(css(".cards small")) == ["3 phrases", "3 phrases", "Too short to compare"]
  tab.click("Results")
  expect tab.texts(css(".score b")) == ["1", "0", "0"]
}

test "a paste can join the memos, and isn't kept beyond its tab" {
  tab = open_tab("/?show=documents")
  tab.click("Replace the made-up memos")
  tab.type(paste_box, "A secret")
  tab.click("Add 1 document")
  expect titles(tab).last() == "25. A secret"
  tab.close()
  expect titles(open_tab("/?show=documents")).last() == "24. Margin note"
}

test "a paste that's half done waits while another screen is shown" {
  tab = open_tab("/?show=documents")
  tab.type(paste_box, "Half a thought")
  tab.click("Results")
  tab.back()
  expect tab.value(paste_box) == "Half a thought"
}

test "a paste that's refused stays in the box, and the memos stay in the pile" {
  tab = open_tab("/?show=documents")
  too_many = "memo\n---\n".repeat(101)
  tab.paste(paste_box, too_many)
  tab.click("Add 101 documents")
  expect form_alerts(tab)
    == ["Nothing was added. The page compares up to 100 documents, and has room for 100 more."]
  expect tab.value(paste_box) == too_many and titles(tab).size == 24
}

test "the button for files says that it takes emails too" {
  expect open_tab("/?show=documents").is_visible("Add text files or emails")
}

test "a memo that she has edited isn't replaced along with the others" {
  tab = open_tab("/?show=documents")
  edit_text(tab, "24. Margin note", "My own words")
  add_documents(tab, ["More of them"])
  expect titles(tab) == ["24. Margin note", "25. More of them"]
}
