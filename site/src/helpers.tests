import test_tabs { BrowserTab, css, open_tab }
import ./corpus { Corpus }
import ./documents { Document }
import ./matching { Pattern }
import ./reading { Reading }
import ./report { Report }
import ./settings { PhraseLength, Settings }
import ./trace { Trace }
import ./words { wording }

// The documents are numbered from 1.
pub fn documents_of(texts: [Text]) -> List<Document> {
  List.filled_by(texts.size, at => Document { id: at + 1, title: "Memo {at + 1}", text: texts[at] })
}

pub fn readings_of(texts: [Text]) -> List<Reading> {
  documents_of(texts).map(document => Reading(document))
}

pub fn report_of(texts: [Text], settings: Settings, ignoring: List<Text> = []) -> Report {
  passages = ignoring.map(text => Pattern(wording(text)))
  corpus = Corpus(readings_of(texts), passages, settings.phrase_length)
  Report(corpus, settings.banding, settings.draw, settings.threshold)
}

pub fn trace_of(first: Str, second: Str, length: PhraseLength, ignoring: List<Text> = []) -> Trace {
  Trace.of(report_of([first, second], Settings { phrase_length: length }, ignoring: ignoring), 0, 1)
}

pub const paste_box = "Paste documents, with a line of --- between them"

// Opens Documents, with these in place of the memos.
pub fn open_pile(texts: [Text]) -> BrowserTab {
  tab = open_tab("/?show=documents")
  add_documents(tab, texts)
  tab
}

pub fn add_documents(tab: BrowserTab, texts: [Text]) {
  tab.paste(paste_box, texts.join("\n---\n"))
  tab.click("Add {texts.size.with_noun("document", "documents")}")
}

pub data Dropped { name: Text, contents: List<u8>, content_type: Text }

pub fn file_of(name: Str, contents: [u8], content_type: Str = "") -> Dropped {
  Dropped { name, contents, content_type }
}

// Opens Documents, and drops these files on it.
pub fn open_files(files: [Dropped]) -> BrowserTab {
  tab = open_tab("/?show=documents")
  drop_files(tab, files)
  tab
}

pub fn drop_files(tab: BrowserTab, files: [Dropped]) {
  for file in files { tab.add_file(file.name, file.content_type, file.contents) }
  tab.drop_files(css(".drop-zone"), files.map(file => file.name))
}

// `name` is the one on a document's card, or its letter in a followed pair.
pub fn edit_text(tab: BrowserTab, name: Str, text: Str) {
  tab.click("Edit {name}")
  tab.type("Text", text)
  tab.click("Save")
}

pub fn ignore(tab: BrowserTab, passage: Str) {
  tab.paste("Paste a passage", passage)
  tab.click("Ignore this passage")
}

pub fn titles(tab: BrowserTab) -> List<Text> { tab.texts(css(".cards h3")) }

pub fn form_alerts(tab: BrowserTab) -> List<Text> { tab.texts(css("form .alert")) }

pub fn score_headings(tab: BrowserTab) -> List<Text> { tab.texts(css(".score h3")) }

// With so few words to choose from, generated texts often overlap.
pub type Token = red | tape | fee

pub fn text_of(tokens: [Token]) -> Text { tokens.map(token => token.name).join(" ") }

// The most words that two texts have in the same order, worked out by the textbook table.
pub fn most_in_common<T: Equal>(first: [T], second: [T]) -> Int {
  var table = List.filled(first.size + 1, List.filled(second.size + 1, 0))
  for i, ours in first {
    for j, theirs in second {
      table[i + 1][j + 1] = if ours == theirs {
        table[i][j] + 1
      } else {
        max(table[i][j + 1], table[i + 1][j])
      }
    }
  }

  table[first.size][second.size]
}
