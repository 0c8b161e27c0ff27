import test_tabs { BrowserTab, open_tab }
import ./corpus { Corpus }
import ./documents { Document }
import ./matching { Pattern }
import ./reading { Reading }
import ./report { Report }
import ./settings { PhraseLength, Settings }
import ./trace { Trace }
import ./words { wording }

// The documents are numbered from 1.
pub fn documents_of(texts: [Text]) -> List<Document> {
  List.filled_by(texts.size, at => Document { id: at + 1, title: "Memo {at + 1}", text: texts[at] })
}

pub fn readings_of(texts: [Text]) -> List<Reading> {
  documents_of(texts).map(document => Reading(document))
}

pub fn report_of(texts: [Text], settings: Settings, ignoring: List<Text> = []) -> Report {
  passages = ignoring.map(text => Pattern(wording(text)))
  corpus = Corpus(readings_of(texts), passages, settings.phrase_length)
  Report(corpus, settings.banding, settings.draw, settings.threshold)
}

pub fn trace_of(first: Str, second: Str, length: PhraseLength, ignoring: List<Text> = []) -> Trace {
  Trace.of(report_of([first, second], Settings { phrase_length: length }, ignoring: ignoring), 0, 1)
}

// Opens Documents, with these in place of the memos.
pub fn open_pile(texts: [Text]) -> BrowserTab {
  tab = open_tab("/?show=documents")
  add_documents(tab, texts)
  tab
}

pub fn add_documents(tab: BrowserTab, texts: [Text]) {
  tab.paste("Paste documents, with a line of --- between them", texts.join("\n---\n"))
  tab.click("Add {texts.size.with_noun("document", "documents")}")
}

pub fn ignore(tab: BrowserTab, passage: Str) {
  tab.paste("Paste a passage", passage)
  tab.click("Ignore this passage")
}

// With so few words to choose from, generated texts often overlap.
pub type Token = red | tape | fee

pub fn text_of(tokens: [Token]) -> Text { tokens.map(token => token.name).join(" ") }

// The most words that two texts have in the same order, worked out by the textbook table.
pub fn most_in_common<T: Equal>(first: [T], second: [T]) -> Int {
  var table = List.filled(first.size + 1, List.filled(second.size + 1, 0))
  for i, ours in first {
    for j, theirs in second {
      table[i + 1][j + 1] = if ours == theirs {
        table[i][j] + 1
      } else {
        max(table[i][j + 1], table[i + 1][j])
      }
    }
  }

  table[first.size][second.size]
}
