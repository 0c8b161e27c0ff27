// A document with its words found, which only has to be done again when the pile changes.
import ./documents { Document }
import ./words { Spelling }

pub type Reading { pub readonly document: Document, pub readonly wording: List<Spelling> }
  claim @wording == words.wording(@document.text)

pub fn Reading.new(document: Document) -> Reading {
  claim result.document == document

  Reading { document, wording: words.wording(document.text) }
}
