import ./documents { Document }

// The documents are numbered from 1.
pub fn documents_of(texts: [Text]) -> List<Document> {
  List.filled_by(texts.size, at => Document { id: at + 1, title: "Memo {at + 1}", text: texts[at] })
}
