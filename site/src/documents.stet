// The pile of documents that are being compared.
import json { Json }

// Every pair is compared exactly, so the work grows with the square of the pile.
pub const max_documents = 100
pub const max_document_bytes = 40_000

// A document that isn't in the pile yet.
pub data Sample { title: Text, text: Text }

// `id` is the number that the page shows beside the title.
pub data Document { key id: Int, title: Text, text: Text }
Document is Json

pub fn Document.name(self) -> Text { "{@id}. {@title}" }

pub fn Document.sample(self) -> Sample { Sample { title: @title, text: @text } }

pub type Refusal = too_many(room: Int) | too_long(title: Text)

pub fn Refusal.explain(self) -> Text {
  match self {
    :too_many(room) =>
      "The page compares up to {max_documents} documents, and has room for {room} more."
    :too_long(title) =>
      "“{title}” is too long. Cut it to {max_document_bytes / 1000} KB, or about 6,000 words."
  }
}

pub type Pile { pub readonly documents: List<Document> = [] } where documents.size <= max_documents
  // No two documents have the same number.
  claim every later in 0..@documents.size {
    every earlier in 0..later { @documents[earlier].id < @documents[later].id }
  }

pub Pile is Json

pub fn Pile.new() -> Pile { Pile {} }

pub fn Pile.find(self, id: Int) -> Document? {
  @documents.first_where(document => document.id == id)
}

// Adds all of the samples, or else none of them.
pub fn Pile.add(edit self, samples: [Sample]) {
  claim if fails { identical(self, old self) }
  claim if succeeds {
    @documents.map(document => document.sample())
      == (old @documents).map(document => document.sample()) + samples
  }

  @check_room(samples.size)
  for sample in samples { check_size(sample) }
  for sample in samples { @append(sample) }
}

pub fn Pile.revise(edit self, id: Int, sample: Sample) {
  check_size(sample)
  at = @documents.find_where(document => document.id == id) else return
  @documents[at] = Document { id, title: sample.title, text: sample.text }
}

pub fn Pile.remove(edit self, unwanted: [Document]) {
  @documents.retain(document => not unwanted.has(document))
}

// Undoes a removal. A document whose number has been taken since then gets a new one.
pub fn Pile.put_back(edit self, removed: [Document]) {
  @check_room(removed.size)
  for document in removed { @put_back_one(document) }
}

fn Pile.put_back_one(edit self, document: Document) {
  at = @documents.find_where(other => other.id >= document.id) else @documents.size
  if @documents.get(at)?.id == document.id {
    @append(document.sample())
  } else {
    @documents.insert(at, document)
  }
}

fn Pile.append(edit self, sample: Sample) {
  id = (@documents.last()?.id else 0) + 1
  @documents.push(Document { id, title: sample.title, text: sample.text })
}

fn Pile.check_room(self, count: Size) {
  room = max_documents - @documents.size
  if count > room { fail Refusal.too_many(room) }
}

fn check_size(sample: Sample) {
  if sample.text.size > max_document_bytes { fail Refusal.too_long(sample.title) }
}
