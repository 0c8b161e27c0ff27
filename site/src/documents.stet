// The pile of documents that are being compared.
import json { Json }

// Every pair is compared exactly, so the work grows with the square of the pile.
pub const max_documents = 100
pub const max_document_bytes = 40_000

// A document that isn't in the pile yet.
pub data Sample { title: Text, text: Text }

// `id` is the number that the page shows beside the title.
pub data Document { key id: Int, title: Text, text: Text }
Document is Json

pub fn Document.name(self) -> Text { "{@id}. {@title}" }

pub fn Document.sample(self) -> Sample { Sample { title: @title, text: @text } }

pub type Refusal = too_many(room: Int) | too_long(title: Text)

pub fn Refusal.explain(self) -> Text {
  match self {
    :too_many(room) =>
      "The page compares up to {max_documents} documents, and has room for {room} more."
    :too_long(title) =>
      "“{title}” is too long. Cut it to {max_document_bytes / 1000} KB, or about 6,000 words."
  }
}

// `choices` has the numbers of the documents that she chose to keep, newest first. They're saved
// with the documents, since a number means nothing in another pile.
pub type Pile { pub readonly documents: List<Document> = [], pub readonly choices: List<Int> = [] }
  where documents.size <= max_documents
  // No two documents have the same number.
  claim every later in 0..@documents.size {
    every earlier in 0..later { @documents[earlier].id < @documents[later].id }
  }
  // A choice never outlasts its document, so it can't pass to a new one that takes the number.
  // allow(slow-guard): each choice is looked for among at most 100 documents.
  claim every id in @choices { has_number(@documents, id) }

fn has_number(documents: [Document], id: Int) -> Bool {
  documents.any(document => document.id == id)
}

pub Pile is Json

pub fn Pile.new() -> Pile { Pile {} }

pub fn Pile.find(self, id: Int) -> Document? {
  claim every document in @documents { (document.id == id) == (result == document) }
  claim if result is some(document) { @documents.has(document) }

  @documents.first_where(document => document.id == id)
}

// Whether the samples are short enough, and there's room for them beside `present` documents.
spec fn can_take(present: Int, samples: [Sample]) -> Bool {
  present + samples.size <= max_documents
    and samples.all(sample => sample.text.size <= max_document_bytes)
}

// Whether `after` is `before`, just as it was, and then a document for each sample.
spec fn is_extended(before: [Document], samples: [Sample], after: [Document]) -> Bool {
  before.is_prefix_of(after) and samples_of(after) == samples_of(before) + samples
}

spec fn samples_of(documents: [Document]) -> List<Sample> {
  documents.map(document => document.sample())
}

// Adds all of the samples, or else none of them.
pub fn Pile.add(edit self, samples: [Sample]) {
  claim succeeds == can_take((old @documents).size, samples)
  claim if fails { identical(self, old self) }
  claim if succeeds { is_extended(old @documents, samples, @documents) }
  claim @choices == old @choices

  @check_room(samples.size)
  for sample in samples { check_size(sample) }
  for sample in samples { @append(sample) }
}

// Adds the samples in place of some documents. If they're refused, then nothing is removed either.
pub fn Pile.replace(edit self, unwanted: [Document], samples: [Sample]) {
  spec staying = (old @documents).filter(document => not unwanted.has(document))
  claim succeeds == can_take(staying.size, samples)
  claim if fails { identical(self, old self) }
  claim if succeeds { is_extended(staying, samples, @documents) }
  claim if succeeds {
    @choices == (old @choices).filter(id => has_number(staying, id))
  }

  var changed = copy self
  changed.remove(unwanted)
  changed.add(samples)
  self = changed
}

pub fn Pile.revise(edit self, id: Int, sample: Sample) {
  claim succeeds == (sample.text.size <= max_document_bytes)
  claim if fails { identical(self, old self) }
  claim @choices == old @choices

  // That document keeps its number and its place, and no other one changes.
  claim @documents.size == (old @documents).size
  claim every at, before in old @documents {
    if succeeds and before.id == id {
      @documents[at].id == id and @documents[at].sample() == sample
    } else {
      @documents[at] == before
    }
  }

  check_size(sample)
  at = @documents.find_where(document => document.id == id) else return
  @documents[at] = Document { id, title: sample.title, text: sample.text }
}

pub fn Pile.remove(edit self, unwanted: [Document]) {
  claim @documents == (old @documents).filter(document => not unwanted.has(document))
  claim @choices == (old @choices).filter(id => has_number(@documents, id))

  @documents.retain(document => not unwanted.has(document))
  @choices.retain(id => has_number(@documents, id))
}

// Makes a document her newest choice, if it's in the pile.
pub fn Pile.choose(edit self, id: Int) {
  claim @documents == old @documents
  claim if has_number(@documents, id) {
    @choices == [id] + (old @choices).filter(other => other != id)
  } else {
    @choices == old @choices
  }

  if not has_number(@documents, id) { return }
  @choices.retain(other => other != id)
  @choices.insert(0, id)
}

pub fn Pile.forget_choices(edit self) {
  claim @choices.is_empty() and @documents == old @documents

  @choices.clear()
}

// Undoes a removal. A document whose number has been taken since then gets a new one.
pub fn Pile.put_back(edit self, removed: [Document]) {
  claim succeeds == ((old @documents).size + removed.size <= max_documents)
  claim if fails { identical(self, old self) }
  claim @choices == old @choices

  // The documents that are there stay as they were, and the pile gains just the removed ones.
  claim every document in old @documents { @documents.has(document) }
  claim if succeeds {
    is_permutation(samples_of(@documents), samples_of(old @documents) + samples_of(removed))
  }

  // If their numbers are all free, they have them back.
  claim if succeeds and have_free_numbers(removed, old @documents) {
    every document in removed { @documents.has(document) }
  }

  @check_room(removed.size)
  for at, document in removed {
    invariant is_permutation(
      samples_of(@documents),
      samples_of(old @documents) + samples_of(removed[..at]),
    )
    invariant if have_free_numbers(removed, old @documents) {
      (every back in removed[..at] { @documents.has(back) })
        and every other in @documents { (old @documents).has(other) or removed[..at].has(other) }
    }

    prove samples_of(removed[..at + 1]) == samples_of(removed[..at]) + [document.sample()]
    @put_back_one(document)
  }
}

spec fn have_free_numbers(removed: [Document], present: [Document]) -> Bool {
  every at, document in removed {
    present.all(other => other.id != document.id)
      and every earlier in 0..at { removed[earlier].id != document.id }
  }
}

fn Pile.put_back_one(edit self, document: Document) {
  claim is_permutation(samples_of(@documents), samples_of(old @documents) + [document.sample()])
  claim every kept in old @documents { @documents.has(kept) }
  claim if (old @documents).all(other => other.id != document.id) {
    @documents.has(document)
      and every other in @documents { other == document or (old @documents).has(other) }
  }

  at = @documents.find_where(other => other.id >= document.id) else @documents.size
  if @documents.get(at)?.id == document.id {
    @append(document.sample())
  } else {
    @documents.insert(at, document)
  }
}

fn Pile.append(edit self, sample: Sample) {
  id = (@documents.last()?.id else 0) + 1
  @documents.push(Document { id, title: sample.title, text: sample.text })
}

fn Pile.check_room(self, count: Size) {
  room = max_documents - @documents.size
  if count > room { fail Refusal.too_many(room) }
}

fn check_size(sample: Sample) {
  if sample.text.size > max_document_bytes { fail Refusal.too_long(sample.title) }
}
