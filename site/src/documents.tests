import json

fn sample(text: Str) -> Sample { Sample { title: text, text } }

fn pile_of(texts: [Text]) -> Pile {
  var pile = Pile()
  pile.add(texts.map(text => sample(text)))
  pile
}

fn names(pile: Pile) -> List<Text> { pile.documents.map(document => document.name()) }

test "documents keep their numbers when others are removed, revised or put back" {
  var pile = pile_of(["a", "b", "c"])
  removed = copy pile.documents[1]
  pile.remove([removed])
  pile.revise(3, sample("changed"))
  pile.add([sample("d")])
  expect names(pile) == ["1. a", "3. changed", "4. d"]

  pile.put_back([removed])
  expect names(pile) == ["1. a", "2. b", "3. changed", "4. d"]
}

test "putting a document back never replaces the one that took its number" {
  var pile = pile_of(["a", "b"])
  removed = copy pile.documents
  pile.remove(removed)
  pile.add([sample("new")])
  pile.put_back(removed)
  expect names(pile) == ["1. new", "2. a", "3. b"]
}

test "a full pile takes no more" {
  var pile = pile_of(List.filled(99, "a"))
  expect pile.add([sample("b"), sample("c")]) fails :too_many(1)
  pile.add([sample("b")])
  expect pile.put_back([Document { id: 200, title: "", text: "" }]) fails :too_many(0)
  expect pile.documents.size == 100
}

test "a document that's too long is refused, along with the rest of its paste" {
  var pile = pile_of(["a".repeat(40_000)])
  long = Sample { title: "Long", text: "a".repeat(40_001) }
  expect pile.add([sample("b"), long]) fails :too_long("Long")
  expect pile.revise(1, long) fails :too_long("Long")
  expect pile.documents.map(document => document.text.size) == [40_000]
}

test "undoing a removal at once gives back the very same pile" (is_unwanted: List<Bool>) {
  // Every text is the same, so only its number tells a document from its copies.
  before = pile_of(List.filled(min(is_unwanted.size, max_documents), "same"))
  unwanted = before.documents.filter(document => is_unwanted[document.id - 1])
  var pile = copy before
  pile.remove(unwanted)
  expect pile.documents.size == before.documents.size - unwanted.size
  pile.put_back(unwanted)
  expect pile == before
}

test "the documents that are being replaced make room for the new ones" {
  var pile = pile_of(List.filled(100, "a"))
  first = [copy pile.documents[0]]
  expect pile.replace(first, [sample("b"), sample("c")]) fails :too_many(1)
  expect pile.documents.size == 100
  pile.replace(first, [sample("b")])
  expect (names(pile).first(), names(pile).last()) == ("2. a", "101. b")
}

test "choices come newest first, once each, and outlast an edit and an addition" {
  var pile = pile_of(["a", "b", "c"])
  for id in [2, 3, 1, 3, 4] { pile.choose(id) }
  pile.revise(3, sample("changed"))
  pile.add([sample("d")])
  expect pile.choices == [3, 1, 2]

  pile.forget_choices()
  expect pile.choices == [] and names(pile) == ["1. a", "2. b", "3. changed", "4. d"]
}

test "a removed document's choice comes back neither with it nor with its number" {
  var pile = pile_of(["a", "b", "c"])
  for id in [1, 3, 2] { pile.choose(id) }
  last = [copy pile.documents[2]]
  if each(false, true) {
    pile.remove(last)
    pile.put_back(last)
  } else {
    pile.replace(last, [sample("c")])
  }

  expect pile.choices == [2, 1] and names(pile) == ["1. a", "2. b", "3. c"]
}

test "a pile that was saved before there were choices opens with none" {
  saved = `{"documents":[{"id":1,"title":"a","text":"a"}]}`
  expect json.try_decode<Pile>(saved) == pile_of(["a"])
}

test "a saved choice has to be of a saved document" {
  documents = `"documents":[{"id":1,"title":"a","text":"a"}]`
  expect json.try_decode<Pile>("\{{documents},\"choices\":[1]}")?.choices == [1]
  expect json.try_decode<Pile>("\{{documents},\"choices\":[2]}") is none
}
