import ./helpers { readings_of, report_of }
import ./settings { Settings }

test "a document with fewer words than one phrase is listed apart" {
  corpus = Corpus(readings_of(["See me.", "Call me now.", "?!", "", "a b c d"]), [], 3)
  expect corpus.too_short.map(short => short.document.id) == [1, 3, 4]
  expect corpus.entries.map(entry => entry.document.id) == [2, 5]
  expect corpus.position(5) == 1 and corpus.position(1) is none
}

test "an overlap can be asked for in either order" {
  corpus = Corpus(readings_of(["a b c", "x y", "a b c d e"]), [], 2)
  expect corpus.overlap(0, 2) == Overlap { shared: 2, only_first: 0, only_second: 2 }
  expect corpus.overlap(2, 0) == Overlap { shared: 2, only_first: 2, only_second: 0 }
  expect corpus.overlap(0, 1) == Overlap { shared: 0, only_first: 2, only_second: 1 }
}

test "a phrase spans an ignored passage, and a document that's left with too few words is short" {
  texts: List<Text> = ["a b x y z c", "a x y z b x y z", "x y z", "a b"]
  corpus = report_of(texts, Settings {}, ignoring: ["x y z"]).corpus
  expect corpus.entries.map(entry => entry.phrases.keys()) == [["a b c"]]
  expect corpus.too_short.map(short => (short.document.id, Int(short.ignored)))
    == [(2, 6), (3, 3), (4, 0)]
}
