import ./helpers { trace_of }

test "a changed word is the hottest, and its neighbors are warm" {
  trace = trace_of("a b c D, e f g", "a b c x e f g", 3)
  expect tiles(trace, :a).map(tile => tile.heat) == [0, 50, 66, 100, 66, 50, 0]
  expect tiles(trace, :a)[3] == Tile { word: "D", after: ", ", at: 3, heat: 100 }
}

test "the first difference may be in either document, or in neither" {
  expect first_difference(trace_of("a b c d", "a b c x", 2)) == Spot { side: :a, at: 2 }
  expect first_difference(trace_of("a b", "a b c", 2)) == Spot { side: :b, at: 1 }
  expect first_difference(trace_of("a b", "A B", 2)) == Spot { side: :a, at: 0 }
}

test "a run of ignored words is one tile, and the heat passes over it" {
  trace = trace_of("a b X, y z. c", "a b d", 2, ignoring: ["x y z"])
  expect tiles(trace, :a)[1..] == [
    Tile { word: "b", after: " ", at: 1, heat: 50 },
    Tile { word: "X, y z", after: ". " },
    Tile { word: "c", after: "", at: 2, heat: 100 },
  ]
}
