import ./words { wording }

fn overlap(first: Str, second: Str, length: PhraseLength) -> Overlap {
  Overlap.of(Set.of(cut(wording(first), length)), Set.of(cut(wording(second), length)))
}

test "each phrase starts one word after the last" {
  expect cut(wording("The bridge is not safe."), 3)
    == ["the bridge is", "bridge is not", "is not safe"]
  expect cut(wording("Not safe"), 2) == ["not safe"]
  expect cut(wording("Not safe"), 3) == []
}

test "changing one word spoils every phrase that it's in" {
  expect overlap("a b c d e f g", "a b c X e f g h", 3)
    == Overlap { shared: 2, only_first: 3, only_second: 4 }
}

// The ligature normalizes to the two words beside it, so both texts once made the same phrase.
test "different words never make the same phrase" {
  expect overlap("\u{fdfb} جل جلاله", "جل جلاله \u{fdfb}", 3).shared == 0
}

test "a repeated phrase counts once" {
  expect overlap("no no no no", "no no way", 2)
    == Overlap { shared: 1, only_first: 0, only_second: 1 }
}

test "a tie meets the threshold, and a near miss isn't rounded up to it" {
  tie = Overlap { shared: 2, only_first: 1, only_second: 1 }
  expect tie.meets(50) and not tie.meets(51)
  expect (tie.percent(), tie.needed(50), tie.needed(51)) == (50, 2, 3)

  near_miss = Overlap { shared: 499, only_first: 501, only_second: 0 }
  expect not near_miss.meets(50) and near_miss.percent() == 49
}
