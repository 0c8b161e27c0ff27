const three_pairs = Banding { bands: 3, size: 2 }

test "a band has to agree in every number" {
  expect shared_bands([1, 2, 3, 4, 5, 6], [1, 2, 3, 0, 5, 6], three_pairs) == [0, 2]
  expect shared_bands([1, 2, 3, 4, 5, 6], [0, 2, 3, 0, 5, 0], three_pairs) == []
}

test "the same numbers in another band, or in another order, are another bucket" {
  expect shared_bands([1, 2, 3, 4, 5, 6], [3, 4, 1, 2, 6, 5], three_pairs) == []
}

test "a band's buckets hold the documents that agree in it" {
  buckets = fill([[1, 2, 3, 4], [1, 2, 0, 4], [9, 9, 3, 4]], 1, 2)
  expect buckets.keys() == [[3, 4], [0, 4]] and buckets.values() == [[0, 2], [1]]
}

test "the chance of sharing a bucket" {
  expect chance_of_sharing(0.0, three_pairs) == 0.0 and chance_of_sharing(1.0, three_pairs) == 1.0

  // Each band misses three times in four, and 1 - 27/64 is 37/64.
  expect chance_of_sharing(0.5, three_pairs) == 37.0 / 64.0
}

test "shorter bands can catch a missed pair, and longer ones can drop a lead" {
  first: List<u32> = [1, 2, 3, 4, 5, 6]
  expect regrouping(first, [1, 2, 0, 4, 0, 6], Banding { bands: 2, size: 3 }) == three_pairs
  expect regrouping(first, [1, 2, 0, 4, 0, 6], three_pairs) == Banding { bands: 2, size: 3 }
}

test "no regrouping parts equal signatures, or joins those that agree nowhere" {
  first: List<u32> = [1, 2, 3, 4, 5, 6]
  expect regrouping(first, first, three_pairs) is none
  expect regrouping(first, [0, 0, 0, 0, 0, 0], three_pairs) is none
}
