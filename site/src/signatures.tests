fn numbers_of(from: Int, to: Int) -> List<u32> {
  List.filled_by(to - from, n => phrase_number("phrase {from + n}"))
}

test "the numbers are those that a separate program worked out" {
  expect phrase_number("the bridge is") == 74_938_522
  expect sign(["a b", "b c", "c d"].map(phrase => phrase_number(phrase)), 1, 3)
    == [1_192_450_862, 171_870_827, 1_197_564_858]
}

test "the order and the repeats of phrases make no difference" (first: u32, rest: List<u32>) {
  expect sign([first] + rest, 7, 6) == sign(rest.reversed() + [first, first], 7, 6)
}

test "a scrambling never gives two numbers the same place" (a: u32, b: u32, draw: Draw, index: u8) {
  scrambling = Scrambling(draw, index)
  expect (scrambling.apply(a) == scrambling.apply(b)) == (a == b)
}

test "another draw has none of the same scramblings" {
  numbers = numbers_of(0, 1)
  expect Set.of(sign(numbers, 1, 192) + sign(numbers, 2, 192)).size == 384
}

// With 4,000 fair scramblings, three standard deviations are under 100 agreements.
test "signatures agree about as often as phrases are shared" {
  shared = each(0, 20, 50, 80, 100)
  only_first = (100 - shared) / 2
  first = sign(numbers_of(0, only_first + shared), 1, 4000)
  second = sign(numbers_of(only_first, 100), 1, 4000)
  expect (agreements(first, second) - shared * 40).abs() < 100
}
