// Long texts that repeat a few words over and over, as a table of figures does.
import random { Rng }
import ./helpers { most_in_common, trace_of }
import ./highlights

fn figures(edit rng: Rng, count: Int, kinds: Int) -> List<Text> {
  List.filled_by(count, _ => "{rng.below(kinds)}")
}

fn found_in(first: [Text], second: [Text]) -> List<Difference> {
  highlights.differences_in(trace_of(first.join(" "), second.join(" "), 1))
}

// Checks that the words outside the differences are the same on both sides, and counts them.
fn unmarked(first: [Text], second: [Text], found: [Difference]) -> Int {
  var ours = List<Text>(), theirs = List<Text>()
  ours.extend(first)
  theirs.extend(second)
  for difference in reverse found {
    ours.remove_range(difference.a.from, difference.a.to)
    theirs.remove_range(difference.b.from, difference.b.to)
  }

  expect ours == theirs
  ours.size
}

test "one unbroken run that's dropped or added is one difference, however long" (seed: u32) {
  set_time_limit(120s)
  var rng = random.new(seed)
  whole = figures(edit rng, 1500, rng.between(1, 100))
  size = rng.between(1, whole.size - 1)
  start = rng.below(whole.size - size + 1)
  rest = whole[..start] + whole[start + size..]
  for (a, b) in [(whole, rest), (rest, whole)] {
    found = found_in(a, b)
    expect found.size == 1 and unmarked(a, b, found) == rest.size
  }
}

// The changes are far enough apart that no other way to match the texts could mark fewer words.
test "a few cuts and changes are that many differences, and mark nothing else" (seed: u32) {
  set_time_limit(120s)
  var rng = random.new(seed), first = List<Text>(), second = List<Text>(), kept = 0
  (kinds, changes) = (rng.between(50, 100), rng.between(2, 5))
  for at in 0..=changes {
    same = figures(edit rng, rng.between(500, 600), kinds)
    first.extend(same)
    second.extend(same)
    kept += same.size
    if at == changes { break }
    match rng.below(3) {
      0 => first.append(figures(edit rng, rng.between(1, 700), kinds))
      1 => second.append(figures(edit rng, rng.between(1, 700), kinds))
      else => {
        figure = rng.below(kinds)
        first.push("{figure}")
        second.push("{(figure + 1) % kinds}")
      }
    }
  }

  found = found_in(first, second)
  expect found.size == changes and unmarked(first, second, found) == kept
}

test "no more words are marked than need be, however unlike two long texts are" {
  set_time_limit(120s)
  (kinds, size) = (each(1, 2, 10, 100, 1000), each(29, 30, 31, 61, 600, 1200))
  var rng = random.new(kinds + size)
  (first, second) = (figures(edit rng, 900, kinds), figures(edit rng, size, kinds))
  for (a, b) in [(first, second), (second, first)] {
    expect unmarked(a, b, found_in(a, b)) == most_in_common(a, b)
  }
}
