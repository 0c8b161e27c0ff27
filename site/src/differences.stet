// Finds where two wordings differ. It always marks as few words as possible, which Stet's diff
// library only promises for up to 500 changes.
import ./pauses { Pause }
import ./subsequence { longest_shared }
import ./words { Spelling }

// Some of one side's words, up to but not including `to`.
pub data Stretch { from: Size, to: Size } where from <= to

// What each side has between two words that they have in common. One of them may have nothing.
pub data Difference { a: Stretch, b: Stretch }

// One side's words. `pauses` has the one before each word, and after the last.
pub data PausedWords { words: List<Spelling>, pauses: List<Pause> }
  where pauses.size == words.size + 1

// First it finds the most words that both have in the same order. Where words repeat, those could
// be scattered in many ways, so it then lays them out in runs that are as long as it can make them.
pub fn between(a: PausedWords, b: PausedWords) -> List<Difference> {
  // Before each difference, and after the last, both sides have the same words.
  claim every index, difference in result {
    is_same_up_to(a.words, b.words, result[..index], difference.a.from, difference.b.from)
  }

  claim is_same_up_to(a.words, b.words, result, a.words.size, b.words.size)

  var numbers = Map<Spelling, u32>()
  (ours, theirs) = (numbered(a.words, edit numbers), numbered(b.words, edit numbers))
  shared = longest_shared(ours, theirs)
  (layout_a, layout_b) = (Layout(ours, shared), Layout(theirs, shared))

  var found = List<Difference>(), at_a: Size = 0, at_b: Size = 0, placed: Size = 0
  loop {
    invariant at_a == (found.last()?.a.to else 0) and at_b == (found.last()?.b.to else 0)

    run = matching_run(a.words[at_a..], b.words[at_b..])
    (end_a, end_b) = (at_a + run, at_b + run)
    if end_a == a.words.size and end_b == b.words.size { return found }

    (next_a, next_b) = next_run(shared[placed + run..], layout_a, end_a, layout_b, end_b)

    // A word has to stay between this difference and the last.
    room = if found.is_empty() { run } else { run - 1 }
    back = match (next_a == end_a, next_b == end_b) {
      (false, true) => a.retreat(end_a, next_a, room)
      (true, false) => b.retreat(end_b, next_b, room)
      else => 0
    }

    (at_a, at_b, placed) = (next_a - back, next_b - back, placed + run - back)
    found.push(Difference {
      a: Stretch { from: end_a - back, to: at_a },
      b: Stretch { from: end_b - back, to: at_b },
    })
  }
}

// Whether the words that follow the last of the `earlier` differences are the same, up to these
// ends.
spec fn is_same_up_to(
  a: [Spelling],
  b: [Spelling],
  earlier: [Difference],
  end_a: Size,
  end_b: Size,
) -> Bool {
  start_a = earlier.last()?.a.to else 0
  start_b = earlier.last()?.b.to else 0
  start_a <= end_a <= a.size
    and start_b <= end_b <= b.size
    and a[start_a..end_a] == b[start_b..end_b]
}

// Numbers are quicker to compare than words.
fn numbered(wording: [Spelling], edit numbers: Map<Spelling, u32>) -> List<u32> {
  wording.map(word => numbers.get_or_insert(word, u32(numbers.size)))
}

// How many items the two begin with in common.
fn matching_run<T: Equal>(a: [T], b: [T]) -> Size {
  claim result <= a.size and result <= b.size and a[..result] == b[..result]

  var size: Size = 0
  while size < a.size and size < b.size and a[size] == b[size] { size += 1 }
  size
}

// One side's words. `last_starts[n]` is the last place from which the final n shared words all fit.
data Layout { words: [u32], last_starts: List<Size> }

fn Layout.new(words: [u32], shared: [u32]) -> Layout {
  var start = words.size, last_starts: List<Size> = [start]
  for word in reverse shared {
    start = words[..start].find_last_where(it => it == word) else panic("both sides have each word")
    last_starts.push(start)
  }

  Layout { words, last_starts }
}

// Where on each side the longest run of the shared words that are `left` can start.
fn next_run(left: [u32], a: Layout, from_a: Size, b: Layout, from_b: Size) -> (Size, Size) {
  // If they're how both texts end, there's no need for a difference after them.
  (last_a, last_b) = (a.last_starts[left.size], b.last_starts[left.size])
  if last_a + left.size == a.words.size and last_b + left.size == b.words.size {
    return (last_a, last_b)
  }

  (_, most_in_a) = longest_opening(left, a.words, from_a, last_a)
  (start_b, size) = longest_opening(left[..most_in_a], b.words, from_b, last_b)
  (start_a, _) = longest_opening(left[..size], a.words, from_a, last_a)
  (start_a, start_b)
}

// The earliest place from `first` to `last` that has the most of `wanted`'s opening, and how much.
fn longest_opening(wanted: [u32], words: [u32], first: Size, last: Size) -> (Size, Size) {
  var best = first, most: Size = 0
  for start in first..=last {
    if most == wanted.size { break }

    // Most places are ruled out by the one word that would make their run longer.
    if words[start + most] != wanted[most] { continue }
    size = matching_run(words[start..], wanted)
    if size > most { (best, most) = (start, size) }
  }

  (best, most)
}

// Words that only one side has can be marked one place earlier if the word before them is the same
// as their last. This says how many places make them start and end at the strongest pauses, so that
// an added sentence or row is marked whole.
fn PausedWords.retreat(self, from: Size, to: Size, room: Size) -> Size {
  claim result <= room

  var best: Size = 0
  for back in 1..=room {
    if @words[from - back] != @words[to - back] { break }
    if @strength(from - back, to - back) > @strength(from - best, to - best) { best = back }
  }

  best
}

fn PausedWords.strength(self, from: Size, to: Size) -> Int {
  @pauses[from].strength + @pauses[to].strength
}
