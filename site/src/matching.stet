// Finds the words of a document that are inside a passage to ignore. The time is in proportion to
// the number of words, even if the document and the passage both repeat one word thousands of
// times.
import ./words { Spelling }

// A passage's wording, ready to be searched for by the Z algorithm.
pub type Pattern {
  pub readonly wording: List<Spelling>,

  // For each word, how many from there on repeat the passage's opening.
  echoes: List<Size>,
}
  claim @echoes.size == @wording.size and are_echoes(@echoes, @wording)

spec fn are_echoes(echoes: [Size], passage: [Spelling]) -> Bool {
  every at, count in echoes { opens_with(passage, at, passage, count) }
}

// Whether the `count` words from `start` are the passage's first `count`.
spec fn opens_with(wording: [Spelling], start: Int, passage: [Spelling], count: Int) -> Bool {
  0 <= start
    and 0 <= count <= passage.size
    and start + count <= wording.size
    and every at in start..start + count { wording[at] == passage[at - start] }
}

pub spec fn occurs_at(wording: [Spelling], start: Int, passage: [Spelling]) -> Bool {
  0 <= start
    and start + passage.size <= wording.size
    and wording[start..start + passage.size] == passage
}

// Whether the word at `at` is inside a whole occurrence of the passage.
pub spec fn is_inside(wording: [Spelling], at: Int, passage: [Spelling]) -> Bool {
  any start in 0..=at {
    at < start + passage.size and occurs_at(wording, start, passage)
  }
}

pub fn Pattern.new(wording: List<Spelling>) -> Pattern {
  claim result.wording == wording

  var echoes = List<Size>(), furthest = Run {}
  for at in 0..wording.size {
    echoes.push(if at == 0 { wording.size } else { furthest.measure(wording, at, wording, echoes) })
  }

  Pattern { wording, echoes }
}

// Some words that are known to match the passage's opening.
data Run { start: Size = 0, end: Size = 0 }

spec fn Run.is_known(self, wording: [Spelling], passage: [Spelling]) -> Bool {
  opens_with(wording, @start, passage, @end - @start)
}

// Counts the words from `at` that match the passage's opening. Inside the run, the passage's own
// echoes say how many are sure to, so those aren't compared again.
fn Run.measure(
  edit self,
  wording: [Spelling],
  at: Size,
  passage: [Spelling],
  echoes: [Size],
) -> Size {
  proved require @is_known(wording, passage) and @start <= at <= wording.size
  proved require are_echoes(echoes, passage) and if at < @end { at - @start < echoes.size }
  claim opens_with(wording, at, passage, result)
  claim (result == passage.size) == occurs_at(wording, at, passage)
  claim @is_known(wording, passage) and (self == old self or @start == at)

  var count: Size = if at < @end { min(echoes[at - @start], @end - at) } else { 0 }
  while count < passage.size
      and at + count < wording.size
      and wording[at + count] == passage[count] {
    count += 1
  }

  if at + count > @end { self = Run { start: at, end: at + count } }
  count
}

// Where each occurrence starts, even if it overlaps another.
fn Pattern.starts_in(self, wording: [Spelling]) -> List<Size> {
  claim every start in result { occurs_at(wording, start, @wording) }
  claim every start in 0..=wording.size {
    if occurs_at(wording, start, @wording) { result.has(start) }
  }

  claim every later in 1..result.size { result[later - 1] < result[later] }

  var starts = List<Size>(), furthest = Run {}
  for at in 0..wording.size - @wording.size + 1 {
    if furthest.measure(wording, at, @wording, @echoes) == @wording.size { starts.push(at) }
  }

  starts
}

pub fn Pattern.is_in(self, wording: [Spelling]) -> Bool {
  claim result == any start in 0..=wording.size { occurs_at(wording, start, @wording) }

  not @starts_in(wording).is_empty()
}

// Says of each word whether it's ignored.
pub fn ignored_words(wording: [Spelling], passages: [Pattern]) -> List<Bool> {
  claim result.size == wording.size
  claim every at, is_ignored in result {
    is_ignored == any passage in passages { is_inside(wording, at, passage.wording) }
  }

  var ignored = List.filled(wording.size, false)
  for passage in passages { passage.mark(wording, edit ignored) }
  ignored
}

fn Pattern.mark(self, wording: [Spelling], edit ignored: List<Bool>) {
  proved require ignored.size == wording.size
  claim ignored.size == wording.size
  claim every at, is_ignored in ignored {
    is_ignored == ((old ignored)[at] or is_inside(wording, at, @wording))
  }

  starts = @starts_in(wording)
  var reached: Size = 0
  for index, start in starts {
    invariant reached == if index == 0 { 0 } else { starts[index - 1] + @wording.size }
    invariant every at, is_ignored in ignored {
      is_ignored
        == ((old ignored)[at] or any done in starts[..index] { done <= at < done + @wording.size })
    }

    end = start + @wording.size
    ignored[max(start, reached)..end].fill(true)
    reached = end
  }
}

// The words that aren't ignored, closed up.
pub fn remaining<T: Copy>(all: [T], ignored: [Bool]) -> List<T> {
  require ignored.size == all.size
  claim identical(result, range_list(0, all.size).filter(at => not ignored[at]).map(at => all[at]))

  var kept = List<T>()
  for at, word in all {
    if not ignored[at] { kept.push(word) }
  }

  kept
}

pub fn count_ignored(ignored: [Bool]) -> Size { ignored.count(is_ignored => is_ignored) }

// The list's order doesn't matter, and nor would a repeat.
pub proof fn order_makes_no_difference(wording: [Spelling], first: [Pattern], second: [Pattern]) {
  require every passage in first { second.has(passage) }
  require every passage in second { first.has(passage) }
  claim ignored_words(wording, first) == ignored_words(wording, second)
}

pub proof fn no_passage_leaves_every_word(wording: [Spelling]) {
  claim remaining(wording, ignored_words(wording, [])) == wording
}
