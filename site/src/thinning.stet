// What software would do with the pairs that it found: keep one document, and set its copies aside.
import ./report { Report, identical_wording_is_paired }

// For each document in turn, the one that's kept in its place, or none if it's kept itself.
// `choices` has the numbers of the documents that she chose to keep, newest first.
pub fn stand_ins(report: Report, choices: [Int]) -> List<Size?> {
  claim result.size == report.size()

  // Nothing is set aside unless a document that meets the threshold with it is kept, whatever she
  // chose. Being like one that was itself set aside isn't enough, or a chain of small edits could
  // lose any text at all.
  claim every at, stand_in in result {
    if stand_in is some(kept) {
      kept < result.size and result[kept] is none and were_found(report, kept, at)
    }
  }

  // A document only gives way to one that comes before it.
  claim every at, stand_in in result {
    if stand_in is some(kept) { comes_before(report, choices, kept, at) }
  }

  // Each near duplicate of a kept document goes, for that one or for one that comes before it.
  claim every kept, stand_in in result {
    every at in 0..result.size {
      if stand_in is none and at != kept and were_found(report, kept, at) {
        result[at] is some(named) and not comes_before(report, choices, kept, named)
      }
    }
  }

  // The document that she chose last is never set aside.
  claim if choices.first() is some(id) and report.corpus.position(id) is some(at) {
    result[at] is none
  }

  var kept_for: List<Size?> = List.filled(report.size(), none)
  order = turns(report, choices)
  for turn, at in order {
    invariant kept_for.size == report.size()
    invariant every done in order[..turn] { is_settled(report, choices, kept_for, done) }

    // Whatever comes before this document has had its turn, and is settled.
    prove every other in 0..report.size() {
      comes_before(report, choices, other, at) == order[..turn].has(other)
    }

    prove every done in order[..turn] { not comes_before(report, choices, at, done) and done != at }
    kept_for[at] =
      order[..turn].first_where(kept => kept_for[kept] is none and is_found(report, kept, at))
    prove is_settled(report, choices, kept_for, at)
    prove every done in order[..turn] { is_settled(report, choices, kept_for, done) }
  }

  prove every at in 0..report.size() { is_settled(report, choices, kept_for, at) }
  kept_for
}

// Whether the results call two documents near duplicates, whichever is given first. Software never
// sees a missed pair, so they have to share a bucket.
pub spec fn were_found(report: Report, one: Size, other: Size) -> Bool {
  require one < report.size() and other < report.size()

  (first, second) = (min(one, other), max(one, other))
  report.are_alike(first, second) and report.share_a_bucket(first, second)
}

// Her choices come first, from the newest to the oldest, and then the rest in the pile's order.
pub spec fn comes_before(report: Report, choices: [Int], one: Size, other: Size) -> Bool {
  require one < report.size() and other < report.size()

  match (choices.find(report.document(one).id), choices.find(report.document(other).id)) {
    (some(ours), some(theirs)) if ours != theirs => ours < theirs
    (some(_), none) => true
    (none, some(_)) => false
    else => one < other
  }
}

// What the loop in `stand_ins` knows of a document that has had its turn, from which the claims
// follow. It goes for the first of its kept near duplicates that come before it, or else stays.
spec fn is_settled(report: Report, choices: [Int], kept_for: [Size?], at: Size) -> Bool {
  require at < kept_for.size == report.size()

  (every kept in 0..report.size() {
    if comes_before(report, choices, kept, at)
        and kept_for[kept] is none
        and were_found(report, kept, at) {
      kept_for[at] is some(named)
        and named < report.size()
        and not comes_before(report, choices, kept, named)
    }
  })
    and if kept_for[at] is some(kept) {
      kept < report.size()
        and comes_before(report, choices, kept, at)
        and kept_for[kept] is none
        and were_found(report, kept, at)
    }
}

// The documents' positions, in the order that they get their chance to stay.
fn turns(report: Report, choices: [Int]) -> List<Size> {
  claim every at in result { at < report.size() }
  claim every at in 0..report.size() { result.has(at) }
  claim every later in 0..result.size {
    every earlier in 0..later {
      comes_before(report, choices, result[earlier], result[later])
    }
  }

  positions: List<Size> = List.filled_by(report.size(), at => at)
  positions.sorted_by(at => (choices.find(report.document(at).id) else choices.size, at))
}

// The earlier document goes first, since the corpus has already counted that overlap.
fn is_found(report: Report, one: Size, other: Size) -> Bool {
  require one < report.size() and other < report.size()
  claim result == were_found(report, one, other)

  report.pair(min(one, other), max(one, other)).outcome == :found
}

// The reporter never has to read the same wording twice.
pub proof fn no_wording_is_kept_twice(report: Report, choices: [Int], first: Size, second: Size) {
  require first < second < report.size()
  require report.read_alike(first, second)

  claim if stand_ins(report, choices) returns kept_for {
    kept_for[first] is not none or kept_for[second] is not none
  }

  identical_wording_is_paired(report, first, second)
}
