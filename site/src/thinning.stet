// What software would do with the pairs that it found: keep one document, and set its copies aside.
import ./report { Report, identical_wording_is_paired }

// For each document in turn, the earlier one that's kept in its place, or none if it's kept itself.
pub fn stand_ins(report: Report) -> List<Size?> {
  claim result.size == report.size()

  // Nothing is set aside unless a document that meets the threshold with it is kept. Being like one
  // that was itself set aside isn't enough, or a chain of small edits could lose any text at all.
  claim every at, stand_in in result {
    if stand_in is some(kept) {
      kept < at and result[kept] is none and report.are_alike(kept, at)
    }
  }

  // Each document goes exactly when it's found to be like one that's kept.
  claim every at, stand_in in result { is_first_found(report, at, result[..at], stand_in) }

  var chosen = List<Size?>()
  for at in 0..report.size() { chosen.push(stand_in_for(report, at, chosen)) }
  chosen
}

// Whether `stand_in` is the first kept document that is found to be like the one at `at`, or is
// none if there's no such document. Software never sees a missed pair, so they have to share a
// bucket.
pub spec fn is_first_found(report: Report, at: Size, earlier: [Size?], stand_in: Size?) -> Bool {
  require earlier.size == at < report.size()

  (every kept in 0..at {
    if earlier[kept] is none and report.are_alike(kept, at) and report.share_a_bucket(kept, at) {
      stand_in is some(first) and first <= kept
    }
  })
    and if stand_in is some(kept) {
      kept < at
        and earlier[kept] is none
        and report.are_alike(kept, at)
        and report.share_a_bucket(kept, at)
    }
}

fn stand_in_for(report: Report, at: Size, chosen: [Size?]) -> Size? {
  require chosen.size == at < report.size()
  claim is_first_found(report, at, chosen, result)

  for earlier, stand_in in chosen {
    if stand_in is none and report.pair(earlier, at).outcome == :found { return earlier }
  }

  none
}

// The reporter never has to read the same wording twice.
pub proof fn no_wording_is_kept_twice(report: Report, first: Size, second: Size) {
  require first < second < report.size()
  require report.read_alike(first, second)

  claim if stand_ins(report) returns chosen {
    chosen[first] is not none or chosen[second] is not none
  }

  identical_wording_is_paired(report, first, second)
}
