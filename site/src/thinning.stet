// What software would do with the pairs that it found: keep one document, and set its copies aside.
import ./report { Report }

// For each document in turn, the earlier one that's kept in its place, or none if it's kept itself.
pub fn stand_ins(report: Report) -> List<Size?> {
  claim result.size == report.size()

  // Nothing is set aside unless a document that meets the threshold with it is kept. Being like one
  // that was itself set aside isn't enough, or a chain of small edits could lose any text at all.
  claim every at, stand_in in result {
    if stand_in is some(kept) {
      kept < at and result[kept] is none and report.are_alike(kept, at)
    }
  }

  var chosen = List<Size?>()
  for at in 0..report.size() { chosen.push(stand_in_for(report, at, chosen)) }
  chosen
}

fn stand_in_for(report: Report, at: Size, chosen: [Size?]) -> Size? {
  for earlier, stand_in in chosen {
    if stand_in is none and report.pair(earlier, at).outcome == :found { return earlier }
  }

  none
}
