// Small pieces that several screens draw.
import ./buckets
import ./report { Outcome, Pair, Report }
import ./settings { Banding }
import ./trace { Side, Stage, Trace }

pub fn pair_link(report: Report, pair: Pair, stage: Stage = :phrases) -> Href {
  (first, second) = (report.document(pair.first).id, report.document(pair.second).id)
  "/?show=pair&a={first}&b={second}&stage={stage.name}"
}

pub fn pair_label(report: Report, pair: Pair) -> Text {
  (first, second) = (report.document(pair.first).id, report.document(pair.second).id)
  "{pair.outcome.label}: {first} and {second}, {pair.overlap.percent()}%"
}

pub fn number_text(number: u32) -> Text { Int(number).with_commas() }

// A chance is only given as 0% or 100% if it's certain.
pub fn chance_text(share: F64, banding: Banding) -> Text {
  percent = 100.0 * buckets.chance_of_sharing(share, banding)
  if percent < 1.0 and share > 0.0 { return "under 1%" }
  if percent > 99.0 and share < 1.0 { return "over 99%" }
  "{percent.to_fixed(0)}%"
}

pub view Verdict(outcome: Outcome) {
  <span class="verdict" data-outcome={outcome}>{outcome.label}</span>
}

pub view Letter(side: Side) {
  <span class="letter" data-side={side}>{side.letter}</span>
}

// Says whether a phrase from one side is in the other side too.
pub view Holders(trace: Trace, side: Side, phrase: Str) {
  if trace.shares(phrase) {
    <small class="holders" data-side="both">"in both"</small>
  } else {
    <small class="holders" data-side={side}>"only in {side.letter}"</small>
  }
}
