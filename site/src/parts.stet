// Small pieces that several screens draw.
import ./documents { Document }
import ./report { Outcome, Pair, Report }
import ./trace { Side, Trace }

pub fn pair_link(report: Report, pair: Pair) -> Href {
  "/?show=pair&a={report.document(pair.first).id}&b={report.document(pair.second).id}"
}

pub fn number_text(number: u32) -> Text { Int(number).with_commas() }

pub view Verdict(outcome: Outcome) {
  <span class="verdict" data-outcome={outcome}>{outcome.label}</span>
}

pub view Letter(side: Side) {
  <span class="letter" data-side={side}>{side.letter}</span>
}

// Says whether a phrase from one side is in the other side too.
pub view Holders(trace: Trace, side: Side, phrase: Str) {
  if trace.shares(phrase) {
    <small class="holders" data-side="both">"in both"</small>
  } else {
    <small class="holders" data-side={side}>"only in {side.letter}"</small>
  }
}

// A document's text, on a sheet of paper.
pub view Sheet(side: Side, document: Document, children: view()) {
  <article class="sheet" data-side={side}>
    <h3><Letter side={side}/>{document.name()}</h3>
    <p tabindex="0" dir="auto">children()</p>
  </article>
}
