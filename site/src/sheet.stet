// A document's text on a sheet of paper, as the first and last stages show it.
import browser
import ./documents { Document }
import ./parts { Letter }
import ./trace { Side, Trace }

// `children` draws the document's whole text, in any number of pieces.
pub view Sheet(side: Side, document: Document, children: view()) {
  <article class="sheet" data-side={side}>
    <h3><Letter side={side}/>{document.name()}</h3>
    // Under dir="auto", the browser looks for the first letter again as each piece is added or
    // removed, which takes seconds in a table of figures. So it looks in a copy that's all one
    // piece, and the paragraph's style follows that.
    <span class="direction" dir="auto" hidden>{document.text}</span>
    <p tabindex="0">children()</p>
  </article>
}

pub view IgnoredKey(trace: Trace) {
  if trace.has_ignored_words() {
    <p class="ignored-key">
      <s>"Struck through"</s> " means ignored, as part of a passage on your list."
    </p>
  }
}

// Scrolls one side's sheet, and not the page, to the first thing on it that has the class. `depth`
// is how far down the sheet to put it, from 0 to 1.
pub fn scroll_to(side: Side, class: Str, depth: F64, only_if_hidden: Bool = false) {
  target = document.query_selector(".sheet[data-side={side.name}] .{class}") else return
  paper = target.closest("p") else return
  (inner, outer) = (target.get_bounding_client_rect(), paper.get_bounding_client_rect())
  if only_if_hidden and outer.top <= inner.top and inner.bottom <= outer.bottom { return }

  paper.scroll_top += inner.top - outer.top - outer.height * depth
}
