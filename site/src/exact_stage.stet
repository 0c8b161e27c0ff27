// The last stage: the exact count, and the words that differ.
import icons { Icon }
import extra/diff_view
import extra/prose_diff
import ./differences { Difference }
import ./highlights
import ./phrases { Overlap }
import ./settings { Threshold }
import ./sheet { IgnoredKey, Sheet }
import ./symbols
import ./trace { Side, Trace }

pub view ExactStage(trace: Trace) {
  <p class="lede">
    "Now there's no guessing: every phrase is looked up in the other document. Only this count can "
    "make a pair near duplicates."
  </p>
  <Tally overlap={trace.pair.overlap} threshold={trace.settings.threshold}/>
  if trace.has_ignored_words() {
    <NothingIgnored overlap={trace.overlap_with_nothing_ignored()}/>
  }
  <Differences trace={trace}/>
}

view Tally(overlap: Overlap, threshold: Threshold) {
  live needed = overlap.needed(threshold)

  <figure class="tally panel">
    <figcaption>
      <b>
        "{overlap.shared.with_commas()} of {overlap.total().with_noun("phrase", "phrases")} shared "
        "({overlap.percent()}%)."
      </b>
      " Your threshold of {threshold}% takes {@needed.with_commas()}, so the pair "
      if overlap.meets(threshold) {
        "meets it."
      } else {
        "is {(@needed - overlap.shared).with_commas()} short."
      }
    </figcaption>
    <div class="bar" aria-hidden="true">
      <span data-side="both" style.flex-grow={overlap.shared}></span>
      <span data-side="a" style.flex-grow={overlap.only_first}></span>
      <span data-side="b" style.flex-grow={overlap.only_second}></span>
      <i style.left="{threshold}%"><small>"{threshold}%"</small></i>
    </div>
    <ul class="legend">
      <li data-side="both">"{overlap.shared.with_commas()} in both"</li>
      <li data-side="a">"{overlap.only_first.with_commas()} only in A"</li>
      <li data-side="b">"{overlap.only_second.with_commas()} only in B"</li>
    </ul>
  </figure>
}

view NothingIgnored(overlap: Overlap) {
  <p class="nothing-ignored">
    "With nothing ignored, they share "
    <b>
      "{overlap.shared.with_commas()} of {overlap.total().with_noun("phrase", "phrases")} ({overlap.percent()}%)"
    </b>
    "."
  </p>
}

view Differences(trace: Trace) {
  var shows_every_mark = false

  live found = highlights.differences_in(trace)

  <header class="row">
    <h3>{heading(trace)}</h3>
    <div class="row end">
      if symbols.differ(trace, @found) {
        <p class="symbols">
          <Icon name={icons.triangle_alert}/>"Symbols differ too, and may not be highlighted."
        </p>
      }
      <label>
        <input type="checkbox" role="switch" checked={edit @shows_every_mark}/>
        "Compare every character"
      </label>
    </div>
  </header>
  if @shows_every_mark {
    <div class="panel">
      <p class="muted">"This shows the edits that turn A into B."</p>
      <diff_view.Prose
        before={prose_diff.from_text(trace.a.entry.document.text)}
        after={prose_diff.from_text(trace.b.entry.document.text)}
        whole_text={true}
      />
    </div>
  } else {
    <IgnoredKey trace={trace}/>
    <SideBySide trace={trace} found={@found}/>
  }
}

view SideBySide(trace: Trace, found: [Difference]) {
  var wanted: Size? = none

  live count = found.size

  // An edit or the switch can leave fewer differences.
  live current = if @wanted is some(index) and index < @count { index } else { none }

  action go_to(index: Size) {
    restart if running

    @wanted = index
    await next_draw()

    // The difference starts a third of the way down each sheet, so that the two are level.
    for side in Side.all { sheet.scroll_to(side, "current", 1.0 / 3.0) }
    Window.scroll_into_view("side-by-side")
  }

  <div class="side-by-side" id="side-by-side">
    if @count > 0 {
      <div class="row stepper" role="group" aria-label="Differences">
        <b role="status">
          if @current is some(index) {
            "Difference {(index + 1).with_commas()} of {@count.with_commas()}"
          } else {
            "{@count.with_noun("difference", "differences")}"
          }
        </b>
        <button class="small" on.click={go_to(((@current else 0) - 1).floor_mod(@count))}>
          <Icon name={icons.chevron_up}/>"Previous"
        </button>
        <button
          class="small"
          on.click={go_to(if @current is some(index) { (index + 1) % @count } else { 0 })}
        >
          <Icon name={icons.chevron_down}/>"Next"
        </button>
      </div>
    }
    <div class="two-up">
      for side in Side.all {
        <Highlighted trace={trace} found={found} side={side} current={@current}/>
      }
    </div>
  </div>
}

fn heading(trace: Trace) -> Str {
  if trace.a.entry.document.text == trace.b.entry.document.text { return "These are exact copies" }
  if trace.has_identical_wording() {
    return "Only capitals, spacing, punctuation or symbols differ"
  }

  if trace.has_same_remaining_words() {
    return "Only ignored passages, capitals, spacing, punctuation or symbols differ"
  }

  "Where the wording differs"
}

view Highlighted(trace: Trace, found: [Difference], side: Side, current: Size?) {
  live pieces = highlights.pieces(trace, side, found)

  <Sheet side={side} document={trace.version(side).entry.document}>
    for index, piece in @pieces key index {
      match piece.marking {
        :plain => "{piece.text}"
        :ignored => <s>{piece.text}</s>
        :differs(number) => <mark class.current={number == current}>{piece.text}</mark>
        :lacks(number) => <span class="gap" class.current={number == current}></span>
      }
    }
  </Sheet>
}
