// The second stage: the two signatures, and how one of their numbers came to be kept.
import ./parts { Holders, Letter, number_text }
import ./ranking { Ranked }
import ./spots { Spot }
import ./trace { Side, Trace }

const leaders_shown = 4
const ticks_shown = 250

// `index` is the scrambling that's being looked at.
pub view SignatureStage(trace: Trace, index: Size, on.pick: Size, on.locate: Spot) {
  <p class="lede">
    "A scrambling gives every phrase a new number, and each document keeps only its smallest. The "
    "more phrases two documents share, the more often they keep the same number. The list of "
    "numbers that a document keeps, one for each scrambling, is its signature."
  </p>
  <Strip trace={trace} index={index} on.pick={on.pick(value)}/>
  <Contest trace={trace} index={index} on.locate={on.locate(value)}/>
}

view Strip(trace: Trace, index: Size, on.pick: Size) {
  live banding = trace.settings.banding
  live count = @banding.scramblings()

  <div class="panel">
    <p class="estimate">
      <b>
        "The signatures agree in {trace.agreements()} of {@count.with_noun("place", "places")} "
        "({100 * trace.agreements() / @count}%)."
      </b>
      " The true share of phrases is {trace.pair.overlap.percent()}%. Pick a scrambling to look "
      "inside it."
    </p>
    <div class="strip">
      for band in 0..@banding.bands {
        <div class="band">
          for place in band * @banding.size..(band + 1) * @banding.size {
            agrees = trace.agrees_at(place)
            <button
              class="plain"
              class.agrees={agrees}
              aria-label="Scrambling {place + 1}, {if agrees { "agrees" } else { "differs" }}"
              aria-pressed={place == index}
              on.click={on.pick(place)}
            >
              if agrees {
                <i data-side="both">"="</i>
              } else {
                <i data-side="a">"A"</i><i data-side="b">"B"</i>
              }
              <small>"{place + 1}"</small>
            </button>
          }
        </div>
      }
    </div>
  </div>
}

view Contest(trace: Trace, index: Size, on.locate: Spot) {
  live in_a = ranking.rank(trace, :a, index)
  live in_b = ranking.rank(trace, :b, index)
  live end = ranking.line_end(@in_a, @in_b, ticks_shown)

  <div class="panel contest">
    <h3>"Inside scrambling {index + 1}"</h3>
    <p class="why">{explain(@in_a[0], @in_b[0])}</p>
    <div class="line" role="img" aria-label="Each phrase's place among the scrambled numbers">
      <Lane trace={trace} side={:a} ranked={@in_a} end={@end}/>
      <Lane trace={trace} side={:b} ranked={@in_b} end={@end}/>
      <div class="ends">
        <small>"0"</small>
        <small>"Each tick is a phrase. Gray ones are in both."</small>
        <small>{number_text(@end)}</small>
      </div>
    </div>
    <div class="two-up">
      <Leaders trace={trace} side={:a} ranked={@in_a} on.locate={on.locate(value)}/>
      <Leaders trace={trace} side={:b} ranked={@in_b} on.locate={on.locate(value)}/>
    </div>
  </div>
}

fn explain(from_a: Ranked, from_b: Ranked) -> Text {
  if from_a.phrase == from_b.phrase {
    "They agree, because the smallest number belongs to “{from_a.phrase}”, which both have."
  } else if from_a.scrambled == from_b.scrambled {
    "They agree by a fluke: “{from_a.phrase}” and “{from_b.phrase}” happen to have the same number."
  } else if from_a.scrambled < from_b.scrambled {
    "They differ, because the smallest number belongs to “{from_a.phrase}”, which only A has."
  } else {
    "They differ, because the smallest number belongs to “{from_b.phrase}”, which only B has."
  }
}

// The ticks stay in one order, so that each glides to its new place when the scrambling changes.
view Lane(trace: Trace, side: Side, ranked: [Ranked], end: u32) {
  live shown = ranked.filter(it => it.scrambled <= end).sorted_by(it => it.phrase[..])

  <div class="lane">
    <Letter side={side}/>
    <div>
      for tick in @shown {
        <i
          class.kept={tick.phrase == ranked[0].phrase}
          data-side={if trace.shares(tick.phrase) { "both" } else { side.name }}
          style.left="{(100.0 * F64(tick.scrambled) / F64(end)).round_to(2)}%"
        ></i>
      }
    </div>
  </div>
}

view Leaders(trace: Trace, side: Side, ranked: [Ranked], on.locate: Spot) {
  fn locate(phrase: Str) {
    if spots.find(trace, side, phrase) is some(spot) { on.locate(spot) }
  }

  <div class="leaders" data-side={side}>
    <h4><Letter side={side}/>"keeps {number_text(ranked[0].scrambled)}"</h4>
    <ol>
      for leader in ranked[..min(leaders_shown, ranked.size)] {
        <li>
          <span class="number">{number_text(leader.scrambled)}</span>
          <button
            class="link"
            aria-label="Find “{leader.phrase}” in {side.letter}"
            on.click={locate(leader.phrase)}
          >
            {leader.phrase}
          </button>
          <Holders trace={trace} side={side} phrase={leader.phrase}/>
        </li>
      }
    </ol>
  </div>
}
