// A chart of how likely a pair is to share a bucket, with this pile's pairs on it.
import ./buckets
import ./desk
import ./parts { chance_text }
import ./report { Outcome }
import ./settings { Banding }

// The plot's size, in the drawing's own units.
const width = 400
const height = 200

pub view Odds() {
  live banding = desk.settings.banding
  live threshold = desk.settings.threshold

  <section class="odds">
    <h2>"The odds of meeting in a bucket"</h2>
    <p class="lede">
      "A pair that's right at your threshold is caught "
      <b>{chance_text(F64(@threshold) / 100.0, @banding)}</b>
      " of the time. More bands mean fewer misses, and more numbers in a band mean fewer false "
      "leads."
    </p>
    <figure class="panel">
      <svg
        viewBox="-42 -24 {width + 60} {height + 66}"
        role="img"
        aria-label="The chance of meeting in a bucket, by the share of phrases"
      >
        <Axes/>
        <polygon
          data-outcome="false_lead"
          points="{curve(0, @threshold, @banding)} {x_of(@threshold)},{height}"
        />
        <polygon
          data-outcome="missed"
          points="{curve(@threshold, 100, @banding)} {x_of(@threshold)},0"
        />
        <polyline points={curve(0, 100, @banding)}/>
        <line class="threshold" x1={x_of(@threshold)} x2={x_of(@threshold)} y1="-8" y2={height}/>
        <text x={x_of(@threshold.clamp(5, 92))} y="-12" text-anchor="middle">"Your threshold"</text>
        <Dots/>
      </svg>
      <figcaption class="muted">
        "Dots are your pairs: along the top if they met, and along the bottom if they didn't. The "
        "red area is the risk of a miss, and the amber area the risk of a false lead."
      </figcaption>
    </figure>
  </section>
}

view Axes() {
  for percent in 0..=100 by 25 {
    y = height - percent * height / 100
    <line class="grid" x1="0" x2={width} y1={y} y2={y}/>
    <text x="-9" y={y + 4} text-anchor="end">"{percent}%"</text>
    <text x={x_of(percent)} y={height + 20} text-anchor="middle">"{percent}%"</text>
  }
  <text x={width / 2} y={height + 38} text-anchor="middle">"Share of phrases in common"</text>
}

// Pairs with the same share and outcome have one dot between them.
view Dots() {
  live marks = Set.of(desk.pairs.map(pair => (pair.overlap.percent(), pair.outcome))).keys()

  for mark in @marks key mark {
    (percent, outcome) = mark
    <circle data-outcome={outcome} cx={x_of(percent)} cy={y_of(outcome)} r="4.5"/>
  }
}

fn x_of(percent: Int) -> Int { percent * width / 100 }

fn y_of(outcome: Outcome) -> Int {
  if outcome is :found | :false_lead { 0 } else { height }
}

fn curve(from: Int, to: Int, banding: Banding) -> Text {
  List
    .filled_by(to - from + 1, step => {
      chance = buckets.chance_of_sharing(F64(from + step) / 100.0, banding)
      "{x_of(from + step)},{(F64(height) * (1.0 - chance)).to_fixed(1)}"
    })
    .join(" ")
}
