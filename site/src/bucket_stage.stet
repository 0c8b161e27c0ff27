// The third stage: the bucket that each document lands in, band by band.
import ./buckets
import ./desk
import ./parts { Letter, chance_text, number_text }
import ./settings { Banding, Settings }
import ./trace { Side, Trace }

const neighbors_shown = 8

pub view BucketStage(trace: Trace, on.open: Size) {
  live banding = trace.settings.banding

  <p class="lede">
    "Each signature is split into {describe(@banding)}, and each band's numbers are the label on a "
    "bucket. Documents that meet in any bucket get a closer look. The rest are never compared, "
    "which is what makes this fast."
  </p>
  <ol class="bands">
    for band in 0..@banding.bands {
      <Band trace={trace} band={band} on.open={on.open(value)}/>
    }
  </ol>
  <p class="muted">
    "A's numbers are on the left and B's on the right. Click a row to see where they came from. "
    "Other documents in a bucket are shown by number."
  </p>
  <Luck trace={trace}/>
}

fn describe(banding: Banding) -> Text {
  "{banding.bands.with_noun("band", "bands")} of {banding.size.with_noun("number", "numbers")}"
}

view Band(trace: Trace, band: Size, on.open: Size) {
  live size = trace.settings.banding.size
  live is_shared = trace.pair.shared_bands.has(band)

  <li class="band" class.shared={@is_shared}>
    <h3>
      "Band {band + 1} "
      <small>
        if @is_shared { "Same bucket" } else { "Different buckets" }
      </small>
    </h3>
    for index in band * @size..(band + 1) * @size {
      <button
        class="plain numbers"
        class.agrees={trace.agrees_at(index)}
        title="Look inside scrambling {index + 1}"
        on.click={on.open(index)}
      >
        <span data-side="a">{number_text(trace.a.signature[index])}</span>
        if trace.agrees_at(index) { " = " } else { " ≠ " }
        <span data-side="b">{number_text(trace.b.signature[index])}</span>
      </button>
    }
    <div class="buckets">
      if @is_shared {
        <Bucket trace={trace} band={band} sides={Side.all}/>
      } else {
        for side in Side.all { <Bucket trace={trace} band={band} sides={[side]}/> }
      }
    </div>
  </li>
}

// A bucket that has one or both of the pair in it, along with any other documents.
view Bucket(trace: Trace, band: Size, sides: [Side]) {
  live others = trace.neighbors(desk.findings, sides[0], band)

  <div class="bucket">
    for side in sides { <Letter side={side}/> }
    for other in @others[..min(neighbors_shown, @others.size)] {
      <abbr class="neighbor" title={other.title}>"{other.id}"</abbr>
    }
    if @others.size > neighbors_shown { <small>"+{@others.size - neighbors_shown}"</small> }
  </div>
}

view Luck(trace: Trace) {
  live banding = trace.settings.banding
  live chance = chance_text(trace.pair.overlap.share(), @banding)
  live is_mistake = trace.pair.outcome is :missed | :false_lead

  <div class="panel luck">
    <h3>"Was it luck?"</h3>
    <p>
      "With these bands, a pair that shares {trace.pair.overlap.percent()}% of its phrases meets "
      "in a bucket "
      <b>{@chance}</b> " of the time."
    </p>
    if @is_mistake
        and buckets.regrouping(trace.a.signature, trace.b.signature, @banding) is some(other) {
      <p class="remedy">
        "Split into {describe(other)}, the same signatures would "
        if trace.pair.outcome == :missed { "meet. " } else { "stay apart. " }
        <button
          class="small"
          on.click={desk.set_settings(Settings { ..desk.settings, banding: other })}
        >
          "Try that"
        </button>
      </p>
    }
  </div>
}
