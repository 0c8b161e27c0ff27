// One pair's way through the stages, which can be walked forward and back.
import icons { Icon }
import widgets/tabs
import ./bucket_stage { BucketStage }
import ./exact_stage { ExactStage }
import ./parts { Verdict }
import ./phrase_stage { PhraseStage }
import ./signature_stage { SignatureStage }
import ./spots { Spot }
import ./trace { Stage, Trace }

pub view Trail(trace: Trace, edit stage: Stage) {
  // A change of settings can leave these out of range, so the stages get the nearest that fits.
  var wanted_spot = spots.first_difference(trace)
  var wanted_index: Size = 0

  live spot = spots.nearest(trace, @wanted_spot)
  live index = min(@wanted_index, trace.settings.banding.scramblings() - 1)

  // The control that was pressed may go with its stage, so the focus moves to the new stage.
  fn go_to(next: Stage) {
    @stage = next
    Window.focus("trail")
    Window.scroll_into_view("finding")
  }

  fn show_phrase(found: Spot) {
    @wanted_spot = found
    go_to(:phrases)
  }

  fn show_scrambling(place: Size) {
    @wanted_index = place
    go_to(:signatures)
  }

  <div class="trail" id="trail" tabindex="-1">
    <p class="finding" id="finding" role="status">
      <Verdict outcome={trace.pair.outcome}/> " {explain(trace)}"
    </p>
    <tabs.Tabs
      id="stages"
      class="stages"
      aria-label="Stages"
      items={Stage.all}
      selected={@stage}
      on.select={@stage = value}
    >
      view label(tab) {
        <b>"{Int(tab) + 1}. {tab.label}"</b>
        <small>{summary(trace, tab)}</small>
      }
    </tabs.Tabs>
    <tabs.Panel id="stages" class="stage">
      match @stage {
        :phrases => <PhraseStage
          trace={trace}
          spot={@spot}
          on.move={@wanted_spot = value}
          on.open={show_scrambling(value)}
        />
        :signatures => <SignatureStage
          trace={trace}
          index={@index}
          on.pick={@wanted_index = value}
          on.locate={show_phrase(value)}
        />
        :buckets => <BucketStage trace={trace} on.open={show_scrambling(value)}/>
        :exact => <ExactStage trace={trace}/>
      }
    </tabs.Panel>
    <Steps stage={@stage} on.step={go_to(value)}/>
  </div>
}

view Steps(stage: Stage, on.step: Stage) {
  <footer class="row">
    if Stage.all.get(Int(stage) - 1) is some(previous) {
      <button on.click={on.step(previous)}>
        <Icon name={icons.arrow_left}/>"Back: {previous.label}"
      </button>
    }
    if Stage.all.get(Int(stage) + 1) is some(next) {
      <button class="primary end" on.click={on.step(next)}>
        "Next: {next.label}"<Icon name={icons.arrow_right}/>
      </button>
    }
  </footer>
}

fn summary(trace: Trace, stage: Stage) -> Text {
  match stage {
    :phrases => "{trace.a.entry.phrases.size.with_commas()} in A, {trace.b.entry.phrases.size.with_commas()} in B"
    :signatures => "{trace.agreements()} of {trace.settings.banding.scramblings()} agree"
    :buckets => "{trace.pair.shared_bands.size} of {trace.settings.banding.bands} shared"
    :exact => "{trace.pair.overlap.percent()}% shared"
  }
}

fn explain(trace: Trace) -> Text {
  overlap = trace.pair.overlap
  share = "{overlap.percent()}% of their phrases"
  threshold = "your {trace.settings.threshold}%"
  buckets = trace.pair.shared_bands.size.with_noun("bucket", "buckets")
  match trace.pair.outcome {
    :found => "They met in {buckets}, and share {share}, which meets {threshold}."
    :missed => "They share {share}, which meets {threshold}, but they never met in a bucket."
    :false_lead => "They met in {buckets}, but share only {share}, which is under {threshold}."
    :passed_over => "They never met in a bucket, and share {share}, which is under {threshold}."
  }
}
