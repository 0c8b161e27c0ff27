// The first screen: how the buckets did on the whole pile.
import ./board { Board }
import ./desk
import ./losses { Losses }
import ./odds { Odds }
import ./pair_table { EveryPair }
import ./report { Outcome }

// `to_passages` leads to the list of passages to ignore.
pub view Results(to_passages: Href) {
  if desk.is_ignoring or not desk.suggested.is_empty() {
    <div class="passage-notes">
      if desk.is_ignoring { <Ignored to_passages={to_passages}/> }
      if not desk.suggested.is_empty() {
        <p class="suggesting">
          "Several documents have the same paragraph, which can make them look alike. "
          <a href={to_passages}>
            "See {desk.suggested.size.with_noun("suggested passage", "suggested passages")} to ignore"
          </a>
        </p>
      }
    </div>
  }
  if desk.pairs.is_empty() {
    <p class="empty">
      "It takes two documents that are long enough to compare. "
      <a href="/?show=documents">"Add documents"</a>
    </p>
  } else {
    <Scoreboard/>
    <Board/>
    <div class="two-up beside"><Losses/><Odds/></div>
  }
  <TooShort/>
  if not desk.pairs.is_empty() { <EveryPair/> }
}

view Ignored(to_passages: Href) {
  live counts = desk.findings.corpus.ignored_counts()
  live words = @counts.sum(count => Int(count))

  <p class="ignored">
    "{@words.with_noun("word is", "words are")} ignored in "
    "{@counts.count(count => count > 0).with_noun("document", "documents")}. "
    <a href={to_passages}>"See the list"</a>
  </p>
}

view Scoreboard() {
  live leads = desk.count(:found) + desk.count(:false_lead)

  <section class="scoreboard">
    <h2>
      "The buckets picked {@leads.with_commas()} of {desk.pairs.size.with_noun("pair", "pairs")} "
      "for a closer look"
    </h2>
    <p class="lede">
      "A big dump has too many pairs to compare, so software takes a shortcut. It cuts each "
      "document into phrases, boils those down to a short signature, and only compares documents "
      "whose signatures land in the same bucket. Here every pair was also counted exactly, to see "
      "what the shortcut got wrong."
    </p>
    <div class="scores">
      <Score outcome={:found} meaning="Shared a bucket, and met your threshold."/>
      <Score outcome={:missed} meaning="Met your threshold, but never shared a bucket."/>
      <Score outcome={:false_lead} meaning="Shared a bucket, but fell short of your threshold."/>
    </div>
  </section>
}

view Score(outcome: Outcome, meaning: Str) {
  live count = desk.count(outcome)

  <div class="score" data-outcome={outcome}>
    <h3>
      <b>{@count.with_commas()}</b> " " if @count == 1 { {outcome.label} } else { {outcome.plural} }
    </h3>
    <p>{meaning}</p>
  </div>
}

view TooShort() {
  live too_short = desk.findings.corpus.too_short

  if not @too_short.is_empty() {
    <section class="too-short">
      <h2>"Too short to compare"</h2>
      <p class="lede">
        "A phrase takes {desk.settings.phrase_length.with_noun("word", "words")}, so these have no "
        "phrases, no signature and no bucket."
      </p>
      <ul>
        for short in @too_short key short.document.id {
          <li>
            <b>{short.document.name()}</b>
            <q>{short.document.text}</q>
            if short.ignored > 0 {
              <small>"{short.ignored.with_noun("word", "words")} ignored"</small>
            }
          </li>
        }
      </ul>
    </section>
  }
}
