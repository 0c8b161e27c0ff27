// Lists what thinning would set aside, since a near duplicate may hold the one change that matters.
import ./desk
import ./parts { pair_link }
import ./thinning

pub view Losses() {
  live stand_ins = thinning.stand_ins(desk.findings, desk.pile.choices)
  live count = @stand_ins.count(stand_in => stand_in is not none)

  <section class="losses" tabindex="-1">
    <h2>"Thinning would set aside {@count} of {desk.pile.documents.size} documents"</h2>
    <p class="lede">
      "A document goes if it was found to be a near duplicate of one that stays, which is your "
      "newest choice or else the earliest. Check what's different first, since one changed figure "
      "can be the story."
    </p>
    if @count > 0 {
      <ul class="panel" tabindex="0">
        for at, stand_in in @stand_ins key at {
          if stand_in is some(kept) { <Loss kept={kept} lost={at}/> }
        }
      </ul>
    }
    if not desk.pile.choices.is_empty() {
      <button class="forget" on.click={desk.forget_choices()}>"Forget my choices"</button>
    }
  </section>
}

view Loss(kept: Size, lost: Size) {
  live staying = desk.findings.document(kept)
  live going = desk.findings.document(lost)

  <li>
    <div>
      <b>{@going.name()}</b>
      <small>
        "keeping {@staying.name()}"
        if desk.pile.choices.has(@staying.id) { " (your choice)" }
      </small>
    </div>
    // Identical wording isn't enough, since it leaves out the difference between >5 and <5.
    if @staying.text == @going.text {
      <span class="muted">"Exact copy"</span>
    } else {
      <a
        href={pair_link(desk.findings, desk.findings.pair(kept, lost), stage: :exact)}
        aria-label="What's different in {@going.name()}"
      >
        "What's different"
      </a>
    }
    <button
      class="small"
      aria-label="Keep this one instead: {@going.name()}"
      on.click={desk.keep_instead(@going.id)}
    >
      "Keep this one instead"
    </button>
  </li>
}
