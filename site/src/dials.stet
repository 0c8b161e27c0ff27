// The settings, which stay beside every screen.
import icons { Icon }
import ./desk
import ./report { Outcome }
import ./settings { Banding, Settings }

pub view Dials() {
  // This only matters on a narrow screen, where the settings are folded away.
  var is_open = false

  live current = desk.settings
  live banding = @current.banding

  fn regroup(regrouped: Banding) {
    desk.set_settings(Settings { ..@current, banding: regrouped })
  }

  fn scramble_again() {
    desk.set_settings(Settings { ..@current, draw: @current.draw % settings.max_draw + 1 })
  }

  <aside class="dials" class.open={@is_open} aria-label="Settings">
    <h2>"Settings"</h2>
    <button class="fold" aria-expanded={@is_open} on.click={@is_open = not @is_open}>
      <Icon name={icons.sliders_horizontal}/>"Settings"
    </button>
    <div class="knobs">
      if not desk.passages.is_empty() {
        <label class="ignoring">
          <input
            type="checkbox"
            role="switch"
            checked={desk.is_ignoring}
            on.change={desk.switch_ignoring(checked)}
          />
          "Ignore passages"
        </label>
      }
      <Dial
        label="Threshold"
        reading="{@current.threshold}%"
        hint="The share of their phrases that near duplicates have in common."
        setting={@current.threshold}
        most={100}
        on.turn={desk.set_settings(Settings { ..@current, threshold: value })}
      />
      <Dial
        label="Words in a phrase"
        reading="{@current.phrase_length}"
        hint="With longer phrases, each small edit counts for more."
        setting={@current.phrase_length}
        most={settings.max_phrase_length}
        on.turn={desk.set_settings(Settings { ..@current, phrase_length: value })}
      />
      <Dial
        label="Bands"
        reading="{@banding.bands}"
        hint="Each band is another chance to share a bucket."
        setting={@banding.bands}
        most={settings.max_bands}
        on.turn={regroup(Banding { ..@banding, bands: value })}
      />
      <Dial
        label="Numbers in a band"
        reading="{@banding.size}"
        hint="All of them must agree, so more is stricter."
        setting={@banding.size}
        most={settings.max_band_size}
        on.turn={regroup(Banding { ..@banding, size: value })}
      />
      <div class="luck">
        <button on.click={scramble_again()}><Icon name={icons.dices}/>"Scramble again"</button>
        <small>
          "This is draw {@current.draw.with_commas()}. Another shows how much was luck."
        </small>
      </div>
      <Running/>
      <button
        class="link"
        disabled={@current == Settings {}}
        on.click={desk.set_settings(Settings {})}
      >
        "Reset the settings"
      </button>
    </div>
  </aside>
}

// The whole pile's scores, so that tuning for one pair doesn't quietly lose others.
view Running() {
  <ul class="running" aria-label="Scores for the whole pile">
    for outcome in Outcome.all if outcome != :passed_over {
      <li data-outcome={outcome}>
        {outcome.plural} " " <b>{desk.count(outcome).with_commas()}</b>
      </li>
    }
  </ul>
}

view Dial(label: Str, reading: Str, hint: Str, setting: Int, most: Int, on.turn: Int) {
  <label class="dial">
    <span>{label} <b>{reading}</b></span>
    <input
      type="range"
      aria-label={label}
      min="1"
      max={most}
      value={setting}
      on.input={on.turn(value)}
    />
    <small>{hint}</small>
  </label>
}
