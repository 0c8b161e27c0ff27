// The first stage: the two texts, and a window that slides along them a word at a time.
import ./parts { Holders, Letter, number_text }
import ./ranking
import ./sheet { IgnoredKey, Sheet }
import ./signatures { phrase_number }
import ./spots { Spot }
import ./trace { Side, Trace }

const steps_shown = 5

pub view PhraseStage(trace: Trace, spot: Spot, on.move: Spot, on.open: Size) {
  <p class="lede">
    "Each document is cut into overlapping phrases of "
    "{trace.settings.phrase_length.with_noun("word", "words")}, and each phrase gets a number. "
    "Capitals and punctuation are ignored, so the same words always get the same number. A phrase "
    "that's repeated counts once."
  </p>
  <div class="panel">
    <Staircase trace={trace} spot={spot} on.move={on.move(value)}/>
    <Wins trace={trace} spot={spot} on.open={on.open(value)}/>
  </div>
  <IgnoredKey trace={trace}/>
  <div class="two-up">
    for side in Side.all {
      <HeatedText trace={trace} side={side} spot={spot} on.move={on.move(value)}/>
    }
  </div>
  <p class="muted">
    "The yellower a word, the more of its phrases the other document lacks. Click any word to see "
    "the phrase that starts there."
  </p>
}

// The phrases around the spot, each set one word further along than the last.
view Staircase(trace: Trace, spot: Spot, on.move: Spot) {
  live count = trace.version(spot.side).in_order.size
  live first = (spot.at - steps_shown / 2).clamp(0, max(0, @count - steps_shown))

  <div class="slider">
    <div class="segmented" role="group" aria-label="Document to slide along">
      for side in Side.all {
        <button
          aria-label="Slide along {side.letter}"
          aria-pressed={side == spot.side}
          on.click={on.move(Spot { ..spot, side })}
        >
          <Letter side={side}/>
        </button>
      }
    </div>
    <input
      type="range"
      aria-label="Word that the phrase starts at"
      min="1"
      max={@count}
      value={spot.at + 1}
      on.input={on.move(Spot { ..spot, at: value - 1 })}
    />
    <output>"From word {(spot.at + 1).with_commas()}"</output>
  </div>
  <ol class="staircase">
    for at in @first..min(@first + steps_shown, @count) {
      <Step trace={trace} from={@first} spot={Spot { ..spot, at }} is_current={at == spot.at}/>
    }
  </ol>
}

view Step(trace: Trace, from: Size, spot: Spot, is_current: Bool) {
  live phrase = spots.phrase_at(trace, spot)
  live passed = trace.version(spot.side).words[from..spot.at]

  <li aria-current={is_current}>
    <span class="indented">
      // The earlier words are there to take up room, so that each word lines up with its copies.
      <span class="passed" aria-hidden="true">
        for at, word in @passed key at { "{word.spelling} " }
      </span>
      <span class="phrase">{@phrase}</span>
    </span>
    <span class="number">{number_text(phrase_number(@phrase))}</span>
    <Holders trace={trace} side={spot.side} phrase={@phrase}/>
  </li>
}

// Leads forward from a phrase to the places that it has in the signature.
view Wins(trace: Trace, spot: Spot, on.open: Size) {
  live phrase = spots.phrase_at(trace, spot)
  live won = ranking.wins(trace, spot.side, @phrase)

  <p class="wins">
    if @won.is_empty() {
      "“{@phrase}” is never the smallest, so {spot.side.letter}'s signature leaves it out."
    } else {
      "“{@phrase}” gets into {spot.side.letter}'s signature under"
      for index in @won {
        " " <button class="small" on.click={on.open(index)}>"scrambling {index + 1}"</button>
      }
    }
  </p>
}

view HeatedText(trace: Trace, side: Side, spot: Spot, on.move: Spot) {
  live version = trace.version(side)
  live tiles = spots.tiles(trace, side)

  // The other document shows the same phrase, if it has it.
  live start = if side == spot.side {
    spot.at
  } else {
    spots.find(trace, side, spots.phrase_at(trace, spot))?.at
  }

  task keep_phrase_in_view {
    restart on @start

    await next_draw()

    // Scrolling the page too would pull the slider from under the pointer.
    sheet.scroll_to(side, "framed", 0.5, only_if_hidden: true)
  }

  <Sheet side={side} document={@version.entry.document}>
    {@version.text_before(@version.all_words, 0)}
    // Asking once for each run is much quicker to draw than asking for each word.
    for index, run in @tiles.chunks_by(tile => tile.at is none) key index {
      if run[0].at is some(first) {
        for offset, tile in run key offset {
          at = first + offset

          // The slider does the same for the keyboard, without a tab stop at every word.
          <span
            role="presentation"
            class="word"
            class.framed={@start is some(start) and start <= at < start + @version.entry.length}
            style.--heat="{tile.heat}%"
            on.click={on.move(Spot { side, at })}
          >
            {tile.word}
          </span>
          {tile.after}
        }
      } else {
        <s>{run[0].word}</s>
        {run[0].after}
      }
    }
  </Sheet>
}
