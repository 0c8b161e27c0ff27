import random
import ./helpers { readings_of }
import ./words { wording }

fn offered(texts: [Text], listed: [Text]) -> List<(Text, Int)> {
  suggest(readings_of(texts), listed.map(text => Pattern(wording(text))))
    .map(it => (copy it.text, Int(it.documents)))
}

const eight = "One two three four, five six seven eight."

test "a paragraph needs 8 words and 3 documents, and a document counts once" {
  expect offered([eight, eight.upper_ascii(), "Hi\n\n{eight}\n\n{eight}"], []) == [(eight, 3)]
  expect offered([eight, "{eight}\n\n{eight}"], []) == []
  expect offered(List.filled(3, "One two three four five six seven"), []) == []
  expect offered([], []) == [] and offered(["", "\n", "\n\n"], []) == []
}

test "a line that looks blank divides paragraphs, and no other line does" {
  gap = each("\n\n", "\r\n\r\n", "\n \t\n", "\n\u{a0}\u{200b}\n", "\n\n\n")
  expect offered(List.filled(3, "Café{gap} {eight}{gap}Bye{gap}"), []) == [(eight, 3)]
  for joint in ["\n", "\r\n", "\n-- \n"] {
    expect offered([eight, eight, "Hi{joint}{eight}"], []) == []
  }
}

test "a paragraph is left out if it's inside one listed passage, but not if it has one inside it" {
  texts: List<Text> = List.filled(3, eight)
  expect offered(texts, ["zero {eight} nine"]) == [] and offered(texts, [eight]) == []
  expect offered(texts, ["one two three four", "five six seven eight"]) == [(eight, 3)]
}

// With two words to choose from, paragraphs share many phrases, and often tie.
test "suggestions match a plain model" (seed: u32) {
  var rng = random.new(seed)
  stock = List.filled_by(10, _ => {
    List.filled_by(rng.between(7, 11), _ => if rng.chance(0.8) { "a" } else { "ab" }).join(" ")
  })

  piles = List.filled_by(
    rng.between(3, 9),
    _ => List.filled_by(rng.below(9), _ => copy stock[rng.below(10)]),
  )
  listed = List.filled_by(rng.below(3), _ => "{stock[rng.below(10)]} {stock[rng.below(10)]}")

  left = Set.of(piles.flatten()).keys().filter(paragraph => {
    paragraph.words().list().size >= 8 and not listed.any(it => " {it} ".contains(" {paragraph} "))
  })

  var expected = List<(Text, Int)>()
  for documents in reverse 3..10 {
    for size in reverse 8..12 {
      for paragraph in left {
        if piles.count(it => it.has(paragraph)) == documents
            and paragraph.words().list().size == size {
          expected.push((copy paragraph, documents))
        }
      }
    }
  }

  expect offered(piles.map(paragraphs => paragraphs.join("\n\n")), listed)
    == expected.first_items(5)
}

// Searching the whole list for each paragraph would take hundreds of millions of steps.
test "a full list that contains thousands of repeated paragraphs still leaves the last one" {
  set_time_limit(120s)
  listed = List.filled_by(20, passage => {
    List.filled_by(300, n => "a a a a a a a a p{passage} n{n}").join("\n\n")
  })

  texts = (listed + [eight]).flat_map(text => List.filled(3, text))
  expect offered(texts, listed) == [(eight, 3)]
}
