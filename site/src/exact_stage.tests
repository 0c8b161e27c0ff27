import random
import test_tabs { BrowserTab, css, open_tab }
import ./helpers { add_documents, edit_text, ignore, open_pile }
import ./words { wording }

with test_tabs

test "the exact count is set against the threshold" {
  tab = open_tab("/?show=pair&a=1&b=3&stage=exact")
  expect tab.texts(css(".tally li")) == ["63 in both", "13 only in A", "21 only in B"]
  expect tab.texts(css(".tally figcaption"))
    == ["63 of 97 phrases shared (64%). Your threshold of 50% takes 49, so the pair meets it."]

  tab.type("Threshold", "70")
  expect tab.texts(css(".tally figcaption"))
    == ["63 of 97 phrases shared (64%). Your threshold of 70% takes 68, so the pair is 5 short."]
  for (side, count) in [("both", 63), ("a", 13), ("b", 21)] {
    expect tab.attribute(css(".bar [data-side={side}]"), "style") == "flex-grow: {count};"
  }

  expect tab.attribute(css(".bar i"), "style") == "left: 70%;"
}

test "the differing words are highlighted in the document that has them" {
  tab = open_tab("/?show=pair&a=1&b=2&stage=exact")
  expect tab.texts(css("[data-side=a] mark")) == ["deep cracks", "heavy", "not", "closed"]
  expect tab.texts(css("[data-side=b] mark")) == ["ordinary wear", "some", "watched"]
}

test "identical wording has no highlights, until every character is compared" {
  tab = open_tab("/?show=pair&a=8&b=9&stage=exact")
  expect tab.is_visible("Only capitals, spacing, punctuation or symbols differ")
    and tab.count(css("mark, ins")) == 0
  tab.click("Compare every character")
  expect tab.texts(css("ins")).join(" ").contains("SAFETY")
}

fn open_exact_check(first: Str, second: Str) -> BrowserTab {
  tab = open_pile([first, second])
  tab.visit("/?show=pair&a=1&b=2&stage=exact")
  tab
}

test "a changed minus or currency sign lowers the share, and is all that's highlighted" {
  (amount, tally, marks) = each(
    ("-$500", "7 of 12 phrases shared (58%).", "-"),
    ("€500", "6 of 12 phrases shared (50%).", "$ €"),
  )

  tab = open_exact_check(
    "The fund closed the year at $500 after all fees",
    "The fund closed the year at {amount} after all fees",
  )
  expect tab.texts(css(".tally b")) == [tally]
  expect tab.texts(css("mark")).join(" ") == marks
}

test "a figure that lost its decimal point is highlighted" {
  tab = open_exact_check(
    "The lead level was .5 parts per billion",
    "The lead level was 5 parts per billion",
  )
  expect tab.texts(css(".tally b")) == ["3 of 9 phrases shared (33%)."]
  expect tab.texts(css("mark")) == [".5", "5"]
}

test "an added sentence is highlighted whole, whichever mark ends it" {
  (first, second, shared, added) = each(
    (
      "Is it safe for cars?",
      "Is it safe for buses? Is it safe for cars?",
      "3 of 6 phrases shared (50%).",
      "Is it safe for buses",
    ),
    ("桥已关闭。", "桥已开放。桥已关闭。", "2 of 6 phrases shared (33%).", "桥已开放"),
    (
      "We paid. Close the span!",
      "We paid. Close the road! Close the span!",
      "3 of 6 phrases shared (50%).",
      "Close the road",
    ),
  )

  tab = open_exact_check(first, second)
  expect tab.texts(css(".tally b, .stepper b, mark")) == [shared, "1 difference", added]
}

test "a hyphen in a name or a range isn't a minus, nor an abbreviation's period a decimal point" {
  tab = open_exact_check(
    "COVID-19 costs for 2025-2026 rose 5%-10%, says memo No.5",
    "covid 19 costs for 2025 2026 rose 5 % 10 % says memo no 5",
  )
  expect tab.texts(css(".tally b")) == ["13 of 13 phrases shared (100%)."]
  expect tab.is_visible("Only capitals, spacing, punctuation or symbols differ")
}

test "copies that were retyped with other apostrophes, minuses and digits share every phrase" {
  copies: List<Text> = [
    "It's down to -1.5 today",
    "It‘s down to −１．５ today",
    "Itʼs down to –1.5 today",
  ]
  at = each(0..3)
  tab = open_exact_check(copies[at], copies[(at + 1) % 3])
  expect tab.texts(css(".tally b")) == ["4 of 4 phrases shared (100%)."]
  expect tab.is_visible("Only capitals, spacing, punctuation or symbols differ")
}

test "both counts of a long pair's phrases have their commas" {
  set_time_limit(120s)
  common = List.filled_by(4997, n => "w{n}").join(" ")
  tab = open_exact_check("{common} a b c", "{common} d e f")
  expect tab.texts(css(".tally b")) == ["4,995 of 5,001 phrases shared (99%)."]
}

fn counts(tab: BrowserTab) -> List<Text> { tab.texts(css(".tally b, .nothing-ignored b")) }

test "a footer in the middle of a sentence is struck through, and the pair is no exact copy" {
  tab = open_pile([
    "The bridge is not safe for school buses.",
    "The bridge is not CITY OF PORT ALDER: CONFIDENTIAL safe for school buses. City of Port Alder, confidential.",
  ])
  ignore(tab, "City of Port Alder confidential")
  expect tab.texts(css(".listed small")) == ["In 1 document"]
  tab.click("Results")
  tab.click(css(".losses a", text: "What's different"))
  expect (tab.value("Document A"), tab.value("Document B")) == ("1", "2")
  expect tab.texts(css(".sheet s"))
    == ["CITY OF PORT ALDER: CONFIDENTIAL", "City of Port Alder, confidential"]
  expect tab.count(css("mark")) == 0 and tab.count(css(".ignored-key")) == 1
  expect counts(tab) == ["6 of 6 phrases shared (100%).", "4 of 15 phrases (26%)"]
  expect tab.is_visible("8 of 8 shared")
    and tab.is_visible("Only ignored passages, capitals, spacing, punctuation or symbols differ")

  tab.click("Compare every character")
  expect tab.texts(css("ins")).join(" ").contains("CITY OF PORT ALDER: CONFIDENTIAL")
}

test "passages that overlap are both ignored, in either order" {
  passages: List<Text> = ["not for public release", "public release until Friday"]
  first = each(0, 1)
  tab = open_pile([
    "Close the span today. Not for public release until Friday.",
    "Close the span today.",
  ])
  for at in [first, 1 - first] { ignore(tab, passages[at]) }
  tab.click("Results")
  expect tab.has_text(css(".ignored"), "6 words are ignored in 1 document.")
  tab.visit("/?show=pair&a=1&b=2&stage=exact")
  expect counts(tab)[0] == "2 of 2 phrases shared (100%)."

  tab.click("Documents")
  tab.click("Remove passage {2 - first}")
  tab.visit("/?show=pair&a=1&b=2&stage=exact")
  expect counts(tab)[0] == "2 of 4 phrases shared (50%)."
  expect tab.texts(css("mark")) == ["until Friday"]
}

test "closing up around one passage doesn't make a match for another" {
  tab = open_pile([
    "Please do not for internal use forward this memo",
    "Please do not forward this memo",
  ])
  ignore(tab, "for internal use")
  ignore(tab, "do not forward")
  expect tab.texts(css(".listed small")) == ["In 1 document", "In 1 document"]
  tab.visit("/?show=pair&a=1&b=2&stage=exact")
  expect tab.texts(css(".sheet s")) == ["for internal use", "do not forward"]
  expect counts(tab)[0] == "0 of 5 phrases shared (0%)."
}

test "a changed figure is all that's highlighted beside a passage that was listed earlier" {
  tab = open_tab("/?show=documents")
  ignore(tab, "Sent from my phone")
  tab.click("Remove all")
  add_documents(tab, [
    "The harbor road paving contract goes to Corvane Brothers for $480,000. Sent from my phone.",
    "The harbor road paving contract goes to Corvane Brothers for $840,000.",
  ])
  tab.visit("/?show=pair&a=1&b=2&stage=exact")
  expect counts(tab) == ["9 of 11 phrases shared (81%).", "9 of 15 phrases (60%)"]
  expect tab.texts(css("mark")) == ["480,000", "840,000"] and tab.is_visible("1 difference")
}

// Whether the current difference can be seen on one side, both in its sheet and in the window.
fn is_in_view(tab: BrowserTab, side: Str, window_height: Int) -> Bool {
  place = tab.bounding_box(css(".sheet[data-side={side}] .current"))
  paper = tab.bounding_box(css(".sheet[data-side={side}] p"))
  place.height > 0.0
    and max(paper.y, 0.0) <= place.y
    and place.y + place.height <= min(paper.y + paper.height, F64(window_height))
}

test "stepping brings each difference of two long documents into view on both sides" {
  set_time_limit(120s)
  (width, height) = each((1280, 720), (900, 600), (390, 740))
  first = List.filled_by(5000, n => "w{n + 1}").join(" ")
  tab = open_exact_check(first, first.replace("w2500", "changed").replace("w4900 ", ""))
  tab.resize(width, height)
  expect tab.texts(css(".stepper b")) == ["2 differences"]

  for (button, number) in [
    ("Next", 1), ("Next", 2), ("Next", 1), ("Previous", 2), ("Previous", 1),
  ] {
    tab.click(button)
    expect tab.texts(css(".stepper b")) == ["Difference {number} of 2"]
    expect tab.texts(css("mark.current"))
      == if number == 1 { ["w2500", "changed"] } else { ["w4900"] }
    expect is_in_view(tab, "a", height) and is_in_view(tab, "b", height)
    expect tab.bounding_box(button).y >= 0.0
  }
}

test "the count of differences follows the switch, and there's nothing to step to if there are none" {
  tab = open_pile(["One two three four five. Sent from my phone", "One two THREE for five"])
  ignore(tab, "Sent from my phone")
  tab.click("Ignore passages")
  tab.visit("/?show=pair&a=1&b=2&stage=exact")
  tab.click("Previous")
  expect tab.texts(css(".stepper b")) == ["Difference 2 of 2"]
  tab.click("Ignore passages")
  expect tab.texts(css(".stepper b")) == ["1 difference"] and tab.count(css(".current")) == 0

  edit_text(tab, "B", "One two three four five")
  expect tab.count(css(".stepper")) == 0
}

test "another pair starts with no difference current" {
  tab = open_tab("/?show=pair&a=1&b=2&stage=exact")
  tab.click("Previous")
  expect tab.texts(css(".stepper b")) == ["Difference 4 of 4"] and tab.count(css(".current")) == 2
  tab.type("Document B", "3. Bridge inspection, forwarded")
  expect tab.texts(css(".stepper b")) == ["5 differences"] and tab.count(css(".current")) == 0
}

const symbol_warning = "Symbols differ too, and may not be highlighted."

test "a changed sign gets a warning when a word differs too" {
  tab = open_exact_check(
    "On Monday the city said that lead in the school water was >5 parts per billion.",
    "On Tuesday the city said that lead in the school water was <5 parts per billion.",
  )
  for is_changed in [true, false] {
    expect counts(tab) == ["12 of 16 phrases shared (75%)."] and tab.is_visible("1 difference")
    expect tab.texts(css("mark")) == ["Monday", "Tuesday"]
    expect tab.is_visible(symbol_warning) == is_changed
    if is_changed {
      edit_text(tab, "B", tab.texts(css(".sheet p"))[1].replace("<", ">"))
    }
  }
}

test "a tick that's moved gets a warning, but a comma that's dropped doesn't" {
  (first, second, tally, warns) = each(
    ("☒ Approved ☐ Denied by the city council", "☐ Approved ☒ Denied by the city council", 4, true),
    ("✓ Approved Denied by the city council", "Approved ✓ Denied by the city council", 4, true),
    ("Approved, by the city council.", "APPROVED by the city council", 3, false),
  )

  tab = open_exact_check(first, second)
  expect counts(tab) == ["{tally} of {tally} phrases shared (100%)."]
  expect tab.count(css("mark")) == 0 and tab.is_visible(symbol_warning) == warns
  tab.click("Compare every character")
  expect tab.is_visible(symbol_warning) == warns
}

test "a changed sign gets a warning beside an ignored passage, but not one inside it" {
  only_ignored = "Only ignored passages, capitals, spacing, punctuation or symbols differ"
  tab = open_pile([
    "Lead was >5 parts per billion. Sent from my phone",
    "Lead was <5 parts per billion.",
  ])
  ignore(tab, "Sent from my phone")
  tab.visit("/?show=pair&a=1&b=2&stage=exact")
  expect counts(tab)[0] == "4 of 4 phrases shared (100%)."
  expect tab.is_visible(only_ignored) and tab.is_visible(symbol_warning)

  edit_text(tab, "B", "Lead was >5 parts per billion.")
  edit_text(tab, "A", "Lead was >5 parts per billion. Sent from + my phone")
  expect tab.is_visible(only_ignored) and not tab.is_visible(symbol_warning)
}

// This has 365 rows, each of a date and 24 readings. It was made by this Python script:
//
//     import datetime, random
//     random.seed(1)
//     rows = [str(datetime.date(2025, 1, 1) + datetime.timedelta(day)) + " "
//             + " ".join(str(random.randrange(100)) for hour in range(24)) for day in range(365)]
//     open("year.txt", "w").write("\n".join(rows))
const year: Str = embed "year.txt"

fn year_without(month: Str) -> Text {
  year.lines().filter(row => not row.starts_with("2025-{month}")).join("\n")
}

fn highlighted(tab: BrowserTab, side: Str) -> List<Text> {
  tab.texts(css("[data-side={side}] mark"))
}

test "a month that's cut from a year of readings is one difference" {
  set_time_limit(120s)
  (month, count) = each(("01", 837), ("06", 810))
  tab = open_exact_check(year, year_without(month))
  if month == "01" {
    expect counts(tab) == ["8,936 of 9,763 phrases shared (91%)."]
  }

  expect tab.texts(css(".stepper b")) == ["1 difference"]
  expect highlighted(tab, "a").map(text => wording(text).size) == [count]
  expect highlighted(tab, "a")[0].starts_with("2025-{month}-01 ")
  expect highlighted(tab, "b") == []
}

test "a reading that's changed can be picked out, though a month was cut too" {
  set_time_limit(120s)
  tab = open_exact_check(year, year_without("01").replace("2025-03-01 94 ", "2025-03-01 0 "))
  expect tab.texts(css(".stepper b")) == ["2 differences"]
  expect highlighted(tab, "a").map(text => wording(text).size) == [837, 1]
  expect highlighted(tab, "a")[1] == "94" and highlighted(tab, "b") == ["0"]
}

// The count came from the textbook table, which is too slow to run here.
test "two unlike documents of 40 KB are shown whole, with as few figures marked as can be" {
  set_time_limit(120s)
  var rng = random.new(1)
  texts = List.filled_by(2, _ => List.filled_by(20_000, _ => "{rng.below(10)}").join(" "))
  tab = open_exact_check(texts[0], texts[1])
  expect tab.texts(css(".sheet p")) == texts
  for side in ["a", "b"] {
    expect wording(highlighted(tab, side).join(" ")).size == 10_523
  }
}
