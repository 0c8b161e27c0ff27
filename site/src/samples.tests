test "a paste is split at lines of three dashes, and blank parts are dropped" {
  expect from_paste("---\r\n One\r\ntwo \r\n --- \r\n\r\n---\nThree --- four\n-----\nfive\n---")
    == [
      Sample { title: "One", text: "One\ntwo" },
      Sample { title: "Three --- four", text: "Three --- four\n-----\nfive" },
    ]
  expect from_paste(" \n ") == []
}

test "a line of dashes still splits a paste when it has a no-break space after it" {
  expect from_paste("One\n---\u{a0}\nTwo").map(sample => copy sample.text) == ["One", "Two"]
}

test "a long first line is shortened for the title" {
  expect title_for("é".repeat(60)) == "{"é".repeat(47)}…"
  expect title_for(" \n") == "Untitled"
}

test "a memo's title isn't part of its text" {
  expect memos.size == 24
  expect memos.last() == Sample { title: "Margin note", text: "Approved." }
}

table Unseen     | text: Str {
  space          | " "
  tab            | "\t"
  no_break_space | "\u{a0}"
  wide_space     | "\u{3000}"
  zero_width     | "\u{200b}"
  direction      | "\u{200f}"
  order_mark     | "\u{feff}"
}

table Body | text: Str            | title: Str {
  memo     | "Pay him\n\nFriday"  | "Pay him"
  ruled    | "Hello\n----\n- - -" | "Hello"
  dashed   | "--- a\nb ---"       | "--- a"
  blank    | ""                   | ""
}

data Part { before: List<Unseen>, body: Body, after: List<Unseen> }

fn Part.around(self, text: Str) -> Text {
  "{@before.map(it => it.text).join("")}{text}{@after.map(it => it.text).join("")}"
}

test "a paste is read as it looks, whatever can't be seen in it" (parts: List<Part>) {
  // Each document comes after a line that looks empty, and before one that looks like the dashes.
  pasted = parts.map(part => "{part.around("")}\n{part.body.text}\n{part.around("---")}\n").join("")
  expected = parts.map(part => part.body).filter(body => body != :blank)
  found = from_paste(pasted)
  expect found.map(sample => copy sample.title) == expected.map(body => Text(body.title))
  for at, sample in found { expect sample.text.ends_with(expected[at].text) }
}
