test "a paste is split at lines of three dashes, and blank parts are dropped" {
  expect from_paste("---\r\n One\r\ntwo \r\n --- \r\n\r\n---\nThree --- four\n-----\nfive\n---")
    == [
      Sample { title: "One", text: "One\ntwo" },
      Sample { title: "Three --- four", text: "Three --- four\n-----\nfive" },
    ]
  expect from_paste(" \n ") == []
}

test "a line of dashes still splits a paste when it has a no-break space after it" {
  expect from_paste("One\n---\u{a0}\nTwo").map(sample => copy sample.text) == ["One", "Two"]
}

test "a long first line is shortened for the title" {
  expect title_for("é".repeat(60)) == "{"é".repeat(47)}…"
  expect title_for(" \n") == "Untitled"
}

test "a memo's title isn't part of its text" {
  expect memos.size == 24
  expect memos.last() == Sample { title: "Margin note", text: "Approved." }
}
