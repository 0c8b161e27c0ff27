// The samples in a paste, and the made-up memos.
import unicode
import ./blanks { looks_blank, trim_unseen }
import ./documents { Sample }

const max_title_length = 48

const memo_file: Str = embed "memos.txt"

// In the file, a memo's first line is its title, which isn't part of its text.
pub const memos: List<Sample> = split(memo_file).map(part => {
  (title, text) = part.cut('\n')
  Sample { title, text: text else "" }
})

// Each document in a paste is named after its first line, which stays in its text.
pub fn from_paste(pasted: Str) -> List<Sample> {
  split(pasted).map(text => Sample { title: title_for(text), text })
}

pub fn title_for(text: Str) -> Text {
  first_line = unicode.trim(trim_unseen(text).cut('\n').0)
  if first_line.is_empty() { "Untitled" } else { unicode.truncate(first_line, max_title_length) }
}

// Splits at each line that is just three dashes. A longer rule is left alone, since emails have
// those.
fn split(pasted: Str) -> List<Text> {
  var parts: List<Text> = [""]
  for line in pasted.lines() {
    if trim_unseen(line) == "---" { parts.push("") } else { parts[parts.size - 1].add("{line}\n") }
  }

  parts.map(part => Text(unicode.trim(part))).filter(part => not looks_blank(part))
}
