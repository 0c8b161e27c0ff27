// Where documents come from: a paste, a file, or the made-up memos.
import unicode
import ./documents { Refusal, Sample }

const max_title_length = 48

// This is for the whole file, with its attachments.
pub const max_email_bytes = 10_000_000

// How a file of RTF, PDF or HTML begins, in lower case.
const markup_starts: List<Text> = [`{\rtf`, "%pdf-", "<!doctype html", "<html"]

const web_page_endings: List<Text> = [".html", ".htm", ".xhtml", ".mht", ".mhtml"]

const memo_file: Str = embed "memos.txt"

// In the file, a memo's first line is its title, which isn't part of its text.
pub const memos: List<Sample> = split(memo_file).map(part => {
  (title, text) = part.cut('\n')
  Sample { title, text: text else "" }
})

// Each document in a paste is named after its first line, which stays in its text.
pub fn from_paste(pasted: Str) -> List<Sample> {
  split(pasted).map(text => Sample { title: title_for(text), text })
}

// Why a file gives no document.
pub type Unfit =
  | too_long
  | not_plain_text
  | web_page
  | email_too_large
  | no_plain_body
  | partly_html
  | undecodable

pub fn Unfit.explain(self, name: Str) -> Text {
  advice = "so copy its words and paste them."
  match self {
    :too_long => Refusal.too_long(name).explain()
    :not_plain_text => "“{name}” isn't plain UTF-8 text, {advice}"
    :web_page => "“{name}” is a web page, {advice}"
    :email_too_large => "“{name}” is over {max_email_bytes / 1_000_000} MB, {advice}"
    :no_plain_body => "“{name}” has no plain-text body, {advice}"
    :partly_html => "“{name}” has part of its message only in HTML, {advice}"
    :undecodable => "“{name}” has a body that can't be decoded, {advice}"
  }
}

// A page may begin in any number of ways, so its name is the surer sign.
pub fn is_web_page(file_name: Str) -> Bool {
  web_page_endings.any(ending => file_name.lower_ascii().ends_with(ending))
}

// Refuses a file that reads as UTF-8 but isn't plain text. Formatting codes would count as
// words, and so would each letter of UTF-16, which has zero bytes between them.
pub fn from_file(name: Str, text: Str) -> Sample fails Unfit {
  lowered = unicode.trim(text).lower_ascii()
  if text.has('\0') or markup_starts.any(start => lowered.starts_with(start)) {
    fail Unfit.not_plain_text
  }

  Sample { title: name, text }
}

pub fn title_for(text: Str) -> Text {
  first_line = unicode.trim(trim_unseen(text).cut('\n').0)
  if first_line.is_empty() { "Untitled" } else { unicode.truncate(first_line, max_title_length) }
}

// Splits at each line that is just three dashes. A longer rule is left alone, since emails have
// those.
fn split(pasted: Str) -> List<Text> {
  var parts: List<Text> = [""]
  for line in pasted.lines() {
    if trim_unseen(line) == "---" { parts.push("") } else { parts[parts.size - 1].add("{line}\n") }
  }

  parts.map(part => Text(unicode.trim(part))).filter(part => not looks_blank(part))
}

pub fn looks_blank(text: Str) -> Bool { trim_unseen(text).is_empty() }

// Copied text often has no-break spaces, direction marks and the like at the ends of its lines.
fn trim_unseen(text: Str) -> Str {
  unicode.trim_where(text, char => char.is_space() or unicode.is_default_ignorable(char))
}
