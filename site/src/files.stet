// The rules for taking a file: how it's read, how large it may be, and why it's refused.
import unicode
import ./documents { Refusal, Sample, max_document_bytes }
import ./mail { max_email_bytes }

const web_page_endings: List<Text> = [".html", ".htm", ".xhtml", ".mht", ".mhtml"]

// How a file of RTF, PDF or HTML begins, in lower case.
const markup_starts: List<Text> = [`{\rtf`, "%pdf-", "<!doctype html", "<html"]

// Why a file gives no document.
pub type Unfit = too_long | not_plain_text | web_page | email_too_large | bad_email(mail.Flaw)

pub fn Unfit.explain(self, name: Str) -> Text {
  reason = match self {
    :too_long => return Refusal.too_long(name).explain()
    :not_plain_text => "isn't plain UTF-8 text"
    :web_page => "is a web page"
    :email_too_large => "is over {max_email_bytes / 1_000_000} MB"
    :bad_email(:no_plain_body) => "has no plain-text body"
    :bad_email(:partly_html) => "has part of its message only in HTML"
    :bad_email(:undecodable) => "has a body that can't be decoded"
  }

  "“{name}” {reason}, so copy its words and paste them."
}

// A file's name says how it's read, and a huge one is refused before that.
pub fn sample_of(file: File) -> Sample fails Unfit {
  name = Files.name(file)

  // A page may begin in any number of ways, so its name is the surer sign.
  if web_page_endings.any(ending => has_ending(name, ending)) { fail Unfit.web_page }
  if has_ending(name, ".eml") {
    if Files.size(file) > max_email_bytes { fail Unfit.email_too_large }
    return from_email(name, await Files.read_bytes(file) else fail Unfit.bad_email(:undecodable))
  }

  if Files.size(file) > max_document_bytes { fail Unfit.too_long }
  from_text(name, await Files.read_text(file) else fail Unfit.not_plain_text)
}

fn has_ending(name: Str, ending: Str) -> Bool { name.lower_ascii().ends_with(ending) }

// The limit on a document applies to the body, once it's decoded.
pub fn from_email(name: Str, bytes: [u8]) -> Sample fails Unfit {
  sample = mail.to_sample(name, bytes) catch flaw { fail Unfit.bad_email(flaw) }
  if sample.text.size > max_document_bytes { fail Unfit.too_long }
  sample
}

// Refuses a file that reads as UTF-8 but isn't plain text. Formatting codes would count as
// words, and so would each letter of UTF-16, which has zero bytes between them.
fn from_text(name: Str, text: Str) -> Sample fails Unfit {
  lowered = unicode.trim(text).lower_ascii()
  if text.has('\0') or markup_starts.any(start => lowered.starts_with(start)) {
    fail Unfit.not_plain_text
  }

  Sample { title: name, text }
}
