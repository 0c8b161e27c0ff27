// Reads a saved email. Its document is just the plain-text body, as a mail program would show it.
import html
import unicode
import extra/mime { Part }
import ./blanks { looks_blank }
import ./documents { Sample }

// This is for the whole file, with its attachments.
pub const max_email_bytes = 10_000_000

const quote_marks = ascii_set(">")

// The HTML elements whose text isn't shown, and those that show something without any text.
const unseen_tags: List<Text> = ["title", "style", "script"]
const picture_tags: List<Text> = ["img", "svg", "video", "audio", "iframe", "object", "embed"]

// Why an email has no text to compare.
pub type Flaw = no_plain_body | partly_html | undecodable

pub fn to_sample(file_name: Str, bytes: [u8]) -> Sample fails Flaw {
  // After a blank first line, the headers would be read as the body.
  (message, problems) =
    mime.parse(bytes.trim_start(), mime.Limits { max_header_bytes: max_email_bytes })
  if problems.has(:too_many_parts) or has_broken_header(message) { fail Flaw.undecodable }

  // A message of one part isn't attached to itself, even if that part has a file name.
  attached =
    message.attachments().filter(part => part.start != message.start) + attached_pages(message)
  text = plain_body(message, attached)
  count = attached.size.with_noun("attachment", "attachments")
  Sample {
    title: if attached.is_empty() { file_name } else { "{file_name} ({count} not compared)" },
    text,
  }
}

// With no blank line before the body, there's no telling which lines are headers.
fn has_broken_header(message: Part) -> Bool {
  header = message.headers.raw
  not (message.is_multipart
    or message.body.is_empty()
    or header.ends_with("\n\n")
    or header.ends_with("\n\r\n"))
}

// A saved web page may be attached as a multipart, whose HTML extra/mime takes for the message's.
fn attached_pages(whole: Part) -> List<Part> {
  whole.parts.flat_map(group => {
    if not group.is_multipart { return [] }
    disposition = group.headers.get_text("content-disposition") else ""
    if not disposition.lower_ascii().starts_with("attachment") { return attached_pages(group) }
    listed = group.attachments()
    plain_and_html_parts(group).filter(part => is_html(part) and not is_among(part, listed))
  })
}

// The type that's passed is only a preference, for when there are several versions. HTML comes back
// too, wherever there's no plain version to take in its place.
fn plain_and_html_parts(whole: Part) -> List<Part> { whole.body_parts("text/plain") }

fn is_among(part: Part, others: [Part]) -> Bool { others.any(other => other.start == part.start) }

fn is_html(part: Part) -> Bool { part.headers.content_type() == "text/html" }

// A body may come in several pieces, as when a picture is between two paragraphs.
fn plain_body(message: Part, attached: [Part]) -> Text {
  var pieces = List<Text>()
  for part in message_parts(message, attached) {
    if is_blank(part) { continue }

    // If the message begins in HTML, any plain text after it is just a footer, such as a list adds.
    if is_html(part) {
      fail if pieces.is_empty() { Flaw.no_plain_body } else { Flaw.partly_html }
    }

    pieces.push(unicode.trim(shown_text(part)))
  }

  if pieces.is_empty() { fail Flaw.no_plain_body }
  pieces.join("\n\n")
}

// The plain and HTML parts that hold the message. Of several versions, it takes the last that's all
// in plain text, or else every one, so that HTML is only ever left out in favor of plain text.
fn message_parts(whole: Part, attached: [Part]) -> List<Part> {
  if is_among(whole, attached) { return [] }
  if not whole.is_multipart { return plain_and_html_parts(whole) }

  groups = whole.parts.map(part => message_parts(part, attached))
  if whole.headers.content_type() == "multipart/alternative"
      and groups.last_where(version => is_all_plain(version)) is some(version) {
    return version
  }

  groups.flat_map(group => group)
}

fn is_all_plain(version: [Part]) -> Bool {
  version.any(part => not is_html(part) and not is_blank(part))
    and version.all(part => not is_html(part) or is_blank(part))
}

// A part that can't be decoded may hold anything.
fn is_blank(part: Part) -> Bool {
  text = shown_text(part) catch _ { return false }
  if not is_html(part) { return looks_blank(text) }

  var is_unseen = false
  for token in html.tokenizer(text) {
    match token {
      :start(tag) if picture_tags.has(tag.name) => return false
      :start(tag) => is_unseen = unseen_tags.has(tag.name)
      :end(_) => is_unseen = false
      :text(words) if not is_unseen and not looks_blank(words) => return false
      else => {}
    }
  }

  true
}

fn shown_text(part: Part) -> Text {
  decoded = part.text_strict() catch _ { fail Flaw.undecodable }

  // UTF-16 that doesn't name its character set may pass for UTF-8 with zero bytes in it.
  if decoded.has('\0') { fail Flaw.undecodable }

  text = decoded.replace("\r\n", "\n")
  if not has_parameter(part, "format", "flowed") { return text }
  unflowed(text, drops_space: has_parameter(part, "delsp", "yes"))
}

fn has_parameter(part: Part, name: Str, value: Str) -> Bool {
  part.headers.param_lossy("content-type", name) is some(found)
    and found.equals_no_case_ascii(value)
}

// Joins the lines that the sender's program wrapped (RFC 3676), which extra/mime leaves to us. Such
// a line ends in a space, and goes on in the next if that has as many quote marks.
fn unflowed(text: Str, drops_space: Bool) -> Text {
  var shown = "", wrapped_depth: Size? = none
  for line in text.split('\n') {
    depth = line.bytes.skip(0, quote_marks)
    words = line[depth..].strip_prefix(" ") else line[depth..]
    is_signature_rule = words == "-- "
    if wrapped_depth != depth or is_signature_rule {
      shown.add(if depth == 0 { "\n" } else { "\n{line[..depth]} " })
    }

    is_wrapped = words.ends_with(" ") and not is_signature_rule
    shown.add(if is_wrapped and drops_space { words[..words.size - 1] } else { words })
    wrapped_depth = if is_wrapped { depth } else { none }
  }

  shown
}
