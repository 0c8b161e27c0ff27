import codec
import json
import test_tabs { BrowserTab, css }
import ./files { from_email }
import ./helpers { Dropped, file_of, form_alerts, open_files, titles }
import ./model { SavedPile }
import ./words

const envelope = """
  Received: from mail.city.example by mx.paper.example with ESMTPS
  	for <desk@paper.example>; Fri, 8 Jan 2027 09:00:00 -0500
  From: Ann Lee <ann@city.example>
  To: The news desk <desk@paper.example>
  Date: Fri, 8 Jan 2027 09:00:00 -0500
  MIME-Version: 1.0

  """

const sentence = "The mayor’s office closed the bridge."

fn text_part(kind: Str, text: Str) -> Text { "Content-Type: text/{kind}; charset=utf-8\n\n{text}" }

fn base64_part(kind: Str, bytes: [u8]) -> Text {
  lines = bytes.chunks(57).map(chunk => codec.base64(chunk)).join("\n")
  "Content-Type: {kind}\nContent-Transfer-Encoding: base64\n\n{lines}"
}

fn multipart(kind: Str, parts: List<Text>) -> Text {
  body = parts.map(part => "--={kind}\n{part}\n").join("")
  "Content-Type: multipart/{kind};\n boundary=\"={kind}\"\n\nThis is MIME.\n{body}--={kind}--\n"
}

fn shares(tab: BrowserTab) -> List<Text> {
  tab.click("Results")
  tab.texts(css(".pair-table tbody td:nth-child(3)"))
}

test "unrelated emails aren't paired by their headers" with test_tabs {
  tab = open_files([
    file_of("lunch.eml", "{envelope}Subject: Lunch\n\nLunch is at noon on Friday.\n"),
    file_of("SPAN.EML", "{envelope}Subject: Span\n\nClose the north span today.\n"),
  ])
  expect titles(tab) == ["1. lunch.eml", "2. SPAN.EML"]
  expect shares(tab) == ["0 of 7"]
  expect tab.is_visible("Thinning would set aside 0 of 2 documents")
}

test "an encoded body matches a text file of the same words" with test_tabs {
  in_base64 = """
    Content-Type: text/plain; charset=UTF-8
    Content-Transfer-Encoding: base64

    VGhlIG1heW9y4oCZcyBvZmZpY2UgY2xvc2VkIHRoZSBicmlkZ2Uu
    """
  quoted = """
    Content-Type: text/plain; charset=windows-1252
    Content-Transfer-Encoding: quoted-printable

    The mayor=92s office clo=
    sed the bridge.
    """
  tab = open_files([
    file_of("a.eml", envelope + in_base64),
    file_of("b.eml", envelope + quoted),
    file_of("c.txt", sentence),
  ])
  expect tab.texts(css(".cards p")) == [sentence, sentence, sentence]
  expect shares(tab) == ["4 of 4", "4 of 4", "4 of 4"]
}

test "the HTML version and a large attachment are left out, and the title says so" with test_tabs {
  set_time_limit(120s)
  versions =
    multipart("alternative", [text_part("plain", sentence), text_part("html", "<p>{sentence}</p>")])
  pdf = base64_part("application/pdf; name=report.pdf", "%PDF-1.4\n\0".repeat(200_000))
  tab = open_files([
    file_of("report.eml", envelope + multipart("mixed", [versions, pdf])),
    file_of("c.txt", sentence),
  ])
  expect titles(tab) == ["1. report.eml (1 attachment not compared)", "2. c.txt"]
  expect shares(tab) == ["4 of 4"]
}

test "an email that can't be compared is refused by name, and nothing is added" with test_tabs {
  set_time_limit(120s)
  (part, reason) = each(
    (
      text_part("html", "<p>{sentence}</p>"),
      "has no plain-text body, so copy its words and paste them.",
    ),
    (
      text_part("plain", "word ".repeat(10_000)),
      "is too long. Cut it to 40 KB, or about 6,000 words.",
    ),
    (
      base64_part("text/plain; charset=utf-8", [255]),
      "has a body that can't be decoded, so copy its words and paste them.",
    ),
  )

  tab = open_files([file_of("c.txt", sentence), file_of("news.eml", envelope + part)])
  expect form_alerts(tab) == ["Nothing was added. “news.eml” {reason}"]
  expect titles(tab).size == 24
}

type Coding = bare | eight_bit | base64 | quoted | utf16 | flowed | flowed_mid_word

fn coded(coding: Coding, text: Str) -> Text {
  match coding {
    :bare => "\n{text}"
    :eight_bit => text_part("plain", text)
    :base64 => base64_part("text/plain; charset=utf-8", text.replace("\n", "\r\n"))
    :quoted => "Content-Transfer-Encoding: Quoted-Printable\n"
      + text_part("plain", text.bytes.map(byte => "={codec.hex([byte]).upper_ascii()}").join("=\n"))
    :utf16 => base64_part("TEXT/PLAIN; charset=\"UTF-16BE\"", text.to_utf16()
      .flat_map(unit => [u8(unit >> 8), u8.wrap(unit)]))
    :flowed => "Content-Type: text/plain; format=flowed\n\n"
      + wrapped(text, line => line.replace(" ", " \n"))
    :flowed_mid_word => "Content-Type: text/plain; format=Flowed; DelSp=Yes\n\n"
      + wrapped(text, line => line.chars.list().map(char => "{char}").join(" \n"))
  }
}

// Breaks each line as RFC 3676 says, so that each piece begins with its quote marks and a space.
fn wrapped(text: Str, broken: fn(Str) -> Text) -> Text {
  var lines = List<Text>()
  for line in text.lines() {
    marks = line[..line.bytes.skip(0, ascii_set(">"))]
    words = line.strip_prefix("{marks} ") else line
    for piece in broken(words).split('\n') { lines.push("{marks} {piece}") }
  }

  lines.join("\n")
}

table Layout  | title_end: Str {
  alone       | ""
  before_html | ""
  after_html  | ""
  after_file  | " (1 attachment not compared)"
  with_files  | " (3 attachments not compared)"
}

fn laid_out(layout: Layout, body: Str) -> Text {
  html = text_part("html", "<p>Other words</p>")
  notes = "Content-Disposition: inline; filename=notes.txt\n" + text_part("plain", "Some notes")
  forwarded = "Content-Type: message/rfc822\n\n{envelope}\nAn older email"
  damaged = "Content-Type: image/png\nContent-Transfer-Encoding: base64\n\n?!"
  match layout {
    :alone => body
    :before_html => multipart("alternative", [body, html])
    :after_html => multipart("alternative", [html, body])
    :after_file => multipart("mixed", [notes, body])
    :with_files =>
      multipart("mixed", [multipart("alternative", [body, html]), notes, forwarded, damaged])
  }
}

test "an email's text is what its author wrote, whatever its headers, encoding or attachments"
    with test_tabs {
  set_time_limit(120s)
  text = each(sentence, "From: Ann\n\n> It's -$1.50 = 桥\n>> Мост закрыт\n---\nNo=20way")
  headers = each(
    envelope,
    "From ann Fri Jan  8 09:00:00 2027\nTo: me\n",
    "\u{feff}Subject: =?utf-8?Q?caf=C3=A9?=\n",
    "\nTo: me\n",
  )

  var files = List<Dropped>(), expected = List<Sample>()
  for coding in Coding.all {
    for layout in Layout.all {
      for ending in ["\n", "\r\n"] {
        name = "{coding.name} {layout.name} {ending.size}.Eml"
        files.push(
          file_of(name, "{headers}{laid_out(layout, coded(coding, text))}\n".replace("\n", ending))
        )
        expected.push(Sample { title: name + layout.title_end, text })
      }
    }
  }

  tab = open_files(files)
  expect form_alerts(tab) == []
  tab.reload()
  saved = json.decode<SavedPile>(tab.stored(:session, "pile") else "")
  expect saved.documents.map(document => document.sample()) == expected
}

fn body_of(part: Str) -> Text { to_sample("a.eml", envelope + part).text }

test "any text has the same wording once it has been sent" (text: Text, layout: Layout) {
  // A file with a zero byte in its text is refused, which the test of decoding checks.
  sent = "Hello {text.replace("\0", "")}"
  coding = each(Coding.base64, Coding.quoted, Coding.utf16)
  expect words.wording(body_of(laid_out(layout, coded(coding, sent)))) == words.wording(sent)
}

test "a body in several pieces is read in order, and one with a file name is still a body" {
  picture = base64_part("image/png", "PNG")
  expect body_of(multipart("mixed", ["\nSee", picture, "\nabove"])) == "See\n\nabove"
  expect to_sample("a.eml", "Content-Type: text/plain; name=note.txt\n\nHello")
    == Sample { title: "a.eml", text: "Hello" }
}

test "a wrapped line isn't joined to another speaker's, or to a signature" {
  flowed = "Content-Type: text/plain; format=flowed; delsp=yes\n\n"
  expect body_of("{flowed}> sh \n>ut \nop \nen \n-- \nAnn") == "> shut\nopen\n-- \nAnn"
  expect body_of("Content-Type: text/plain; delsp=yes\n\nop \nen") == "op \nen"
}

test "neither a footer nor an attached text passes for a body that's missing" {
  html = text_part("html", "<p>Hello</p>")
  part = each(
    "",
    "\n \u{a0}\n",
    multipart("alternative", [text_part("plain", ""), html]),
    multipart("mixed", [html, text_part("plain", "To leave this list, write to us.")]),
    multipart("mixed", ["Content-Disposition: inline; filename=notes.txt\n\nSome notes"]),
    multipart("mixed", ["Content-Type: message/rfc822\n\n{envelope}\nAn older email"]),
    "Content-Disposition: attachment\n\nSome notes",
  )

  expect body_of(part) fails Flaw.no_plain_body
}

test "a body that can't be decoded in full is refused, and not guessed at" {
  part = each(
    "Content-Transfer-Encoding: base64\n\nSGVs?!bG8=",
    "Content-Transfer-Encoding: quoted-printable\n\nHello =zz",
    "Content-Transfer-Encoding: rot13\n\nUryyb",
    "Content-Type: text/plain; charset=martian\n\nHello",
    base64_part("text/plain", [0x48, 0x92]),
    base64_part("text/plain", "H\0i\0"),
    "Subject: A line that was\nbadly wrapped\n\nHello",
  )

  expect body_of(part) fails Flaw.undecodable
  expect to_sample("a.eml", "%PDF-1.4\n\nHello") fails Flaw.undecodable
}

test "the 40 KB limit is on the decoded body" {
  longest = "é\n".repeat(13_333) + "!"
  expect from_email("a.eml", envelope + coded(:base64, "{longest}\n")).text == longest
  expect from_email("a.eml", envelope + coded(:base64, "{longest}!")) fails :too_long
}

test "an email's file may be up to 10 MB" with test_tabs {
  set_time_limit(120s)
  excess = each(0, 1)
  email = envelope + multipart("mixed", ["\nHello", "Content-Type: application/pdf\n\n#"])
  tab = open_files([
    file_of("big.eml", email.replace("#", "x".repeat(10_000_001 + excess - email.size))),
  ])
  if excess == 0 {
    expect tab.texts(css(".cards p")) == ["Hello"]
  } else {
    expect form_alerts(tab)
      == ["Nothing was added. “big.eml” is over 10 MB, so copy its words and paste them."]
  }
}

const note = "Please see my note below."
const lunch = "<p>Lunch is at noon on Friday.</p>"

test "an email that goes on in HTML is refused by name" with test_tabs {
  var parts: List<Text> = [text_part("plain", note), text_part("html", lunch)]
  if each(false, true) { parts.push(text_part("plain", "Thanks, Ann")) }
  tab = open_files([file_of("lunch.eml", envelope + multipart("mixed", parts))])
  expect form_alerts(tab) == [
    "Nothing was added. “lunch.eml” has part of its message only in HTML, so copy its words and paste them.",
  ]
  expect titles(tab).size == 24
}

test "HTML that's another version or an attachment is no reason to refuse" with test_tabs {
  (plain, page) = (text_part("plain", note), text_part("html", lunch))
  marked = "Content-Disposition: attachment\n"
  pdf = marked + base64_part("application/pdf", "%PDF-1.4")
  (email, title_end) = each(
    (multipart("alternative", [plain, page]), ""),
    (multipart("mixed", [plain, marked + page]), " (1 attachment not compared)"),
    (
      multipart("alternative", [plain, multipart("mixed", [page, pdf, page])]),
      " (1 attachment not compared)",
    ),
  )

  tab = open_files([file_of("lunch.eml", envelope + email)])
  expect tab.texts(css(".cards :is(h3, p)")) == ["1. lunch.eml{title_end}", note]
}

test "a stock plain part is taken as the body, and so is one that's cut short" with test_tabs {
  stock = "This message needs an HTML viewer."
  emails = [lunch, "<p>Close the north span today.</p>"].map(page => {
    envelope + multipart("alternative", [text_part("plain", stock), text_part("html", page)])
  })

  tab = open_files([
    file_of("lunch.eml", emails[0]),
    file_of("span.eml", emails[1]),
    file_of("cut.eml", emails[0].cut_text(" an HTML viewer").0),
  ])
  expect tab.texts(css(".cards p")) == [stock, stock, "This message needs"]
  tab.click("Results")
  expect tab.texts(css(".losses li :is(b, span)")) == ["2. span.eml", "Exact copy"]
}

// The ways that one paragraph of a message may be sent.
table Form          | is_only_html: Bool | attachments: Int {
  plain             | false              | 0
  both              | false              | 0
  html_first        | false              | 0
  beside_html_parts | false              | 1
  beside_mixture    | false              | 0
  html              | true               | 0
  html_with_picture | true               | 1
  picture_of_words  | true               | 0
  lone_version      | true               | 0
  blank_version     | true               | 0
  half_a_version    | true               | 0
}

fn sent_as(form: Form, words: Str) -> Text {
  (plain, page) = (text_part("plain", words), text_part("html", "<style>p \{}</style><p>{words}"))
  notes = "Content-Disposition: inline; filename=notes.txt\n" + text_part("plain", "Some notes")
  mixture = multipart("mixed", [text_part("plain", "See below"), page])
  match form {
    :plain => plain
    :both => multipart("alternative", [plain, page])
    :html_first => multipart("alternative", [page, plain])
    :beside_html_parts => multipart("alternative", [plain, multipart("mixed", [page, notes, page])])
    :beside_mixture => multipart("alternative", [plain, mixture])
    :html => page
    :html_with_picture => multipart("related", [page, base64_part("image/png", "PNG")])
    :picture_of_words => text_part("html", `<img src="data:image/png;base64,UE5H">`)
    :lone_version => multipart("alternative", [page])
    :blank_version => multipart("alternative", [text_part("plain", " "), page])
    :half_a_version => multipart("alternative", [mixture, page])
  }
}

// The parts that may come between paragraphs, and add nothing to the message.
table Filler    | attachments: Int {
  blank_plain   | 0
  empty_html    | 0
  bare_markup   | 0
  blank_in_both | 0
  marked_html   | 1
  named_html    | 1
  saved_page    | 1
}

fn filler_part(filler: Filler) -> Text {
  (marked, page) = ("Content-Disposition: attachment\n", text_part("html", lunch))
  markup = "<html><title>Mail</title><style>p \{}</style><!-- x --><div>&nbsp;<br></div></html>"
  match filler {
    :blank_plain => text_part("plain", "\u{a0}\n")
    :empty_html => text_part("html", "")
    :bare_markup => base64_part("text/html", markup)
    :blank_in_both => multipart("alternative", [text_part("plain", ""), text_part("html", markup)])
    :marked_html => marked + page
    :named_html => "Content-Type: text/html; name=lunch.html\n\n{lunch}"
    :saved_page => marked + multipart("related", [page])
  }
}

fn expect_whole_or_refused(message: List<(List<Filler>, Form)>, ending: List<Filler>) {
  var parts = List<Text>(), paragraphs = List<Text>(), attached = ending.sum(it => it.attachments)
  for at, (fillers, form) in message {
    paragraphs.push("Paragraph {at}.")
    parts.append(fillers.map(filler_part) + [sent_as(form, paragraphs[at])])
    attached += form.attachments + fillers.sum(it => it.attachments)
  }

  // A subtype that isn't known is read as mixed, and gives this one a boundary of its own.
  email = envelope + multipart("whole", parts + ending.map(filler_part))
  if message.is_empty() or message.any(((_, form)) => form.is_only_html) {
    expect to_sample("a.eml", email) fails _
  } else {
    count = attached.with_noun("attachment", "attachments")
    expect to_sample("a.eml", email) == Sample {
      title: if attached == 0 { "a.eml" } else { "a.eml ({count} not compared)" },
      text: paragraphs.join("\n\n"),
    }
  }
}

test "an email is refused if any of its message is only in HTML, and is otherwise whole" (
  message: List<(List<Filler>, Form)>,
  ending: List<Filler>,
) {
  expect_whole_or_refused(message, ending)
  expect_whole_or_refused(message.filter(((_, form)) => not form.is_only_html), ending)
}

test "any two paragraphs are whole or refused, with any other part around them" {
  (first, second, filler) = (each(Form.all), each(Form.all), each(Filler.all))
  expect_whole_or_refused([([], first), ([], second)], [filler])
  expect_whole_or_refused([([filler], first), ([filler], second)], [])
}
