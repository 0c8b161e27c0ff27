import codec
import test_tabs { BrowserTab, css, open_tab }

const envelope = """
  Received: from mail.city.example by mx.paper.example with ESMTPS
  	for <desk@paper.example>; Fri, 8 Jan 2027 09:00:00 -0500
  From: Ann Lee <ann@city.example>
  To: The news desk <desk@paper.example>
  Date: Fri, 8 Jan 2027 09:00:00 -0500
  MIME-Version: 1.0

  """

const sentence = "The mayor’s office closed the bridge."

fn text_part(kind: Str, text: Str) -> Text { "Content-Type: text/{kind}; charset=utf-8\n\n{text}" }

fn base64_part(kind: Str, bytes: [u8]) -> Text {
  lines = bytes.chunks(57).map(chunk => codec.base64(chunk)).join("\n")
  "Content-Type: {kind}\nContent-Transfer-Encoding: base64\n\n{lines}"
}

fn multipart(kind: Str, parts: List<Text>) -> Text {
  body = parts.map(part => "--={kind}\n{part}\n").join("")
  "Content-Type: multipart/{kind};\n boundary=\"={kind}\"\n\nThis is MIME.\n{body}--={kind}--\n"
}

fn open_with(files: List<(Text, Text)>) -> BrowserTab {
  tab = open_tab("/?show=documents")
  for (name, contents) in files { tab.add_file(name, "", contents.bytes) }
  tab.drop_files(css(".drop-zone"), files.map(file => file.0))
  tab
}

fn shares(tab: BrowserTab) -> List<Text> {
  tab.click("Results")
  tab.texts(css(".pair-table tbody td:nth-child(3)"))
}

test "unrelated emails aren't paired by their headers" with test_tabs {
  tab = open_with([
    ("lunch.eml", "{envelope}Subject: Lunch\n\nLunch is at noon on Friday.\n"),
    ("SPAN.EML", "{envelope}Subject: Span\n\nClose the north span today.\n"),
  ])
  expect tab.texts(css(".cards h3")) == ["1. lunch.eml", "2. SPAN.EML"]
  expect shares(tab) == ["0 of 7"]
  expect tab.is_visible("Thinning would set aside 0 of 2 documents")
}

test "an encoded body matches a text file of the same words" with test_tabs {
  in_base64 = """
    Content-Type: text/plain; charset=UTF-8
    Content-Transfer-Encoding: base64

    VGhlIG1heW9y4oCZcyBvZmZpY2UgY2xvc2VkIHRoZSBicmlkZ2Uu
    """
  quoted = """
    Content-Type: text/plain; charset=windows-1252
    Content-Transfer-Encoding: quoted-printable

    The mayor=92s office clo=
    sed the bridge.
    """
  tab = open_with([
    ("a.eml", envelope + in_base64),
    ("b.eml", envelope + quoted),
    ("c.txt", sentence),
  ])
  expect tab.texts(css(".cards p")) == [sentence, sentence, sentence]
  expect shares(tab) == ["4 of 4", "4 of 4", "4 of 4"]
}

test "the HTML version and a large attachment are left out, and the title says so" with test_tabs {
  set_time_limit(120s)
  versions =
    multipart("alternative", [text_part("plain", sentence), text_part("html", "<p>{sentence}</p>")])
  pdf = base64_part("application/pdf; name=report.pdf", "%PDF-1.4\n\0".repeat(200_000))
  tab = open_with([
    ("report.eml", envelope + multipart("mixed", [versions, pdf])),
    ("c.txt", sentence),
  ])
  expect tab.texts(css(".cards h3")) == ["1. report.eml (1 attachment not compared)", "2. c.txt"]
  expect shares(tab) == ["4 of 4"]
}

test "an email that can't be compared is refused by name, and nothing is added" with test_tabs {
  set_time_limit(120s)
  (part, reason) = each(
    (
      text_part("html", "<p>{sentence}</p>"),
      "has no plain-text body, so copy its words and paste them.",
    ),
    (
      text_part("plain", "word ".repeat(10_000)),
      "is too long. Cut it to 40 KB, or about 6,000 words.",
    ),
    (
      base64_part("text/plain; charset=utf-8", [255]),
      "has a body that can't be decoded, so copy its words and paste them.",
    ),
  )

  tab = open_with([("c.txt", sentence), ("news.eml", envelope + part)])
  expect tab.texts(css("form .alert")) == ["Nothing was added. “news.eml” {reason}"]
  expect tab.count(css(".cards h3")) == 24
}
