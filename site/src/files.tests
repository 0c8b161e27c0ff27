import test_tabs { css, open_tab }
import ./helpers { drop_files, file_of, form_alerts, open_files, titles }

with test_tabs

test "each dropped file is one document, named after the file" {
  tab = open_files([
    file_of("a.txt", "one two\n---\nthree four", content_type: "text/plain"),
    file_of("b.txt", "five", content_type: "text/plain"),
  ])
  expect titles(tab) == ["1. a.txt", "2. b.txt"]
}

test "an empty file, one of just 40 KB and an email with html in its name are all taken" {
  set_time_limit(120s)
  tab = open_files([
    file_of("empty.txt", ""),
    file_of("full.txt", "a ".repeat(20_000)),
    file_of("note.html.eml", "To: Ann\n\nClose the span today."),
  ])
  expect titles(tab) == ["1. empty.txt", "2. full.txt", "3. note.html.eml"]
  expect tab.texts(css(".cards small")) == ["Too short to compare", "1 phrase", "2 phrases"]
  expect tab.texts(css(".cards p")).last() == "Close the span today."
}

test "a file that's too long, or isn't text, is refused by name" {
  (bytes, reason) = each(
    (List.filled(40_001, u8(97)), "is too long. Cut it to 40 KB, or about 6,000 words."),
    (List.filled(4, u8(255)), "isn't plain UTF-8 text, so copy its words and paste them."),
  )

  tab = open_files([
    file_of("good.txt", "one two three", content_type: "text/plain"),
    file_of("bad.pdf", bytes, content_type: "application/pdf"),
  ])
  expect form_alerts(tab) == ["Nothing was added. “bad.pdf” {reason}"]
  expect titles(tab).size == 24
}

test "a file in UTF-16 or RTF isn't taken for plain text" {
  bytes = each(
    "Shred the boxes".bytes.flat_map(byte => [byte, u8(0)]),
    concat([`{\rtf1\ansi{\fonttbl\f0\fswiss Helvetica;}\f0\fs24 Shred the boxes}`]),
  )

  tab = open_files([file_of("memo", bytes, content_type: "text/plain")])
  expect form_alerts(tab)
    == ["Nothing was added. “memo” isn't plain UTF-8 text, so copy its words and paste them."]
}

type Format = utf8 | marked_utf8 | utf16_little | utf16_big | utf32 | rtf | pdf | html | bare_html

fn saved_as(format: Format, text: Str) -> List<u8> {
  match format {
    :utf8 => concat([text])
    :marked_utf8 => concat(["\u{feff}{text}"])
    :utf16_little => text.to_utf16().flat_map(unit => [u8.wrap(unit), u8(unit >> 8)])
    :utf16_big => text.to_utf16().flat_map(unit => [u8(unit >> 8), u8.wrap(unit)])
    :utf32 => text.to_utf16().flat_map(unit => [u8.wrap(unit), u8(unit >> 8), 0, 0])
    :rtf => concat([`{\rtf1\ansi\pard `, text, "\}"])
    :pdf => concat(["%PDF-1.3\n1 0 obj\nstream\nBT ({text}) Tj ET\nendstream\nendobj\n%%EOF"])
    :html => concat(["\u{feff}\r\n<!DOCTYPE html>\n<title>Memo</title><p>{text}</p>"])
    :bare_html => concat([`<html xmlns:w="urn:word"><body>`, text, "</body></html>"])
  }
}

test "a file's document is the text that its author wrote, or else the file is refused" {
  set_time_limit(120s)
  format = each(Format.all)
  text = each("Shred the boxes", "Мост закрыт", `Send it as %PDF-1.4, not <html> or {\rtf1}`)

  tab = open_files([file_of("memo", saved_as(format, text), content_type: "text/plain")])
  if format is :utf8 | :marked_utf8 {
    expect tab.texts(css(".cards p")) == [text]
  } else {
    expect titles(tab).size == 24 and tab.has_text(css("form .alert"), "isn't plain UTF-8 text")
  }
}

const xhtml_page = """
  <?xml version="1.0" encoding="UTF-8"?>
  <!DOCTYPE html PUBLIC "-//W3C//DTD XHTML 1.0 Strict//EN" "http://www.w3.org/TR/xhtml1/DTD/xhtml1-strict.dtd">
  <html xmlns="http://www.w3.org/1999/xhtml"><body><p>Lunch is at noon on Friday.</p></body></html>
  """

fn web_page_notice(name: Str) -> Text {
  "Nothing was added. “{name}” is a web page, so copy its words and paste them."
}

test "a web page is refused by name, however it begins" {
  set_time_limit(120s)
  tab = open_tab("/?show=documents")
  for (name, contents) in [
    ("lunch.html", xhtml_page),
    ("meta.HTM", `<meta charset="utf-8"><p>Lunch is at noon on Friday.</p>`),
    (
      "page.mht",
      "MIME-Version: 1.0\nContent-Type: text/html\n\n<p>Lunch is at noon on Friday.</p>",
    ),
  ] {
    drop_files(tab, [file_of(name, contents)])
    expect form_alerts(tab) == [web_page_notice(name)] and titles(tab).size == 24
  }

  drop_files(tab, [file_of("notes.html.txt", "The page began with <html> and nothing else.")])
  expect titles(tab) == ["1. notes.html.txt"]
}

test "a file that's named as a web page is refused whatever it holds, but a similar name isn't" {
  set_time_limit(120s)
  ending = each("html", "htm", "xhtml", "mht", "mhtml")
  tab = open_tab("/?show=documents")
  for spelled in [ending, ending.upper_ascii(), ending[..1].upper_ascii() + ending[1..]] {
    for at, contents in [concat([""]), concat(["Just words"]), [255], List.filled(40_001, u8(97))] {
      name = "mail.eml {at}.{spelled}"
      drop_files(tab, [file_of(name, contents)])
      expect form_alerts(tab) == [web_page_notice(name)] and titles(tab).size == 24
    }
  }

  for name in [ending, "a.{ending}.txt", "a.{ending}x", "a.s{ending}"] {
    drop_files(tab, [file_of(name, "Just words")])
    expect titles(tab).last()?.ends_with(". {name}") == true
  }
}

test "a file with any other name keeps its headers" {
  tab = open_files([file_of("a.eml.txt", "To: Ann\n\nHello"), file_of("eml", "To: Ann\n\nHello")])
  expect tab.texts(css(".cards p")) == ["To: Ann Hello", "To: Ann Hello"]
}
