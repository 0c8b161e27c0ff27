// A document with its words found, which only has to be done again when the pile changes.
import unicode
import ./blanks { looks_blank }
import ./documents { Document }
import ./words { Spelling }

pub type Reading {
  pub readonly document: Document,
  pub readonly wording: List<Spelling>,

  // The byte at which each word starts.
  starts: List<Size>,
}
  claim @wording == words.wording(@document.text)

pub fn Reading.new(document: Document) -> Reading {
  claim result.document == document

  found = words.find_words(document.text)
  Reading {
    document,
    wording: found.map(word => word.spelling),
    starts: found.map(word => word.start),
  }
}

pub data Paragraph { text: Str, wording: [Spelling] }

// Lines that look blank divide paragraphs.
pub fn Reading.paragraphs(self) -> List<Paragraph> {
  var found = List<Paragraph>(), start = 0, at = 0
  for line in @document.text.split('\n') {
    if looks_blank(line) {
      if start < at { found.push(@paragraph(start, at)) }
      start = at + line.size + 1
    }

    at += line.size + 1
  }

  if start < at { found.push(@paragraph(start, @document.text.size)) }
  found
}

fn Reading.paragraph(self, start: Size, end: Size) -> Paragraph {
  first = @starts.partition_point(at => at < start)
  Paragraph {
    text: unicode.trim(@document.text[start..end]),
    wording: @wording[first..@starts.partition_point(at => at < end)],
  }
}
