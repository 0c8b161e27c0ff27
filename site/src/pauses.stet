// The breaks between a text's words, which say where a highlight reads best.
import ./trace { Version }

// The end of a sentence counts for more than the end of a line, since prose may be wrapped.
pub table Pause | strength: Int {
  word_end      | 0
  line_end      | 1
  sentence_end  | 2
}

// The pause before each remaining word, and after the last.
pub fn pauses_in(version: Version) -> List<Pause> {
  List.filled_by(version.words.size + 1, at => pause_before(version, at))
}

fn pause_before(version: Version, at: Size) -> Pause {
  if at == 0 or at == version.words.size { return :sentence_end }

  text = version.text_before(version.words, at)
  if text.chars.any(char => char is '.' | '!' | '?' | '。') { return :sentence_end }
  if text.has('\n') { :line_end } else { :word_end }
}
