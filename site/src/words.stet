// Finds the words in a text. A document's wording is its words in order, whatever their capitals,
// and whatever spaces and punctuation are between them.
import unicode

// `start` and `end` are byte positions in the text, and `spelling` is the form that's compared.
pub data Word { start: Size, end: Size, spelling: Text }

pub fn find_words(text: Str) -> List<Word> {
  var words = List<Word>(), start: Size? = none
  for (at, char) in unicode.char_indices(text) {
    if start is some(from) {
      if continues_word(text[from..at], char, text[at + char.utf8_size()..]) { continue }
      words.push(word_between(text, from, at))
    }

    start = if is_word_part(char) { at } else { none }
  }

  if start is some(from) { words.push(word_between(text, from, text.size)) }
  words
}

pub fn wording(text: Str) -> List<Text> { find_words(text).map(word => word.spelling) }

// Whether `char` belongs to the word that has been read so far. `rest` is the text after it.
fn continues_word(word: Str, char: Char, rest: Str) -> Bool {
  if is_invisible(char) or is_accent(char) { return true }
  if stands_alone(first_visible(word)) { return false }

  match char {
    '\'' | '’' => can_join(first_visible(rest))
    '.' | ',' => last_visible(word).is_digit() and first_visible(rest).is_digit()
    else => can_join(char)
  }
}

// The end of the text counts as a space.
fn first_visible(text: Str) -> Char {
  for char in text.chars {
    if not is_invisible(char) { return char }
  }

  ' '
}

fn last_visible(text: Str) -> Char {
  var rest = text
  while rest.next_back() is some(char) {
    if not is_invisible(char) { return char }
  }

  ' '
}

fn can_join(char: Char) -> Bool { is_word_part(char) and not stands_alone(char) }

fn is_word_part(char: Char) -> Bool {
  unicode.is_word_char(char) and not is_accent(char) and not is_invisible(char)
}

// Unicode files the voicing marks of half-width Japanese as letters, but they act as accents.
fn is_accent(char: Char) -> Bool {
  char > '\u{7f}' and (unicode.mark_category(char) is not none or char is '\u{ff9e}' | '\u{ff9f}')
}

// Text that's copied from a PDF often has soft hyphens and the like in the middle of its words.
fn is_invisible(char: Char) -> Bool { char > '\u{7f}' and unicode.is_default_ignorable(char) }

// These scripts have no spaces between words, so each of their characters counts as a word.
fn stands_alone(char: Char) -> Bool {
  if char <= '\u{7f}' { return false }

  // These Japanese letters, such as the long vowel, belong to no one script.
  if char is 'ー' | 'ｰ' | '〆' | '〱'..='〵' | '〼' { return true }
  unicode.script(char) is :han | :hiragana | :katakana | :thai | :lao | :khmer | :myanmar
}

fn word_between(text: Str, start: Size, end: Size) -> Word {
  Word { start, end, spelling: spelling_of(text[start..end]) }
}

fn spelling_of(word: Str) -> Text {
  if word.is_ascii() { return word.lower_ascii() }

  var visible = ""
  for char in word.chars {
    if not is_invisible(char) {
      visible.push_char(if char == '’' { '\'' } else { char })
    }
  }

  unicode.name_key(unicode.nfkc(visible))
}
