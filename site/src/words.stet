// Finds the words in a text. A document's wording is its words in order, whatever their capitals,
// and whatever spaces and punctuation are between them. The signs of an amount are words too.
import unicode

must only panic explicitly

// The form of a word that's compared. A phrase is its words joined by spaces, so a space inside
// one would let different words make the same phrase.
pub type Spelling = Text where not it.bytes.has(' ')

// `start` and `end` are byte positions in the text.
pub data Word { start: Size, end: Size, spelling: Spelling }

pub fn find_words(text: Str) -> List<Word> {
  claim every word in result {
    is_whole_word(text, word.start, word.end)
      and word.spelling == spelling_of(text[word.start..word.end])
  }

  claim every later in 1..result.size { result[later - 1].end <= result[later].start }

  // No letter or digit is left out, and nor is the point that begins a figure.
  claim every at in 0..text.size {
    if text.is_boundary(at)
        and (is_word_part(character_at(text, at)) or is_leading_point(text, at)) {
      any word in result { word.start <= at < word.end }
    }
  }

  // Each currency sign, % and minus is a word by itself.
  claim every at in 0..text.size {
    if text.is_boundary(at) and is_sign(text, at) {
      any word in result { word.start == at and word.end == end_of_character(text, at) }
    }
  }

  var words = List<Word>(), start: Size = 0
  while start < text.size {
    char = character_at(text, start)
    if is_word_part(char) or is_sign(text, start) or is_leading_point(text, start) {
      end = end_of_word(text, start)
      proof has_no_space(text, start, end)
      words.push(Word { start, end, spelling: spelling_of(text[start..end]) })
      start = end
    } else {
      start += char.utf8_size()
    }
  }

  words
}

pub fn wording(text: Str) -> List<Spelling> {
  claim result == find_words(text).map(word => word.spelling)

  find_words(text).map(word => word.spelling)
}

spec fn is_whole_word(text: Str, start: Size, end: Size) -> Bool {
  start < end
    and text.is_boundary(start)
    and text.is_boundary(end)
    and if is_sign(text, start) {
      end == end_of_character(text, start)
    } else {
      is_whole_run(text, start, end)
    }
}

// Any word but a sign starts at a letter, a digit or a figure's point, and never takes in a space
// or a symbol. It doesn't stop while there's another letter or digit, except at a character that
// stands alone.
spec fn is_whole_run(text: Str, start: Size, end: Size) -> Bool {
  (is_word_part(character_at(text, start)) or is_leading_point(text, start))
    and has_no_gap(text, start, end)
    and if is_word_part(character_at(text, end)) {
      stands_alone(character_at(text, start)) or stands_alone(character_at(text, end))
    }
}

spec fn has_no_gap(text: Str, start: Size, end: Size) -> Bool {
  every at in start..end {
    if text.is_boundary(at) {
      may_be_in_a_word(character_at(text, at)) and not is_sign(text, at)
    }
  }
}

spec fn may_be_in_a_word(char: Char) -> Bool {
  is_word_part(char) or is_accent(char) or is_invisible(char) or char is '\'' | '’' | '.' | ','
}

proof fn has_no_space(text: Str, start: Size, end: Size) {
  require is_whole_word(text, start, end)
  claim not text[start..end].bytes.has(' ')

  if text[start..end].bytes.find(' ') is some(offset) {
    prove text.is_boundary(start + offset) and character_at(text, start + offset) == ' '
  }
}

fn end_of_word(text: Str, start: Size) -> Size {
  proved require start < text.size and text.is_boundary(start)
  proved require is_word_part(character_at(text, start))
    or is_sign(text, start)
    or is_leading_point(text, start)
  claim is_whole_word(text, start, result)

  first = character_at(text, start)
  var end = start + first.utf8_size()
  if is_sign(text, start) { return end }

  while end < text.size {
    invariant start < end and text.is_boundary(end) and has_no_gap(text, start, end)

    char = character_at(text, end)
    if not continues_word(first, char, text, end) { break }
    end += char.utf8_size()
  }

  end
}

// Whether `char`, which is at `at` in the text, belongs to the word that began with `first`.
fn continues_word(first: Char, char: Char, text: Str, at: Size) -> Bool {
  proved require at < text.size and text.is_boundary(at) and char == character_at(text, at)

  if is_invisible(char) or is_accent(char) { return true }
  if stands_alone(first) { return false }

  match char {
    '\'' | '’' => can_join(first_visible(text[at + char.utf8_size()..]))
    '.' | ',' => last_visible(text[..at]).is_digit()
      and first_visible(text[at + char.utf8_size()..]).is_digit()
    else => can_join(char)
  }
}

fn is_sign(text: Str, at: Size) -> Bool {
  proved require at < text.size and text.is_boundary(at)

  char = character_at(text, at)
  char == '%' or is_currency(char) or is_minus(text, at)
}

// The hyphens in COVID-19, 2025-2026, 5%-10% and "so--5" aren't minuses.
fn is_minus(text: Str, at: Size) -> Bool {
  proved require at < text.size and text.is_boundary(at)

  if not is_short_dash(character_at(text, at)) { return false }
  before = last_base(text[..at])
  if is_word_part(before) or before == '%' or is_dash(before) { return false }

  var rest = unicode.split_prefix_where(text[end_of_character(text, at)..], is_invisible).1
  if is_currency(first_visible(rest)) {
    _ = rest.next_char()
    rest = unicode.split_prefix_where(
      rest,
      char => is_invisible(char) or unicode.category(char) == :space_separator,
    ).1
  }

  first = rest.next_char() else return false
  unicode.category(first) is :decimal_number | :other_number
    or (first == '.' and unicode.is_digit(first_visible(rest)))
}

// The period in .5 begins its figure, but not those in No.5 or "so...5".
fn is_leading_point(text: Str, at: Size) -> Bool {
  proved require at < text.size and text.is_boundary(at)

  if character_at(text, at) != '.' { return false }
  before = last_base(text[..at])
  not is_word_part(before)
    and before != '.'
    and unicode.is_digit(first_visible(text[end_of_character(text, at)..]))
}

fn end_of_character(text: Str, at: Size) -> Size {
  proved require at < text.size and text.is_boundary(at)

  at + character_at(text, at).utf8_size()
}

// The end of the text counts as a space, here and below.
fn character_at(text: Str, at: Size) -> Char {
  require text.is_boundary(at)
  claim if at < text.size { Int(result) == utf8_point(text, at) }

  // Most characters are one byte, and slicing the text for each of them is slow in a browser.
  if at < text.size and text[at] < 128 { return Char(text[at]) }
  var rest = text[at..]
  rest.next_char() else ' '
}

fn first_visible(text: Str) -> Char {
  for char in text.chars {
    if not is_invisible(char) { return char }
  }

  ' '
}

fn last_visible(text: Str) -> Char {
  var rest = text
  while rest.next_back() is some(char) {
    if not is_invisible(char) { return char }
  }

  ' '
}

// The last character that can be seen, or if that's an accent, the one that it's on.
fn last_base(text: Str) -> Char {
  var rest = text
  while rest.next_back() is some(char) {
    if not is_invisible(char) and not is_accent(char) { return char }
  }

  ' '
}

fn is_currency(char: Char) -> Bool {
  if char <= '\u{7f}' { char == '$' } else { unicode.category(char) == :currency_symbol }
}

// The three hyphens, the en dash and the minus sign.
fn is_short_dash(char: Char) -> Bool {
  char is '-' | '\u{2010}' | '\u{2011}' | '\u{2013}' | '\u{2212}'
}

fn is_dash(char: Char) -> Bool {
  is_short_dash(char) or unicode.category(char) == :dash_punctuation
}

fn can_join(char: Char) -> Bool { is_word_part(char) and not stands_alone(char) }

fn is_word_part(char: Char) -> Bool {
  claim if char <= '\u{7f}' { result == (char is 'a'..='z' | 'A'..='Z' | '0'..='9') }

  (unicode.is_word_char(char) or is_figure_or_radical(char))
    and not is_accent(char)
    and not is_invisible(char)
}

// Unicode doesn't count these as digits or letters. But ½, ² and ① are figures, and a PDF often
// gives a radical in place of the Chinese character that looks the same.
fn is_figure_or_radical(char: Char) -> Bool {
  char > '\u{7f}' and match unicode.category(char) {
    :other_number => true
    :other_symbol => unicode.script(char) == :han
    else => false
  }
}

// Unicode files the voicing marks of half-width Japanese as letters, but they act as accents.
fn is_accent(char: Char) -> Bool {
  char > '\u{7f}' and (unicode.mark_category(char) is not none or char is '\u{ff9e}' | '\u{ff9f}')
}

// Text that's copied from a PDF often has soft hyphens and the like in the middle of its words.
fn is_invisible(char: Char) -> Bool { char > '\u{7f}' and unicode.is_default_ignorable(char) }

// Some scripts have no spaces between words, so each of their characters counts as a word.
fn stands_alone(char: Char) -> Bool {
  if char <= '\u{7f}' { return false }

  // If a figure joined its neighbor, 10² would be spelled as 102.
  if is_figure_or_radical(char) { return true }

  // These Japanese letters, such as the long vowel, belong to no one script.
  if char is 'ー' | 'ｰ' | '〆' | '〱'..='〵' | '〼' { return true }
  unicode.script(char) is :han | :hiragana | :katakana | :thai | :lao | :khmer | :myanmar
}

fn spelling_of(word: Str) -> Spelling {
  proved require not word.bytes.has(' ')
  claim if word.is_ascii() { result == word.lower_ascii() }

  if word.is_ascii() { return word.lower_ascii() }

  // A sign isn't normalized, since that would spell ₨ as the letters Rs.
  first = first_visible(word)
  if is_short_dash(first) { return "-" }
  if is_currency(first) { return word }

  var visible = ""
  for char in word.chars {
    if not is_invisible(char) {
      visible.push_char(if char == '’' { '\'' } else { char })
    }
  }

  // Normalizing spells a few characters with spaces, such as Arabic's ligatures for whole phrases.
  unicode.name_key(unicode.nfkc(visible)).replace(" ", "")
}
