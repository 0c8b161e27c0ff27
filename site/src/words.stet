// Finds the words in a text. A document's wording is its words in order, whatever their capitals,
// and whatever spaces and punctuation are between them. The signs of an amount are words too.
import unicode

must only panic explicitly

// How far a full-width character is from its ASCII one.
const full_width_offset = 0xfee0

// The form of a word that's compared. A phrase is its words joined by spaces, so a space inside
// one would let different words make the same phrase.
pub type Spelling = Text where not it.bytes.has(' ')

// `start` and `end` are byte positions in the text.
pub data Word { start: Size, end: Size, spelling: Spelling }

pub fn find_words(text: Str) -> List<Word> {
  claim every word in result {
    is_whole_word(text, word.start, word.end)
      and word.spelling == spelling_of(text[word.start..word.end])
  }

  claim every later in 1..result.size { result[later - 1].end <= result[later].start }

  // No letter or digit is left out, and nor is the point that begins a figure.
  claim every at in 0..text.size {
    if text.is_boundary(at)
        and (is_word_part(character_at(text, at)) or is_leading_point(text, at)) {
      any word in result { word.start <= at < word.end }
    }
  }

  // Each currency sign, % and minus is a word by itself.
  claim every at in 0..text.size {
    if text.is_boundary(at) and is_sign(text, at) {
      any word in result { word.start == at and word.end == end_of_character(text, at) }
    }
  }

  var words = List<Word>(), start: Size = 0
  while start < text.size {
    char = character_at(text, start)
    if is_word_part(char) or is_sign(text, start) or is_leading_point(text, start) {
      end = end_of_word(text, start)
      proof has_no_space(text, start, end)
      words.push(Word { start, end, spelling: spelling_of(text[start..end]) })
      start = end
    } else {
      start += char.utf8_size()
    }
  }

  words
}

pub fn wording(text: Str) -> List<Spelling> {
  claim result == find_words(text).map(word => word.spelling)

  find_words(text).map(word => word.spelling)
}

spec fn is_whole_word(text: Str, start: Size, end: Size) -> Bool {
  start < end
    and text.is_boundary(start)
    and text.is_boundary(end)
    and if is_sign(text, start) {
      end == end_of_character(text, start)
    } else {
      is_whole_run(text, start, end)
    }
}

// Any word but a sign starts at a letter, a digit or a figure's point, and never takes in a space
// or a symbol. It doesn't stop while there's another letter or digit, except at a character that
// stands alone.
spec fn is_whole_run(text: Str, start: Size, end: Size) -> Bool {
  (is_word_part(character_at(text, start)) or is_leading_point(text, start))
    and has_no_gap(text, start, end)
    and if is_word_part(character_at(text, end)) {
      stands_alone(character_at(text, start)) or stands_alone(character_at(text, end))
    }
}

spec fn has_no_gap(text: Str, start: Size, end: Size) -> Bool {
  every at in start..end {
    if text.is_boundary(at) {
      may_be_in_a_word(character_at(text, at)) and not is_sign(text, at)
    }
  }
}

spec fn may_be_in_a_word(char: Char) -> Bool {
  is_word_part(char) or is_accent(char) or is_invisible(char) or plain(char) is '\'' | '.' | ','
}

proof fn has_no_space(text: Str, start: Size, end: Size) {
  require is_whole_word(text, start, end)
  claim not text[start..end].bytes.has(' ')

  if text[start..end].bytes.find(' ') is some(offset) {
    prove text.is_boundary(start + offset) and character_at(text, start + offset) == ' '
  }
}

fn end_of_word(text: Str, start: Size) -> Size {
  proved require start < text.size and text.is_boundary(start)
  proved require is_word_part(character_at(text, start))
    or is_sign(text, start)
    or is_leading_point(text, start)
  claim is_whole_word(text, start, result)

  first = character_at(text, start)
  var end = start + first.utf8_size()
  if is_sign(text, start) { return end }

  while end < text.size {
    invariant start < end and text.is_boundary(end) and has_no_gap(text, start, end)

    char = character_at(text, end)
    if is_sign(text, end) or not continues_word(first, char, text, end) { break }
    end += char.utf8_size()
  }

  end
}

// Whether `char`, which is at `at` in the text, belongs to the word that began with `first`.
fn continues_word(first: Char, char: Char, text: Str, at: Size) -> Bool {
  proved require at < text.size and text.is_boundary(at) and char == character_at(text, at)

  if is_invisible(char) or is_accent(char) { return true }
  if stands_alone(first) { return false }

  match plain(char) {
    '\'' => can_join(first_visible(text[at + char.utf8_size()..]))
    '.' | ',' => last_visible(text[..at]).is_digit()
      and first_visible(text[at + char.utf8_size()..]).is_digit()
    else => can_join(char)
  }
}

fn is_sign(text: Str, at: Size) -> Bool {
  proved require at < text.size and text.is_boundary(at)

  char = character_at(text, at)
  match plain(char) {
    '%' => true
    '-' => is_minus(last_base(text[..at]), text[end_of_character(text, at)..])
    else => is_currency(char)
  }
}

// Whether a hyphen between these is a minus. Those in COVID-19, 2025-2026, 5%-10% and so--5 aren't.
fn is_minus(before: Char, after: Str) -> Bool {
  not is_word_part(before)
    and before != '%'
    and unicode.category(before) != :dash_punctuation
    and starts_with_amount(after)
}

// An amount is a figure, or a currency sign and its figure, which may have spaces between them.
fn starts_with_amount(text: Str) -> Bool {
  var rest = text
  if is_currency(first_visible(rest)) {
    rest = after_first_visible(rest)
    while not rest.is_empty() and unicode.category(first_visible(rest)) == :space_separator {
      rest = after_first_visible(rest)
    }
  }

  first = first_visible(rest)
  if first == '.' {
    return unicode.is_digit(first_visible(after_first_visible(rest)))
  }

  unicode.category(first) is :decimal_number | :other_number
}

// The period in .5 begins its figure, but not those in No.5 or "so...5".
fn is_leading_point(text: Str, at: Size) -> Bool {
  proved require at < text.size and text.is_boundary(at)

  if plain(character_at(text, at)) != '.' { return false }
  before = last_base(text[..at])
  not is_word_part(before)
    and before != '.'
    and unicode.is_digit(first_visible(text[end_of_character(text, at)..]))
}

fn end_of_character(text: Str, at: Size) -> Size {
  proved require at < text.size and text.is_boundary(at)

  at + character_at(text, at).utf8_size()
}

// The end of the text counts as a space, here and below.
fn character_at(text: Str, at: Size) -> Char {
  require text.is_boundary(at)
  claim if at < text.size { Int(result) == utf8_point(text, at) }

  // Most characters are one byte, and slicing the text for each of them is slow in a browser.
  if at < text.size and text[at] < 128 { return Char(text[at]) }
  var rest = text[at..]
  rest.next_char() else ' '
}

// This and the next two give the character in its plain form.
fn first_visible(text: Str) -> Char {
  for char in text.chars {
    if not is_invisible(char) { return plain(char) }
  }

  ' '
}

fn last_visible(text: Str) -> Char {
  var rest = text
  while rest.next_back() is some(char) {
    if not is_invisible(char) { return plain(char) }
  }

  ' '
}

// The last character that can be seen, or if that's an accent, the one that it's on.
fn last_base(text: Str) -> Char {
  var rest = text
  while rest.next_back() is some(char) {
    if not is_invisible(char) and not is_accent(char) { return plain(char) }
  }

  ' '
}

fn after_first_visible(text: Str) -> Str {
  var rest = text
  while rest.next_char() is some(char) {
    if not is_invisible(char) { break }
  }

  rest
}

fn is_currency(char: Char) -> Bool {
  if char <= '\u{7f}' { char == '$' } else { unicode.category(char) == :currency_symbol }
}

// The character that this one counts as. The full-width comma isn't here, since it parts clauses
// with no space after it.
fn plain(char: Char) -> Char {
  if char <= '\u{7f}' { return char }

  match char {
    '‘' | '’' | 'ʼ' => '\''
    // The hyphen, the no-break hyphen, the en dash, the minus sign and the full-width hyphen.
    '\u{2010}' | '\u{2011}' | '\u{2013}' | '\u{2212}' | '－' => '-'
    '０'..='９' | '．' | '＄' | '％' => Char(u8(Int(char) - full_width_offset))
    '￠' => '¢'
    '￡' => '£'
    '￥' => '¥'
    '￦' => '₩'
    else => char
  }
}

fn can_join(char: Char) -> Bool { is_word_part(char) and not stands_alone(char) }

fn is_word_part(char: Char) -> Bool {
  claim if char <= '\u{7f}' { result == (char is 'a'..='z' | 'A'..='Z' | '0'..='9') }
  claim if result { plain(char) is not '\'' | '.' | ',' | '-' | '%' }
  claim if result { not is_currency(char) }

  (is_letter_or_digit(char) or is_figure_or_radical(char))
    and not is_accent(char)
    and not is_invisible(char)
    and char != 'ʼ'  // Unicode files this apostrophe as a letter.
}

fn is_letter_or_digit(char: Char) -> Bool {
  match unicode.category(char) {
    :uppercase_letter | :lowercase_letter | :titlecase_letter | :modifier_letter => true
    :other_letter | :decimal_number | :letter_number => true
    else => false
  }
}

// Unicode doesn't count these as digits or letters. But ½, ² and ① are figures, and a PDF often
// gives a radical in place of the Chinese character that looks the same.
fn is_figure_or_radical(char: Char) -> Bool {
  char > '\u{7f}' and match unicode.category(char) {
    :other_number => true
    :other_symbol => unicode.script(char) == :han
    else => false
  }
}

// Unicode files the voicing marks of half-width Japanese as letters, but they act as accents.
fn is_accent(char: Char) -> Bool {
  char > '\u{7f}' and (unicode.mark_category(char) is not none or char is '\u{ff9e}' | '\u{ff9f}')
}

// Text that's copied from a PDF often has soft hyphens and the like in the middle of its words.
fn is_invisible(char: Char) -> Bool { char > '\u{7f}' and unicode.is_default_ignorable(char) }

// Some scripts have no spaces between words, so each of their characters counts as a word.
fn stands_alone(char: Char) -> Bool {
  if char <= '\u{7f}' { return false }

  // If a figure joined its neighbor, 10² would be spelled as 102.
  if is_figure_or_radical(char) { return true }

  // These Japanese letters, such as the long vowel, belong to no one script.
  if char is 'ー' | 'ｰ' | '〆' | '〱'..='〵' | '〼' { return true }
  unicode.script(char) is :han | :hiragana | :katakana | :thai | :lao | :khmer | :myanmar
}

fn spelling_of(word: Str) -> Spelling {
  proved require not word.bytes.has(' ')
  claim if word.is_ascii() { result == word.lower_ascii() }

  if word.is_ascii() { return word.lower_ascii() }

  // Normalizing would spell ₨ as the letters Rs.
  first = first_visible(word)
  if is_currency(first) { return "{first}" }

  var visible = ""
  for char in word.chars {
    if not is_invisible(char) { visible.push_char(plain(char)) }
  }

  // Normalizing spells a few characters with spaces, such as Arabic's ligatures for whole phrases.
  unicode.name_key(unicode.nfkc(visible)).replace(" ", "")
}
