test "capitals, spacing and punctuation aren't part of the wording" {
  expect wording("  The BRIDGE —\r\nis (not) safe!") == ["the", "bridge", "is", "not", "safe"]
  expect wording("") == [] and wording(" … -- ?! ❤️ ") == []
}

test "an apostrophe or a number's separator stays inside its word" {
  expect wording("Don’t pay 'Ann' $48,000.50, or 3.")
    == ["don't", "pay", "ann", "$", "48,000.50", "or", "3"]
  expect wording("1.5 million") != wording("15 million")
  expect wording("end.Next, 1, 2") == ["end", "next", "1", "2"]
}

test "the ways that one word can be encoded are all the same word" {
  expect wording("CAFE\u{301} o\u{fb03}ce sub\u{ad}mit") == ["café", "office", "submit"]
  expect wording("\u{feff}Memo") == ["memo"]
  expect wording("resume") != wording("résumé")
}

test "full-width digits are the plain ones, but the full-width comma is punctuation" {
  expect wording("paid １２,０００ to them") == ["paid", "12,000", "to", "them"]
  expect wording("１２，０００") == ["12", "000"]
}

test "an apostrophe that curls the wrong way is still an apostrophe" {
  expect wording("he don‘t go there") == ["he", "don't", "go", "there"]
}

test "scripts without spaces are read a character at a time" {
  expect wording("大桥PDF关闭。") == ["大", "桥", "pdf", "关", "闭"]
  expect wording("Мост закрыт") == ["мост", "закрыт"]
}

test "the radicals that a PDF gives in place of Chinese characters are those characters" {
  expect wording("\u{2f24}桥\u{2f42}件") == wording("大桥文件")
}

test "quotes and spaces beside such a character aren't part of the wording either" {
  expect wording("‘PDF’文件") == ["pdf", "文", "件"]
  expect wording("サーバーPC") == wording("サーバー PC")
  expect wording("ｻｰﾊﾞｰPC") == ["サ", "ー", "バ", "ー", "pc"]
}

test "an invisible character beside an apostrophe or a separator doesn't split its word" {
  expect wording("don'\u{ad}t pay 1\u{200e}.5 or 2,\u{200e}000")
    == ["don't", "pay", "1.5", "or", "2,000"]
}

test "a character that normalizes to several words is still one word, with no space in it" {
  expect wording("\u{fdfb}") == ["جلجلاله"]
  expect wording("ب\u{fe76}") == wording("ب\u{64e}")
}

test "a word knows where it is in the text" {
  expect find_words("É, b")
    == [Word { start: 0, end: 2, spelling: "é" }, Word { start: 4, end: 5, spelling: "b" }]
}

test "words are never empty, and never overlap" (text: Text) {
  var reached = 0
  for word in find_words(text) {
    expect reached <= word.start < word.end <= text.size and not word.spelling.is_empty()
    reached = word.end
  }
}

test "retyping a text with other spacing and capitals keeps its wording" (text: Text) {
  expect wording("\n {text.replace(" ", " \t ").upper_ascii()} !") == wording(text)
}

type Kind =
  | letter
  | digit
  | other_digit
  | numeral
  | lone
  | accent
  | invisible
  | apostrophe
  | period
  | comma
  | currency
  | percent
  | hyphen
  | long_dash
  | space
  | gap

// Characters whose kind and spelling are written down here, and not worked out by the code under
// test. The first eight are the main kinds.
table Mark       | kind: Kind   | written: Str | spelled: Str {
  capital        | :letter      | "Q"          | "q"
  one            | :digit       | "1"          | "1"
  bridge         | :lone        | "桥"         | "桥"
  acute          | :accent      | "\u{301}"    | "\u{301}"
  soft_hyphen    | :invisible   | "\u{ad}"     | ""
  curly          | :apostrophe  | "’"          | "'"
  period         | :period      | "."          | "."
  space          | :space       | " "          | ""
  small          | :letter      | "x"          | "x"
  cyrillic       | :letter      | "Ж"          | "ж"
  gothic         | :letter      | "𐌰"          | "𐌰"
  ligature       | :letter      | "\u{fb00}"   | "ff"
  zero           | :digit       | "0"          | "0"
  hiragana       | :lone        | "の"         | "の"
  katakana       | :lone        | "サ"         | "サ"
  long_vowel     | :lone        | "ー"         | "ー"
  thai           | :lone        | "ก"          | "ก"
  lao            | :lone        | "ກ"          | "ກ"
  khmer          | :lone        | "ក"          | "ក"
  myanmar        | :lone        | "က"          | "က"
  half           | :numeral     | "½"          | "1\u{2044}2"
  squared        | :numeral     | "²"          | "2"
  radical        | :lone        | "\u{2f42}"   | "文"
  direction      | :invisible   | "\u{200e}"   | ""
  straight       | :apostrophe  | "'"          | "'"
  comma          | :comma       | ","          | ","
  newline        | :gap         | "\n"         | ""
  no_break_space | :space       | "\u{a0}"     | ""
  underscore     | :gap         | "_"          | ""
  plus           | :gap         | "+"          | ""
  arabic_five    | :other_digit | "\u{665}"    | "\u{665}"
  dollar         | :currency    | "$"          | "$"
  euro           | :currency    | "€"          | "€"
  percent        | :percent     | "%"          | "%"
  hyphen         | :hyphen      | "-"          | "-"
  true_hyphen    | :hyphen      | "\u{2010}"   | "-"
  fixed_hyphen   | :hyphen      | "\u{2011}"   | "-"
  en_dash        | :hyphen      | "–"          | "-"
  minus          | :hyphen      | "−"          | "-"
  em_dash        | :long_dash   | "—"          | ""
  wide_one       | :digit       | "１"         | "1"
  wide_period    | :period      | "．"         | "."
  wide_comma     | :gap         | "，"         | ""
  wide_hyphen    | :hyphen      | "－"         | "-"
  turned         | :apostrophe  | "‘"          | "'"
  modifier       | :apostrophe  | "ʼ"          | "'"
}

fn written(marks: [Mark]) -> Text { marks.map(mark => mark.written).join("") }

// The plain model writes the text out again with a space wherever two words part, and splits that.
fn plain_wording(marks: [Mark]) -> List<Text> {
  seen = marks.filter(mark => mark.kind != :invisible)
  var spaced = ""
  for at, mark in seen {
    (before, after) = (seen.get(at - 1)?.kind else :gap, seen.get(at + 1)?.kind else :gap)
    follows = seen[..at].last_where(it => it.kind != :accent)?.kind else :gap
    follows_word = follows is :letter | :digit | :other_digit | :numeral | :lone
    is_between_digits = before == :digit and after == :digit
    begins_figure = mark.kind == :period
      and after is :digit | :other_digit
      and not follows_word
      and follows != :period
    is_kept = match mark.kind {
      :letter | :digit | :other_digit | :numeral | :lone | :currency | :percent => true
      :accent => follows_word
      :apostrophe =>
        follows is :letter | :digit | :other_digit and after is :letter | :digit | :other_digit
      :period | :comma => is_between_digits or begins_figure
      :hyphen => is_amount(seen[at + 1..])
        and not follows_word
        and follows is not :percent | :hyphen | :long_dash
      :invisible | :long_dash | :space | :gap => false
    }

    is_alone = mark.kind is :lone | :numeral | :currency | :percent | :hyphen
    follows_alone = follows is :lone | :numeral | :currency | :percent | :hyphen
    if not is_kept or begins_figure or is_alone or (follows_alone and mark.kind != :accent) {
      spaced.add(" ")
    }

    if is_kept { spaced.add(mark.spelled) }
  }

  spaced.words().list().map(word => Text(word))
}

// Whether the marks begin with a figure, or with a currency sign and its figure.
fn is_amount(marks: [Mark]) -> Bool {
  var kinds = marks.map(mark => mark.kind)
  if kinds.first() == :currency {
    _ = kinds.remove(0)
    while kinds.first() == :space { _ = kinds.remove(0) }
  }

  kinds is [:digit | :other_digit | :numeral, ..] | [:period, :digit | :other_digit, ..]
}

test "the wording of any text matches a plain model" (marks: List<Mark>) {
  expect wording(written(marks)) == plain_wording(marks)
}

// Tries `marks`, and each way of adding up to `more` of the options to it.
fn expect_model_from(marks: [Mark], options: [Mark], more: Int) {
  text = written(marks)
  expect (text, wording(text)) == (text, plain_wording(marks))
  if more > 0 {
    for option in options { expect_model_from(marks + [option], options, more - 1) }
  }
}

test "every five kinds of character in a row, and every three characters, match the model" {
  set_time_limit(120s)
  expect_model_from([], Mark.all[..8], 5)
  expect_model_from(
    [],
    [:capital, :one, :acute, :soft_hyphen, :period, :space, :dollar, :percent, :hyphen],
    5,
  )
  expect_model_from([], Mark.all, 3)
}

test "each other way to type a character reads as the plain one, whatever is around it" {
  set_time_limit(120s)
  var forms: List<(Text, Text)> = [("‘", "'"), ("’", "'"), ("ʼ", "'")]
  for code in 0xff01..=0xffe6 {
    char = Char.of(u32(code)) else continue
    if char is '！'..='～' | '￠'..='￦' and char is not '，' | '＇' {
      forms.push(("{char}", unicode.nfkc("{char}")))
    }
  }

  for (typed, usual) in forms {
    for before in ["", "q", "1", "1,", "1.", "q'", "-", "-$", "-.", ".", "%"] {
      for after in ["", "q", "1", ",1", ".1", "'q", "-1", "$1", " 1"] {
        text = "{before}{typed}{after}"
        expect (text, wording(text)) == (text, wording("{before}{usual}{after}"))
      }
    }
  }
}

test "no word is lost from a document of the largest size" {
  numbered = List.filled_by(5000, n => "w{n.zero_pad(6)}")
  expect wording(numbered.join(" ")) == numbered
  expect wording("a".repeat(40_000)) == ["a".repeat(40_000)]
}

// The claims take it on trust which characters are letters, and what a word's spelling is.
test "just the letters, numbers, radicals, currency signs and % are words, in any encoding or case" {
  set_time_limit(120s)
  radicals = [(0x2e80, 0x2e99), (0x2e9b, 0x2ef3), (0x2f00, 0x2fd5)]  // From Unicode's PropList.txt.
  for code in 0..0x20000 {
    char = Char.of(u32(code)) else continue
    if unicode.is_default_ignorable(char) or char is '\u{ff9e}' | '\u{ff9f}' { continue }

    category = unicode.category(char).label
    found = wording("{char}")
    is_radical = radicals.any(((first, last)) => first <= code <= last)
    is_unit = category == "Sc" or char is '%' | '％'
    is_letter_or_number = category[0] is 'L' | 'N' and char != 'ʼ'
    expect (char, found.size) == (char, Int(is_letter_or_number or is_radical or is_unit))
    if is_radical {
      expect (char, wording(unicode.nfkc("{char}"))) == (char, found)
    }

    if found is [spelling] {
      // A sign can't pass for another kind of word, as ₨ would for Rs, nor such a word for a sign.
      first = spelling.chars.list()[0]
      is_spelled_as_sign = first is '%' | '-' | '.' or unicode.category(first) == :currency_symbol
      expect (char, is_spelled_as_sign) == (char, is_unit)
      for retyped in [unicode.nfd("{char}"), unicode.lower("{char}")] {
        expect (char, wording(retyped)) == (char, found)
      }
    }
  }
}
