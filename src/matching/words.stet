// What counts as a word. Case and punctuation don't count, but accents and symbols such as € do,
// and so do a number's sign and its leading point.
import unicode

// Where a word is in its sentence, in bytes.
data Span { start: Size, end: Size }

type CharKind =
  | letter
  | mark       // An accent that's typed after its letter.
  | ideograph  // Chinese and Japanese have no spaces, so each of their characters is a word.
  | joiner     // It's part of a word only between two letters, as in "don't" or "3.5".
  | prefix     // A sign or a leading point. It begins a word, as in "-18" or ".5".
  | gap

fn kind_of(c: Char) -> CharKind {
  if c is 'a'..='z' | 'A'..='Z' | '0'..='9' | '%' { return :letter }
  if c is '\'' | '’' | '-' | '.' | ',' | ':' { return :joiner }
  if c == ' ' { return :gap }
  match unicode.category(c) {
    :nonspacing_mark | :spacing_mark | :enclosing_mark => :mark
    :currency_symbol | :math_symbol | :other_symbol | :other_number => :letter
    _ if not unicode.is_word_char(c) => :gap
    _ if is_chinese_or_japanese(c) => :ideograph
    else => :letter
  }
}

// Unicode gives no one script to the few that are listed, such as the long vowel of フリーザー.
fn is_chinese_or_japanese(c: Char) -> Bool {
  unicode.script(c) is :han | :hiragana | :katakana
    or c is 'ー' | 'ｰ' | 'ﾞ' | 'ﾟ' | '〆' | '〼' | '〱'..='〵'
}

fn is_dash(c: Char) -> Bool { c is '-' | '–' | '−' }

// Whether `c`, at byte `at`, is a sign or a leading point. It mustn't directly follow a word.
fn is_prefix(sentence: Str, at: Size, c: Char) -> Bool {
  if is_dash(c) { return starts_with_number(sentence[at + c.utf8_size()..]) }
  c == '.' and starts_with_point_and_digit(sentence[at..]) and not sentence[..at].ends_with(".")
}

// A number may begin with a currency symbol, a leading point or both. A fraction such as ½ is one.
fn starts_with_number(text: Str) -> Bool {
  (_, amount) = unicode.split_prefix_where(text, c => unicode.category(c) is :currency_symbol)
  starts_with_point_and_digit(amount)
    or first_category(amount) is some(:decimal_number | :other_number)
}

fn starts_with_point_and_digit(text: Str) -> Bool {
  text.starts_with(".") and first_category(text[1..]) is some(:decimal_number)
}

fn first_category(text: Str) -> unicode.Category? { text.chars.first().map(unicode.category) }

fn spans(sentence: Str) -> List<Span> {
  var found = List<Span>(), previous = CharKind.gap
  for (start, c) in unicode.char_indices(sentence) {
    kind: CharKind = if previous is not :letter and is_prefix(sentence, start, c) {
      :prefix
    } else {
      kind_of(c)
    }

    continues_word = match kind {
      :letter => previous is :letter | :joiner
      :mark => previous is :letter | :ideograph
      else => false
    }

    end = start + c.utf8_size()
    if continues_word {
      found[found.size - 1].end = end
    } else if kind is :letter | :ideograph | :prefix {
      found.push(Span { start, end })
    }

    previous = match kind {
      :mark if continues_word => previous
      :joiner if previous is :letter => :joiner
      :mark | :joiner => :gap
      :prefix => :letter
      else => kind
    }
  }

  found
}

pub fn count(sentence: Str) -> Size { spans(sentence).size }

// The sentence's words, each spelled so that `==` tells whether two are the same word.
pub fn keys(sentence: Str) -> List<Text> {
  spans(sentence).map(span => key_of(sentence[span.start..span.end]))
}

fn key_of(word: Str) -> Text {
  if word.is_ascii() { return word.lower_ascii() }
  key = unicode.name_key(word).replace("’", "'")

  // The three dashes are the same sign.
  match key.chars.first() {
    some(c) if is_dash(c) and is_prefix(key, 0, c) => "-{key[c.utf8_size()..]}"
    else => key
  }
}

// The sentence cut into one part for each word, as it's written and with what follows it.
pub fn as_written(sentence: Str) -> List<Text> {
  found = spans(sentence)
  List.filled_by(found.size, i => {
    start = if i == 0 { 0 } else { found[i].start }
    Text(sentence[start..(found.get(i + 1)?.start else sentence.size)])
  })
}

expect keys("“Don’t stop,” she said—twice.") == ["don't", "stop", "she", "said", "twice"]

expect keys("Pay $3.50 (or 10%) by e-mail... now")
  == ["pay", "$3.50", "or", "10%", "by", "e-mail", "now"]

expect keys("CAFE\u{301}\u{a0}Straße") == keys("café straße")
expect keys("résumé") != keys("resume")
expect keys("电池USB充电。") == ["电", "池", "usb", "充", "电"]
expect keys("サーバー2") == ["サ", "ー", "バ", "ー", "2"]
expect keys(each("", " … ", "--", "\u{301}")).is_empty()
expect as_written("“Stop,” she said.") == ["“Stop,” ", "she ", "said."]

test "a sentence's written parts add up to it, with one for each word" (sentence: Text) {
  parts = as_written(sentence)
  expect parts.size == keys(sentence).size
  expect parts.is_empty() or parts.join("") == sentence
}
