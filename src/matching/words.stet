// What counts as a word. Case and punctuation don't count, but accents and symbols such as € do,
// and so do a number's sign and its leading point.
import unicode
import xxh

// ## What a reader sees

// The plain form of a character that has several, or none if it can't be seen.
fn plain_form(c: Char) -> Char? {
  match c {
    '\u{2010}' | '\u{2011}' | '\u{fe63}' | '\u{ff0d}' => '-'  // such as a wide or non-breaking one
    '\u{2012}' => '–'                                         // a figure dash
    '\u{66b}' | '\u{2024}' | '\u{fe52}' | '\u{ff0e}' => '.'   // such as a wide or an Arabic one
    '\u{66a}' | '\u{fe6a}' | '\u{ff05}' => '%'
    '\u{609}' => '‰'
    '\u{60a}' => '‱'
    _ if unicode.is_default_ignorable(c) => none
    else => c
  }
}

fn as_read(sentence: Str) -> Text {
  if sentence.is_ascii() { return Text(sentence) }
  var seen = ""
  for c in sentence.chars {
    if plain_form(c) is some(plain) { seen.push_char(plain) }
  }

  seen
}

// For each byte of `as_read(sentence)`, where its character starts in the sentence.
fn origins(sentence: Str) -> List<Size> {
  var starts = List<Size>()
  for (start, c) in unicode.char_indices(sentence) {
    if plain_form(c) is some(plain) { starts.grow_by(plain.utf8_size(), start) }
  }

  starts
}

// ## Words

// Where a word is in its sentence as it's read, in bytes.
data Span { start: Size, end: Size }

type CharKind =
  | letter
  | mark       // An accent that's typed after its letter.
  | ideograph  // Chinese and Japanese have no spaces, so each of their characters is a word.
  | joiner     // It's part of a word only between two letters, as in "don't" or "3.5".
  | prefix     // A sign or a leading point. It's part of the number after it, as in "-18" or ".5".
  | gap

fn kind_of(c: Char) -> CharKind {
  if c is '%' | '‰' | '‱' { return :letter }
  if c is '\'' | '’' | '-' | '.' | ',' | ':' { return :joiner }
  match unicode.category(c) {
    :nonspacing_mark | :spacing_mark | :enclosing_mark => :mark
    :currency_symbol | :math_symbol | :other_symbol | :other_number => :letter
    _ if not unicode.is_word_char(c) => :gap
    _ if is_chinese_or_japanese(c) => :ideograph
    else => :letter
  }
}

// Unicode gives no one script to the few that are listed, such as the long vowel of フリーザー.
fn is_chinese_or_japanese(c: Char) -> Bool {
  unicode.script(c) is :han | :hiragana | :katakana
    or c is 'ー' | 'ｰ' | 'ﾞ' | 'ﾟ' | '〆' | '〼' | '〱'..='〵'
}

fn is_dash(c: Char) -> Bool { c is '-' | '–' | '−' }

// Whether `c`, at byte `at`, is a sign or a leading point. Neither directly follows a word, except
// that a sign may follow a symbol, as in "≤-5".
fn is_prefix(sentence: Str, at: Size, c: Char, follows_word: Bool) -> Bool {
  if is_dash(c) {
    return (not follows_word or ends_with_symbol(sentence[..at]))
      and starts_with_number(sentence[at + c.utf8_size()..])
  }

  c == '.'
    and not follows_word
    and starts_with_point_and_digit(sentence[at..])
    and not sentence[..at].ends_with(".")
}

fn ends_with_symbol(text: Str) -> Bool {
  text.chars.last().map(unicode.category) is some(:math_symbol | :currency_symbol)
}

// A number may begin with a currency symbol, a leading point or both. A fraction such as ½ is one.
fn starts_with_number(text: Str) -> Bool {
  amount = after_currency(text)
  starts_with_point_and_digit(amount)
    or first_category(amount) is some(:decimal_number | :other_number)
}

// What follows a currency symbol, as in "$40", "US$40" or "€ 40", or else all of the text.
fn after_currency(text: Str) -> Str {
  (country, rest) = unicode.split_prefix_where(text, c => c is 'a'..='z' | 'A'..='Z')
  (symbol, amount) = unicode.split_prefix_where(rest, c => unicode.category(c) is :currency_symbol)
  if symbol.is_empty() or country.size > 3 { return text }
  unicode.split_prefix_where(amount, c => c.is_space()).1
}

fn starts_with_point_and_digit(text: Str) -> Bool {
  text.starts_with(".") and first_category(text[1..]) is some(:decimal_number)
}

fn first_category(text: Str) -> unicode.Category? { text.chars.first().map(unicode.category) }

const plain_letters = ascii_set_where(c => c is 'a'..='z' | 'A'..='Z' | '0'..='9')

// The kind of character at `start`, and where it ends. A run of plain letters is taken at once.
inline fn piece_at(sentence: Str, start: Size, follows_word: Bool) -> (CharKind, Size) {
  if sentence[start] == ' ' { return (:gap, start + 1) }
  if plain_letters.has(sentence[start]) {
    return (:letter, sentence.bytes.skip(start, plain_letters))
  }

  c = sentence[start..].chars.first() else panic("the sentence goes on")
  end = start + c.utf8_size()
  if is_prefix(sentence, start, c, follows_word) { (:prefix, end) } else { (kind_of(c), end) }
}

fn spans(sentence: Str) -> List<Span> {
  var found = List<Span>(), previous = CharKind.gap, end: Size = 0
  found.reserve(sentence.size / 4)
  while end < sentence.size {
    start = end
    (kind, next) = piece_at(sentence, start, follows_word: previous is :letter)
    end = next
    continues_word = match kind {
      :letter => previous is :letter | :joiner
      :mark => previous is :letter | :ideograph
      :prefix => previous is :letter
      else => false
    }

    if continues_word {
      found[found.size - 1].end = end
    } else if kind is :letter | :ideograph | :prefix {
      found.push(Span { start, end })
    }

    previous = match kind {
      :mark if continues_word => previous
      :joiner if previous is :letter => :joiner
      :mark | :joiner => :gap
      :prefix => :letter
      else => kind
    }
  }

  found
}

pub fn count(sentence: Str) -> Size { spans(as_read(sentence)).size }

// The sentence's words, each spelled so that `==` tells whether two are the same word.
pub fn keys(sentence: Str) -> List<Text> {
  packed = PackedKeys(sentence)
  packed.list().map(key => Text(key))
}

// Two texts with the same words have the same fingerprint, and two others hardly ever do. A text
// with no words has none.
pub fn fingerprint(text: Str) -> u64? {
  found = keys(text)
  if found.is_empty() { none } else { xxh.xxh64(found.join(" ")) }
}

// Gives each key's number, without making a text for each, since the whole memory goes through
// this.
pub fn numbers(sentence: Str, vocabulary: Set<Text>) -> List<Size> {
  claim are_numbers(result, keys(sentence), vocabulary)

  packed = PackedKeys(sentence)
  packed.list().map(key => number_of(key, vocabulary))
}

// The words that aren't in the vocabulary all get the same number.
fn number_of(key: Str, vocabulary: Set<Text>) -> Size {
  claim is_number(result, key, vocabulary)

  vocabulary.position(key) else vocabulary.size
}

pub spec fn are_numbers(numbers: [Size], keys: [Text], vocabulary: Set<Text>) -> Bool {
  numbers.size == keys.size
    and every i, number in numbers { is_number(number, keys[i], vocabulary) }
}

spec fn is_number(number: Size, key: Str, vocabulary: Set<Text>) -> Bool {
  if not vocabulary.has(key) { return number == vocabulary.size }
  number < vocabulary.size
    and vocabulary.key_at(number) == key
    and vocabulary.position(key) == number
}

// A sentence's keys, as parts of one text.
data PackedKeys { text: Text, spans: List<Span> }

fn PackedKeys.new(sentence: Str) -> PackedKeys {
  if sentence.is_ascii() {
    return PackedKeys { text: sentence.lower_ascii(), spans: spans(sentence) }
  }

  seen = as_read(sentence)
  var packed = PackedKeys { text: seen.lower_ascii(), spans: spans(seen) }
  for edit span in packed.spans {
    word = seen[span.start..span.end]
    if word.is_ascii() { continue }
    start = packed.text.size
    packed.text.add(with_plain_signs(unicode.name_key(word).replace("’", "'")))
    span = Span { start, end: packed.text.size }
  }

  packed
}

fn PackedKeys.list(self) -> List<Str> { @spans.map(span => @text[span.start..span.end]) }

// The three dashes are the same sign.
fn with_plain_signs(word: Str) -> Text {
  var plain = ""
  for (at, c) in unicode.char_indices(word) {
    is_sign =
      is_dash(c) and (at == 0 or ends_with_symbol(word[..at])) and at + c.utf8_size() < word.size
    plain.push_char(if is_sign { '-' } else { c })
  }

  plain
}

// The sentence cut into one part for each word, as it's written and with what follows it.
pub fn as_written(sentence: Str) -> List<Text> {
  origin = origins(sentence)
  starts = spans(as_read(sentence)).map(span => origin[span.start])
  List.filled_by(starts.size, i => {
    start = if i == 0 { 0 } else { starts[i] }
    Text(sentence[start..(starts.get(i + 1) else sentence.size)])
  })
}

expect keys("“Don’t stop,” she said—twice.") == ["don't", "stop", "she", "said", "twice"]

expect keys("Pay $3.50 (or 10%) by e-mail... now")
  == ["pay", "$3.50", "or", "10%", "by", "e-mail", "now"]

expect keys("CAFE\u{301}\u{a0}Straße") == keys("café straße")
expect keys("Bedienungs\u{ad}anleitung e\u{2011}mail") == ["bedienungsanleitung", "e-mail"]
expect keys("résumé") != keys("resume")
expect keys("电池USB充电。") == ["电", "池", "usb", "充", "电"]
expect keys("サーバー2") == ["サ", "ー", "バ", "ー", "2"]
expect keys(each("", " … ", "--", "\u{301}")).is_empty()
expect as_written("“Stop,” she said.") == ["“Stop,” ", "she ", "said."]

test "a sentence's written parts add up to it, with one for each word" (sentence: Text) {
  parts = as_written(sentence)
  expect parts.size == keys(sentence).size
  expect parts.is_empty() or parts.join("") == sentence
}
