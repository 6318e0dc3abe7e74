// Cuts a job's text into sentences. The page shows the result as the text is typed, and the server
// cuts it again when the job is saved.
import unicode
import ./blanks

pub data Sentence { text: Text, starts_paragraph: Bool }

// A line break always ends a sentence. With `by_lines`, nothing else does.
pub fn split(text: Str, by_lines: Bool) -> List<Sentence> {
  // A blank sentence couldn't be translated, or go in the memory.
  claim every sentence in result { blanks.has_text(sentence.text) }

  var sentences = List<Sentence>()
  for line in unicode.split_where(text, is_line_break) {
    paragraph = unicode.trim(line)
    if paragraph.is_empty() { continue }
    parts: List<Text> = if by_lines { [Text(paragraph)] } else { split_paragraph(paragraph) }
    for i, part in parts {
      if blanks.is_blank(part) { continue }  // Trimming only takes off ordinary spaces.
      sentences.push(Sentence { text: part, starts_paragraph: i == 0 })
    }
  }

  sentences
}

fn is_line_break(c: Char) -> Bool { c is '\n'..='\r' | '\u{85}' | '\u{2028}' | '\u{2029}' }

fn split_paragraph(paragraph: Str) -> List<Text> {
  var parts = List<Text>(), start: Size = 0, end: Size = 0
  for (at, c) in unicode.char_indices(paragraph) {
    if at < end or not is_stop(c) { continue }
    rest = after_stops(paragraph[at..], is_wide_stop(c))
    end = paragraph.size - rest.size
    if paragraph[at..end].chars.any(is_wide_stop) or ends_sentence(paragraph[start..end], rest) {
      parts.push(unicode.trim(paragraph[start..end]))
      start = end
    }
  }

  if start < paragraph.size { parts.push(unicode.trim(paragraph[start..])) }
  parts
}

// What follows the stops and closers that `text` begins with. The point of ".5" isn't one of them.
fn after_stops(text: Str, is_wide: Bool) -> Str {
  (stops, rest) = unicode.split_prefix_where(text, c => is_stop(c) or is_closer(c, is_wide))
  has_leading_point = stops.ends_with(".")
    and not stops.ends_with("..")
    and rest.chars.first() is some(c)
    and unicode.is_digit(c)
  if has_leading_point { text[stops.size - 1..] } else { after_french_quote(rest) else rest }
}

// French puts a space before its closing ». In German that opens a quotation, and touches a word.
fn after_french_quote(text: Str) -> Str? {
  rest = try unicode.split_prefix_where(text, c => c.is_space()).1.strip_prefix("»")
  if rest.chars.first() is some(c) and unicode.is_word_char(c) { none } else { rest }
}

fn is_stop(c: Char) -> Bool { c is '.' | '!' | '?' | '…' | '؟' | '।' or is_wide_stop(c) }

// Chinese and Japanese put no space after these.
fn is_wide_stop(c: Char) -> Bool { c is '。' | '！' | '？' }

// A quote such as “ closes a quotation in German, but opens one in Chinese.
fn is_closer(c: Char, follows_wide_stop: Bool) -> Bool {
  match unicode.category(c) {
    :close_punctuation | :final_punctuation => true
    :initial_punctuation => not follows_wide_stop
    else => c is '"' | '\'' | '\u{61c}' | '\u{200e}' | '\u{200f}'  // or a mark of direction
  }
}

// Whether the stops and closers that `before` ends with are the end of a sentence.
fn ends_sentence(before: Str, after: Str) -> Bool {
  // A no-break space by itself ties the two sides together, as in "Art. 5".
  (space, next) = unicode.split_prefix_where(after, c => c.is_space())
  if space.chars.all(c => c is '\u{a0}' | '\u{2007}' | '\u{202f}') { return false }
  if next.chars.first() is some(c) and unicode.is_lower(c) { return false }
  (through_stop, _) = unicode.split_suffix_where(before, c => not is_stop(c))
  not ends_in_abbreviation(through_stop.strip_suffix(".") else return true)
}

const abbreviations: List<Text> = [
  "approx", "bzw", "ca", "cf", "dr", "fig", "ggf", "inkl", "mme", "mr", "mrs", "ms", "nr", "prof",
  "sr", "sra", "st", "vgl", "vs",
]

// An initial counts, as does the number of an item in a list.
fn ends_in_abbreviation(text: Str) -> Bool {
  (before, word) = unicode.split_suffix_where(text, unicode.is_word_char)
  is_item_number = unicode.trim(text).chars.all(c => c.is_digit() or c == '.')
  is_initial(word, before) or is_item_number or abbreviations.has(word.lower_ascii())
}

// The last letter of "°C", "km/h" or "isn't" isn't one, and nor is a Korean word of one syllable.
fn is_initial(word: Str, before: Str) -> Bool {
  letter = word.chars.first() else return false
  ends_longer_word = match before.chars.last() {
    some('°' | '/') => true
    some('\'' | '’') => unicode.is_lower(letter)
    else => false
  }

  word.char_count() == 1
    and not letter.is_digit()
    and not ends_longer_word
    and unicode.script(letter) is not :hangul
}
