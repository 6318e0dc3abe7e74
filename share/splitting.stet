// Cuts a job's text into sentences. The page shows the result as the text is typed, and the server
// cuts it again when the job is saved.
import unicode

pub data Sentence { text: Text, starts_paragraph: Bool }

// A line break always ends a sentence. With `by_lines`, nothing else does.
pub fn split(text: Str, by_lines: Bool) -> List<Sentence> {
  // A blank sentence couldn't be translated, or go in the memory.
  claim every sentence in result { not sentence.text.is_blank() }

  var sentences = List<Sentence>()
  for line in text.lines() {
    paragraph = unicode.trim(line)
    if paragraph.is_empty() { continue }
    parts: List<Text> = if by_lines { [Text(paragraph)] } else { split_paragraph(paragraph) }
    for i, part in parts {
      if part.is_blank() { continue }  // Trimming leaves a zero-width space.
      sentences.push(Sentence { text: part, starts_paragraph: i == 0 })
    }
  }

  sentences
}

fn split_paragraph(paragraph: Str) -> List<Text> {
  var parts = List<Text>(), start: Size = 0
  for (at, c) in unicode.char_indices(paragraph) {
    if at < start or not is_stop(c) { continue }
    rest = after_stops(paragraph[at..])
    if ends_sentence(paragraph[start..at], c, rest) {
      end = paragraph.size - rest.size
      parts.push(unicode.trim(paragraph[start..end]))
      start = end
    }
  }

  if start < paragraph.size { parts.push(unicode.trim(paragraph[start..])) }
  parts
}

// What follows the stops and closers that `text` begins with. The point of ".5" isn't one of them.
fn after_stops(text: Str) -> Str {
  (stops, rest) = unicode.split_prefix_where(text, c => is_stop(c) or is_closer(c))
  has_leading_point = stops.ends_with(".")
    and not stops.ends_with("..")
    and rest.chars.first() is some(c)
    and unicode.is_digit(c)
  if has_leading_point { text[stops.size - 1..] } else { rest }
}

fn is_stop(c: Char) -> Bool { c is '.' | '!' | '?' | '…' | '؟' | '।' or is_wide_stop(c) }

// Chinese and Japanese put no space after these.
fn is_wide_stop(c: Char) -> Bool { c is '。' | '！' | '？' }

fn is_closer(c: Char) -> Bool {
  c is '"' | '\'' | ')' | ']' | '”' | '’' | '“' | '»' | '«' | '」'
}

// Whether a stop ends a sentence, given the text on each side of it.
fn ends_sentence(before: Str, stop: Char, after: Str) -> Bool {
  if is_wide_stop(stop) { return true }

  (space, next) = unicode.split_prefix_where(after, c => c is ' ' | '\t')
  if space.is_empty() or next.starts_with("»") { return false }
  if not unicode.split_prefix_where(next, unicode.is_lower).0.is_empty() { return false }
  stop != '.' or not ends_in_abbreviation(before)
}

const abbreviations: List<Text> = [
  "approx", "bzw", "ca", "cf", "dr", "fig", "ggf", "inkl", "mme", "mr", "mrs", "ms", "nr", "prof",
  "sr", "sra", "st", "vgl", "vs",
]

// An initial counts, as does the number of an item in a list.
fn ends_in_abbreviation(text: Str) -> Bool {
  (_, word) = unicode.split_suffix_where(text, unicode.is_word_char)
  is_initial = word.char_count() == 1 and word.to_int() is none
  is_item_number = unicode.trim(text).chars.all(c => c.is_digit() or c == '.')
  is_initial or is_item_number or abbreviations.has(word.lower_ascii())
}
