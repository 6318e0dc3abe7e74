// What counts as no text at all. Don't call `Str.is_blank`, which only knows spaces.

// Whether it has only spaces, including zero-width ones, and control characters.
pub fn is_blank(text: Str) -> Bool {
  claim result == not has_text(text)

  for c in text.chars {
    if not (is_control(c) or c.is_space() or has_no_width(c)) { return false }
  }

  true
}

fn is_control(c: Char) -> Bool { c is '\u{0}'..='\u{1f}' | '\u{7f}'..='\u{9f}' }

fn has_no_width(c: Char) -> Bool { c is '\u{200b}'..='\u{200d}' | '\u{2060}' | '\u{feff}' }

// For claims, this says what isn't blank, by the characters' numbers.
pub spec fn has_text(text: Str) -> Bool {
  any n in utf8_chars(text) { not is_blank_char(n) and 0x1f < n and not 0x7f <= n <= 0x9f }
}

// The weaker test that the saved types in src/state.stet keep. It lets a control character by.
pub fn is_only_spaces(text: Str) -> Bool { text.is_blank() }
