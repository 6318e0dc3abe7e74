// What counts as no text at all.

// For claims: whether it has a character that's neither a space nor a control character.
pub spec fn has_text(text: Str) -> Bool {
  any n in utf8_chars(text) { not is_blank_char(n) and 0x1f < n and not 0x7f <= n <= 0x9f }
}
