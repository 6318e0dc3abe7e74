// A quick way to rule out most of the memory without comparing words. Each word stands for one of
// 64 bits, and a sentence's sketch has the bits of all its words. A wanted word whose bit isn't in
// the sketch isn't in the sentence, so it costs at least one change.
import ./distance { fewest_changes }

pub fn bit_of(word: Str) -> u64 {
  claim result != 0

  var hash: u64 = 0
  for byte in word.bytes { hash = (hash ^ byte) *% 0x9e37_79b9_7f4a_7c15 }
  u64(1) << (hash >> 58)
}

pub spec fn is_sketch_of(sketch: u64, words: [Text]) -> Bool {
  every word in words { sketch & bit_of(word) != 0 }
}

pub fn of(words: [Text]) -> u64 {
  claim is_sketch_of(result, words)

  var sketch: u64 = 0
  for word in words { sketch |= bit_of(word) }
  sketch
}

// How many of the wanted words, given by their bits, are surely missing from a sentence.
pub fn missing(sketch: u64, wanted_bits: [u64]) -> Int {
  wanted_bits.count(bit => sketch & bit == 0)
}

// Each missing word costs a change, and so does each word by which the past sentence is longer. So
// ruling a sentence out by those never loses a match.
pub proof fn missing_words_must_change(sketch: u64, past: [Text], wanted: [Text], i: Int, j: Int) {
  require is_sketch_of(sketch, past) and 0 <= i <= past.size and 0 <= j <= wanted.size
  claim missing(sketch, wanted.map(word => bit_of(word))[..j]) + max(0, i - j)
    <= fewest_changes(past, wanted, i, j)
  decreases i + j

  if i == 0 or j == 0 { return }
  missing_words_must_change(sketch, past, wanted, i - 1, j)
  missing_words_must_change(sketch, past, wanted, i, j - 1)
  missing_words_must_change(sketch, past, wanted, i - 1, j - 1)
}
