// A second way to rule a pair out, for long sentences, whose sketches have nearly every bit. It
// looks at each word once, where counting the changes looks at every two.
import ./distance { fewest_changes }

// At least this many words have to change. `vocabulary` has all the words of `wanted`.
pub fn least_changes(past: [Text], wanted: [Text], vocabulary: Set<Text>) -> Int {
  proved require every word in wanted { vocabulary.has(word) }
  claim result <= fewest_changes(past, wanted, past.size, wanted.size)

  proof unwanted_words_must_change(past, wanted, vocabulary, past.size, wanted.size)
  past.count(word => not vocabulary.has(word)) + max(0, wanted.size - past.size)
}

// Each word that isn't wanted costs a change, and so does each by which the past one is shorter.
proof fn unwanted_words_must_change(
  past: [Text],
  wanted: [Text],
  vocabulary: Set<Text>,
  i: Int,
  j: Int,
) {
  require every word in wanted { vocabulary.has(word) }
  require 0 <= i <= past.size and 0 <= j <= wanted.size
  claim past[..i].count(word => not vocabulary.has(word)) + max(0, j - i)
    <= fewest_changes(past, wanted, i, j)
  decreases i + j

  if i == 0 or j == 0 { return }
  unwanted_words_must_change(past, wanted, vocabulary, i - 1, j)
  unwanted_words_must_change(past, wanted, vocabulary, i, j - 1)
  unwanted_words_must_change(past, wanted, vocabulary, i - 1, j - 1)
}
