// A quick way to rule out most of the memory, by the words that a sentence doesn't share.
import ./distance { fewest_changes }

// At least this many words have to change. Words are numbers here, and `is_wanted` has a place for
// each.
pub fn least_changes(past: [Size], wanted: [Size], is_wanted: [Bool]) -> Int {
  proved require covers(is_wanted, past, wanted)
  claim result <= fewest_changes(past, wanted, past.size, wanted.size)

  proof unwanted_words_must_change(past, wanted, is_wanted, past.size, wanted.size)
  past.count(word => not is_wanted[word]) + max(0, wanted.size - past.size)
}

pub spec fn covers(is_wanted: [Bool], past: [Size], wanted: [Size]) -> Bool {
  (every word in past { word < is_wanted.size })
    and every word in wanted { word < is_wanted.size and is_wanted[word] }
}

// Each word that isn't wanted costs a change, and so does each by which the past one is shorter.
proof fn unwanted_words_must_change(
  past: [Size],
  wanted: [Size],
  is_wanted: [Bool],
  i: Int,
  j: Int,
) {
  require covers(is_wanted, past, wanted)
  require 0 <= i <= past.size and 0 <= j <= wanted.size
  claim past[..i].count(word => not is_wanted[word]) + max(0, j - i)
    <= fewest_changes(past, wanted, i, j)
  decreases i + j

  if i == 0 or j == 0 { return }
  unwanted_words_must_change(past, wanted, is_wanted, i - 1, j)
  unwanted_words_must_change(past, wanted, is_wanted, i, j - 1)
  unwanted_words_must_change(past, wanted, is_wanted, i - 1, j - 1)
}
