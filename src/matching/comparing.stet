// Compares a past sentence with all of a page's at once, so that each of its words is looked up
// once.
import ./distance { fewest_changes }
import ./overlap
import ./stretches { Wanted }
import ./words { are_numbers }

pub spec fn changes_needed(past: Str, sentence: Str) -> Int {
  opaque

  (past_words, wanted) = (words.keys(past), words.keys(sentence))
  fewest_changes(past_words, wanted, past_words.size, wanted.size)
}

// At most half as many words have to change as the job's sentence has.
pub spec fn resembles(past: Str, sentence: Str) -> Bool {
  opaque

  size = words.keys(sentence).size
  size > 0 and 2 * changes_needed(past, sentence) <= size
}

pub type Comparer {
  pub readonly sentences: List<Text>,
  vocabulary: Set<Text>,
  wanted: List<Wanted>,
}
  claim @wanted.size == @sentences.size
  claim every at, wanted in @wanted { is_numbered(wanted, words.keys(@sentences[at]), @vocabulary) }

spec fn is_numbered(wanted: Wanted, keys: [Text], vocabulary: Set<Text>) -> Bool {
  wanted.has_word.size == vocabulary.size + 1
    and are_numbers(wanted.words, keys, vocabulary)
    and every word in keys { vocabulary.has(word) }
}

pub fn Comparer.new(sentences: [Text]) -> Comparer {
  claim result.sentences == sentences

  var vocabulary = Set<Text>(), wanted = List<Wanted>()
  for at, sentence in sentences {
    invariant every done in sentences[..at] {
      every word in words.keys(done) { vocabulary.has(word) }
    }

    for word in words.keys(sentence) { vocabulary.add(word) }
  }

  for at, sentence in sentences {
    invariant wanted.size == at
    invariant every i, it in wanted { is_numbered(it, words.keys(sentences[i]), vocabulary) }

    wanted.push(Wanted(words.numbers(sentence, vocabulary), vocabulary.size + 1))
  }

  Comparer { sentences, vocabulary, wanted }
}

// For each sentence, the number of words to change, or none if the past one doesn't resemble it.
pub fn Comparer.changes_from(self, past: Str) -> List<Int?> {
  claim result.size == @sentences.size
  claim every at, changes in result { is_answer(changes, past, @sentences[at]) }

  numbers = words.numbers(past, @vocabulary)
  answers = @wanted.map(wanted => changes_if_close(numbers, wanted))
  prove every at, changes in answers { is_answer(changes, past, @sentences[at]) } by {
    spec (past_keys, keys) = (words.keys(past), words.keys(@sentences[at]))
    numbers_change_as_words_do(
      numbers,
      @wanted[at].words,
      past_keys,
      keys,
      past_keys.size,
      keys.size,
    )
  }

  answers
}

pub spec fn is_answer(changes: Int?, past: Str, sentence: Str) -> Bool {
  match changes {
    some(count) => resembles(past, sentence) and count == changes_needed(past, sentence)
    none => not resembles(past, sentence)
  }
}

fn changes_if_close(past: [Size], wanted: Wanted) -> Int? {
  proved require every word in past { word < wanted.has_word.size }
  spec needed = fewest_changes(past, wanted.words, past.size, wanted.words.size)
  claim (result is not none) == (wanted.words.size > 0 and 2 * needed <= wanted.words.size)
  claim if result is some(changes) { changes == needed }

  size = wanted.words.size
  proof lengths_must_meet(past, wanted.words, past.size, size)
  if size == 0 or 2 * (past.size - size).abs() > size { return none }
  if 2 * overlap.least_changes(past, wanted.words, wanted.has_word) > size { return none }
  changes = wanted.changes_from(past)
  if 2 * changes <= size { changes } else { none }
}

proof fn lengths_must_meet(past: [Size], wanted: [Size], i: Int, j: Int) {
  require 0 <= i <= past.size and 0 <= j <= wanted.size
  claim max(i - j, j - i) <= fewest_changes(past, wanted, i, j)
}

proof fn numbers_change_as_words_do(
  past: [Size],
  wanted: [Size],
  past_keys: [Text],
  wanted_keys: [Text],
  i: Int,
  j: Int,
) {
  require past.size == past_keys.size and wanted.size == wanted_keys.size
  require 0 <= i <= past.size and 0 <= j <= wanted.size
  require every a in 0..past.size {
    every b in 0..wanted.size { (past[a] == wanted[b]) == (past_keys[a] == wanted_keys[b]) }
  }

  claim fewest_changes(past, wanted, i, j) == fewest_changes(past_keys, wanted_keys, i, j)
  decreases i + j

  if i == 0 or j == 0 { return }
  numbers_change_as_words_do(past, wanted, past_keys, wanted_keys, i - 1, j)
  numbers_change_as_words_do(past, wanted, past_keys, wanted_keys, i, j - 1)
  numbers_change_as_words_do(past, wanted, past_keys, wanted_keys, i - 1, j - 1)
}
