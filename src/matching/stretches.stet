// Counts the changes between two sentences 64 words at a time, by Myers's method. Two neighbors in
// the table of `fewest_changes` differ by at most one, so a stretch of a row fits in two u64s.
// Words are given as numbers here.
import ./distance { fewest_changes }

const stretch_size = 64

// A sentence that's ready to be compared with many others.
pub type Wanted {
  pub readonly words: List<Size>,
  pub readonly has_word: List<Bool>,  // for each number that a word may have
  places: List<List<u64>>,  // for each stretch and each word, a bit for each place that it has
}
  claim every word in @words { word < @has_word.size and @has_word[word] }
  claim @places.size == @words.size.ceil_div(stretch_size)
  claim every at, places in @places {
    places.size == @has_word.size and are_places(places, @words, at * stretch_size)
  }

spec fn are_places(places: [u64], wanted: [Size], start: Int) -> Bool {
  0 <= start and every word, bits in places {
    every j in 0..min(stretch_size, wanted.size - start) {
      (bit(bits, j) == 1) == (wanted[start + j] == word)
    }
  }
}

pub fn Wanted.new(take words: List<Size>, word_limit: Size) -> Wanted {
  require every word in words { word < word_limit }
  claim result.words == words and result.has_word.size == word_limit

  stretch_count = words.size.ceil_div(stretch_size)
  places = List.filled_by(stretch_count, at => places_in(words, at * stretch_size, word_limit))
  var has_word = List.filled(word_limit, false)
  for word in words { has_word[word] = true }
  Wanted { words, has_word, places }
}

fn places_in(wanted: [Size], start: Size, word_limit: Size) -> List<u64> {
  claim result.size == word_limit and are_places(result, wanted, start)

  var places = List.filled(word_limit, u64(0))
  for at in 0..min(stretch_size, wanted.size - start) {
    invariant places.size == word_limit
    invariant every word, bits in places {
      every j in 0..stretch_size {
        (bit(bits, j) == 1) == (j < at and wanted[start + j] == word)
      }
    }

    word = wanted[start + at]
    places[word] = with_bit(places[word], at)
  }

  places
}

pub fn Wanted.changes_from(self, past: [Size]) -> Int {
  require every word in past { word < @has_word.size }
  claim result == fewest_changes(past, @words, past.size, @words.size)

  var edge = List.filled(past.size, Slope(1)), changes: Int = past.size
  for at, places in @places {
    invariant is_edge(edge, past, @words, min(at * stretch_size, @words.size))
    invariant changes
      == fewest_changes(past, @words, past.size, min(at * stretch_size, @words.size))

    changes = cross(edit edge, past, @words, places, at * stretch_size)
  }

  changes
}

// How much more an answer in the table is than the one before it.
type Slope = Int where -1 <= it <= 1

// Whether `edge` has the slopes down the table's column for `j` wanted words.
spec fn is_edge(edge: [Slope], past: [Size], wanted: [Size], j: Int) -> Bool {
  0 <= j <= wanted.size
    and edge.size == past.size
    and every i, slope in edge { slope == slope_down(past, wanted, i, j) }
}

spec fn slope_down(past: [Size], wanted: [Size], i: Int, j: Int) -> Int {
  require 0 <= i < past.size and 0 <= j <= wanted.size

  fewest_changes(past, wanted, i + 1, j) - fewest_changes(past, wanted, i, j)
}

spec fn slope_along(past: [Size], wanted: [Size], i: Int, j: Int) -> Int {
  require 0 <= i <= past.size and 0 <= j < wanted.size

  fewest_changes(past, wanted, i, j + 1) - fewest_changes(past, wanted, i, j)
}

// Moves the edge over the stretch that begins at `start`, and returns the answer at its foot.
fn cross(edit edge: List<Slope>, past: [Size], wanted: [Size], places: [u64], start: Size) -> Int {
  spec end = min(start + stretch_size, wanted.size)
  proved require start < wanted.size and is_edge(edge, past, wanted, start)
  proved require are_places(places, wanted, start)
  claim is_edge(edge, past, wanted, end) and result == fewest_changes(past, wanted, past.size, end)

  size = min(stretch_size, wanted.size - start)
  var along = Slopes.rising(), changes: Int = start + size
  for i, word in past {
    invariant edge.size == past.size and changes == fewest_changes(past, wanted, i, end)
    invariant every k, slope in edge {
      slope == slope_down(past, wanted, k, if k < i { end } else { start })
    }

    invariant along.is_valid()
    invariant every j in 0..size { along.at(j) == slope_along(past, wanted, i, start + j) }

    (down, next) = next_row(along, edge[i], places[word])
    proof fills_the_table(past, wanted, i, start, size, along, edge[i], places[word], down, next)
    edge[i] = down.at(size - 1)
    changes += edge[i]
    along = next
  }

  changes
}

// ## One stretch of one row

// 64 slopes, each of which goes up, goes down or is level.
data Slopes { up: u64, down: u64 }

spec fn Slopes.is_valid(self) -> Bool { @up & @down == 0 }

fn Slopes.rising() -> Slopes {
  claim result.is_valid() and every j in 0..64 { result.at(j) == 1 }

  Slopes { up: u64.max_value(), down: 0 }
}

inline fn Slopes.at(self, j: Int) -> Int {
  require 0 <= j < stretch_size

  bit(@up, j) - bit(@down, j)
}

inline fn bit(bits: u64, j: Int) -> Int {
  require 0 <= j < stretch_size
  claim 0 <= result <= 1

  Int((bits >> j) & 1)
}

fn with_bit(bits: u64, at: Int) -> u64 {
  require 0 <= at < stretch_size
  claim every j in 0..64 { (bit(result, j) == 1) == (j == at or bit(bits, j) == 1) }

  bits | (u64(1) << at)
}

// Gives the slopes from a row down to the next, and those along the next. `left` is the slope down
// just before the stretch, and `same` has a bit for each wanted word that's the past one.
inline fn next_row(along: Slopes, left: Slope, same: u64) -> (Slopes, Slopes) {
  proved require along.is_valid()
  claim result.1.is_valid()
  claim every j in 0..64 { follows_definition(along, left, same, result.0, result.1, j) }

  (left_up, left_down) = (u64(Int(left > 0)), u64(Int(left < 0)))
  level = level_diagonals(along.up, same | left_down) | along.down
  down = Slopes { up: along.down | ~(level | along.up), down: along.up & level }
  (up_before, down_before) = ((down.up <<% 1) | left_up, (down.down <<% 1) | left_down)
  next = Slopes { up: down_before | ~(level | up_before), down: up_before & level }
  prove level == same | along.down | down_before by bits
  prove every j in 0..64 { follows_definition(along, left, same, down, next, j) } by {
    prove bit(up_before, j) == if j == 0 { Int(left > 0) } else { bit(down.up, j - 1) } by bits
    prove bit(down_before, j) == if j == 0 { Int(left < 0) } else { bit(down.down, j - 1) } by bits
    one_place(along, Slopes { up: up_before, down: down_before }, same, level, down, next, j)
  }

  (down, next)
}

// A level diagonal that's under a rise makes the next one level too. The sum carries such a run.
inline fn level_diagonals(rises: u64, starts: u64) -> u64 {
  claim result == starts | ((rises & result) <<% 1) by bits

  (((starts & rises) +% rises) ^ rises) | starts
}

proof fn one_place(
  along: Slopes,
  before: Slopes,
  same: u64,
  level: u64,
  down: Slopes,
  next: Slopes,
  j: Int,
) {
  require along.is_valid() and before.is_valid()
  require 0 <= j < stretch_size and level == same | along.down | before.down
  require down.up == along.down | ~(level | along.up) and down.down == along.up & level
  require next.up == before.down | ~(level | before.up) and next.down == before.up & level

  spec diagonal = min(1 - bit(same, j), min(along.at(j), before.at(j)) + 1)
  claim down.at(j) == diagonal - along.at(j) and next.at(j) == diagonal - before.at(j)
}

// The rule of `fewest_changes` for one answer, less the answer that's diagonally before it.
spec fn follows_definition(
  along: Slopes,
  left: Slope,
  same: u64,
  down: Slopes,
  next: Slopes,
  j: Int,
) -> Bool {
  require 0 <= j < stretch_size

  before = if j == 0 { left } else { down.at(j - 1) }
  diagonal = min(1 - bit(same, j), min(along.at(j), before) + 1)
  down.at(j) == diagonal - along.at(j) and next.at(j) == diagonal - before
}

proof fn fills_the_table(
  past: [Size],
  wanted: [Size],
  i: Int,
  start: Int,
  size: Int,
  along: Slopes,
  left: Slope,
  same: u64,
  down: Slopes,
  next: Slopes,
) {
  require 0 <= i < past.size and 0 <= start and 0 <= size <= 64 and start + size <= wanted.size
  require left == slope_down(past, wanted, i, start)
  require every j in 0..size {
    follows_definition(along, left, same, down, next, j)
      and along.at(j) == slope_along(past, wanted, i, start + j)
      and (bit(same, j) == 1) == (wanted[start + j] == past[i])
  }

  claim every j in 0..size {
    down.at(j) == slope_down(past, wanted, i, start + j + 1)
      and next.at(j) == slope_along(past, wanted, i + 1, start + j)
  }

  decreases size

  if size > 0 {
    fills_the_table(past, wanted, i, start, size - 1, along, left, same, down, next)
  }
}
