// How many words must change to turn one sentence into another, and which.
import ./words

// The fewest words that have to be added, removed or replaced to turn the first `i` words of `past`
// into the first `j` of `wanted`. This is the definition, and the code is proved to agree with it.
pub spec fn fewest_changes<T: Equal>(past: [T], wanted: [T], i: Int, j: Int) -> Int {
  require 0 <= i <= past.size and 0 <= j <= wanted.size
  decreases i + j

  if i == 0 or j == 0 { return i + j }
  by_removing = fewest_changes(past, wanted, i - 1, j) + 1
  by_adding = fewest_changes(past, wanted, i, j - 1) + 1
  by_pairing = fewest_changes(past, wanted, i - 1, j - 1)
    + if past[i - 1] == wanted[j - 1] { 0 } else { 1 }
  min(by_pairing, min(by_removing, by_adding))
}

// Whether `row` has the answer for `i` words of `past` and each beginning of `wanted`.
spec fn is_row(row: [Int], past: [Text], wanted: [Text], i: Int) -> Bool {
  0 <= i <= past.size
    and row.size == wanted.size + 1
    and every j in 0..row.size { row[j] == fewest_changes(past, wanted, i, j) }
}

fn first_row(wanted: [Text]) -> List<Int> { List.filled_by(wanted.size + 1, j => j) }

// Turns row `i` into the next one.
fn advance(edit row: List<Int>, past: [Text], wanted: [Text], i: Size) {
  proved require i < past.size and is_row(row, past, wanted, i)
  claim is_row(row, past, wanted, i + 1)

  var diagonal = row[0]
  row[0] = i + 1
  for j, word in wanted {
    // The row is new as far as `j`, and old after that. `diagonal` is the old value at `j`.
    invariant row.size == wanted.size + 1 and diagonal == fewest_changes(past, wanted, i, j)
    invariant every k in 0..=j { row[k] == fewest_changes(past, wanted, i + 1, k) }
    invariant every k in j + 1..row.size { row[k] == fewest_changes(past, wanted, i, k) }

    by_pairing = diagonal + if past[i] == word { 0 } else { 1 }
    diagonal = row[j + 1]
    row[j + 1] = min(by_pairing, min(row[j + 1], row[j]) + 1)
  }
}

// The plain way to count them, which tests compare stretches.stet with.
pub fn changes(past: [Text], wanted: [Text]) -> Int {
  claim result == fewest_changes(past, wanted, past.size, wanted.size)

  var row = first_row(wanted)
  for i in 0..past.size { advance(edit row, past, wanted, i) }
  row[wanted.size]
}

// ## Showing the changes

pub type Mark = kept | removed | added
pub data Piece { mark: Mark, text: Text }

// Returns the past sentence with the fewest changes marked in it, as a proofreader would mark them.
pub fn mark_changes(past: Str, wanted: Str) -> List<Piece> {
  (past_parts, wanted_parts) = (words.as_written(past), words.as_written(wanted))
  var pieces = List<Piece>(), added = List<Piece>()
  for step in steps(words.keys(past), words.keys(wanted)) {
    // The words that are added go after all those that they replace.
    match step {
      :keep(i) => {
        pieces.append(replace(edit added, []))
        pieces.push(Piece { mark: :kept, text: past_parts[i] })
      }
      :remove(i) => pieces.push(Piece { mark: :removed, text: past_parts[i] })
      :add(j) => added.push(Piece { mark: :added, text: wanted_parts[j] })
    }
  }

  join_runs(pieces + added)
}

// Each has a word's position in its own sentence. A replacement is a `remove` and an `add`.
type Step = keep(Int) | remove(Int) | add(Int)

// Walks back through the table of answers, along a path that has the fewest changes.
fn steps(past: [Text], wanted: [Text]) -> List<Step> {
  rows = all_rows(past, wanted)
  var backward = List<Step>(), i: Int = past.size, j: Int = wanted.size
  while i > 0 or j > 0 {
    if i > 0 and j > 0 and past[i - 1] == wanted[j - 1] {
      (i, j) = (i - 1, j - 1)
      backward.push(:keep(i))
    } else if i > 0 and rows[i][j] == rows[i - 1][j] + 1 {
      i -= 1
      backward.push(:remove(i))
    } else if j > 0 and rows[i][j] == rows[i][j - 1] + 1 {
      j -= 1
      backward.push(:add(j))
    } else {
      (i, j) = (i - 1, j - 1)
      backward.extend([:add(j), :remove(i)])
    }
  }

  backward.reversed()
}

fn all_rows(past: [Text], wanted: [Text]) -> List<List<Int>> {
  var row = first_row(wanted), rows = List<List<Int>>()
  for i in 0..past.size {
    rows.push(row)
    advance(edit row, past, wanted, i)
  }

  rows.push(row)
  rows
}

fn join_runs(pieces: [Piece]) -> List<Piece> {
  var runs = List<Piece>()
  for piece in pieces {
    if runs.last()?.mark == piece.mark {
      runs[runs.size - 1].text.add(piece.text)
    } else {
      runs.push(piece)
    }
  }

  runs
}
