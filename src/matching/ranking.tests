import random
import ./distance
import ./words

fn own(source: Str, target: Str = "") -> Candidate { Candidate { source, target, is_own: true } }
fn lent(source: Str, target: Str = "") -> Candidate { Candidate { source, target, is_own: false } }

fn shortlists(sentences: [Text], candidates: [Candidate]) -> List<Shortlist> {
  var ranker = Ranker(sentences)
  for at, candidate in candidates {
    is_repeat = candidates[..at].any(it => it.has_wording_of(candidate))
    ranker.offer(candidate, ranker.comparer.changes_from(candidate.source), is_repeat)
  }

  copy ranker.shortlists
}

fn rank(sentence: Text, candidates: [Candidate]) -> List<Match> {
  copy shortlists([sentence], candidates)[0].closest
}

fn ranked(sentence: Text, candidates: [Candidate]) -> List<Text> {
  rank(sentence, candidates)
    .map(found => "{found.changes} {found.candidate.source}{found.candidate.target}")
}

test "the closest comes first, and up to half the words may change" {
  memory = [
    own("Close a window now."),
    own("Close the window now."),
    own("Open a window now."),
    lent("Close the door now."),
    own("Close the door now, and tell nobody."),
  ]

  expect ranked("Close the door now.", memory)
    == ["0 Close the door now.", "1 Close the window now.", "2 Close a window now."]
}

test "a tie goes to the very same text, then to the client's own, and then by the wording" {
  memory = [lent("stop", "b"), lent("stop", "a"), own("stop!"), lent("Stop.")]
  expect ranked("Stop.", memory) == ["0 Stop.", "0 stop!", "0 stopa"]
  expect ranked("Stop.", memory[..3]) == ["0 stop!", "0 stopa", "0 stopb"]
}

test "a pair that several clients have is shown once, as the client's own" {
  matches = rank("Stop.", [lent("Stop.", "Halt."), own("Stop.", "Halt."), lent("Stop.", "Halt.")])
  expect matches.map(found => found.candidate.is_own) == [true]
}

test "of a pair that two other clients have, the same one's is lent whichever was entered first" {
  alders = Candidate { ..lent("Stop.", "Halt."), lender_ids: ["alder"] }
  cedars = Candidate { ..alders, lender_ids: ["cedar"] }
  expect rank("Stop.", [alders, cedars]) == rank("Stop.", [cedars, alders])
}

test "a sentence of one word needs that word, and one with no words matches nothing" {
  expect ranked("Stop.", [own("Go."), own("Stop here.")]).is_empty()
  expect ranked("***", [own("***"), own("Go.")]).is_empty()
}

// With so few words, generated sentences often match and tie.
type FewWords = red | green | blue
type Lender = alder | birch | cedar
type Lenders = List<Lender> where it.size <= 2
data Drawn { source: [FewWords; 3], target: FewWords, is_own: Bool, lenders: Lenders }

fn text_of(chosen: [FewWords]) -> Text { chosen.map(word => "{word.name}").join(" ") }

fn Drawn.candidate(self) -> Candidate {
  lender_ids = @lenders.map(lender => "{lender.name}")
  Candidate { source: text_of(@source), target: @target.name, is_own: @is_own, lender_ids }
}

test "the matches don't depend on the order in which the pairs were entered" (
  memory: List<Drawn>,
  seed: Int,
) {
  candidates = memory.map(drawn => drawn.candidate())
  var shuffled = copy candidates, generator = random.new(seed)
  generator.shuffle(edit shuffled)
  expect shortlists(["red green blue red"], shuffled)
    == shortlists(["red green blue red"], candidates)
}

// Keeps every match and sorts them all, as NOTES.md puts it.
fn plain_shortlist(sentence: Str, candidates: [Candidate]) -> Shortlist {
  wanted = words.keys(sentence)
  var matches = candidates
    .map(candidate => Match {
      candidate,
      changes: distance.changes(words.keys(candidate.source), wanted),
    })
    .filter(found => not wanted.is_empty() and 2 * found.changes <= wanted.size)
  matches.sort_by(found => {
    Candidate { source, target, is_own, lender_ids } = copy found.candidate
    (found.changes, source != sentence, not is_own, source, target, lender_ids.size, lender_ids)
  })

  var wordings = Set<(Text, Text)>(), firsts = List<Match>()
  for found in matches {
    if wordings.add((copy found.candidate.source, copy found.candidate.target)) {
      firsts.push(found)
    }
  }

  Shortlist { closest: firsts.first_items(3), count: firsts.size }
}

test "each of a page's sentences gets what sorting all of its matches would give" (
  memory: List<Drawn>,
  page: List<List<FewWords>>,
) {
  (candidates, sentences) = (memory.map(drawn => drawn.candidate()), page.map(it => text_of(it)))
  expect shortlists(sentences, candidates) == sentences.map(it => plain_shortlist(it, candidates))
}

test "changes are counted right in sentences of several times 64 words" (seed: Int) {
  var generator = random.new(seed)
  texts = List.filled_by(4, _ => {
    size = [63, 64, 65, 127, 128, 129, 200][generator.below(7)]
    text_of(List.filled_by(size, _ => FewWords.all[generator.below(3)]))
  })

  candidates = texts.map(text => own(text))
  expect shortlists(texts, candidates) == texts.map(it => plain_shortlist(it, candidates))
}
