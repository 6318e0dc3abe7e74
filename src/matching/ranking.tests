import random

fn own(source: Str, target: Str = "") -> Candidate { Candidate(source, target, is_own: true) }
fn lent(source: Str, target: Str = "") -> Candidate { Candidate(source, target, is_own: false) }

fn ranked(sentence: Str, candidates: [Candidate]) -> List<Text> {
  rank(sentence, candidates)
    .map(found => "{found.changes} {found.candidate.source}{found.candidate.target}")
}

test "the closest comes first, and up to half the words may change" {
  memory = [
    own("Close a window now."),
    own("Close the window now."),
    own("Open a window now."),
    lent("Close the door now."),
    own("Close the door now, and tell nobody."),
  ]

  expect ranked("Close the door now.", memory)
    == ["0 Close the door now.", "1 Close the window now.", "2 Close a window now."]
}

test "a tie goes to the very same text, then to the client's own, and then by the wording" {
  memory = [lent("stop", "b"), lent("stop", "a"), own("stop!"), lent("Stop.")]
  expect ranked("Stop.", memory) == ["0 Stop.", "0 stop!", "0 stopa", "0 stopb"]
}

test "a pair that several clients have is shown once, as the client's own" {
  matches = rank("Stop.", [lent("Stop.", "Halt."), own("Stop.", "Halt."), lent("Stop.", "Halt.")])
  expect matches.map(found => found.candidate.is_own) == [true]
}

test "of a pair that two other clients have, the same one's is lent whichever was entered first" {
  alders = Candidate("Stop.", "Halt.", is_own: false, ["alder"])
  cedars = Candidate("Stop.", "Halt.", is_own: false, ["cedar"])
  expect rank("Stop.", [alders, cedars]) == rank("Stop.", [cedars, alders])
}

test "a sentence of one word needs that word, and one with no words matches nothing" {
  expect ranked("Stop.", [own("Go."), own("Stop here.")]).is_empty()
  expect ranked("***", [own("***"), own("Go.")]).is_empty()
}

// With so few words, generated sentences often match and tie.
type FewWords = red | green | blue
type Lender = alder | birch | cedar
type Lenders = List<Lender> where it.size <= 2
data Drawn { source: [FewWords; 3], target: FewWords, is_own: Bool, lenders: Lenders }

test "the matches don't depend on the order in which the pairs were entered" (
  memory: List<Drawn>,
  seed: Int,
) {
  candidates = memory.map(drawn => {
    source = drawn.source.map(word => "{word.name}").join(" ")
    Candidate(source, drawn.target.name, drawn.is_own, drawn.lenders.map(lender => "{lender.name}"))
  })

  var shuffled = copy candidates, generator = random.new(seed)
  generator.shuffle(edit shuffled)
  expect rank("red green blue red", shuffled) == rank("red green blue red", candidates)
}
