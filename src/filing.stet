// The pairs that a finished job adds to the memory.
import server/private_rows { Private }
import ./lending
import ./state { Job, Pair, SourceText, Wording }

// One of the job's sentences, opened.
pub data Translated { source: Text, translation: Text, lender_ids: List<Text> }

// Earlier releases took a zero-width space for a sentence or a translation. Those make no pair.
fn Translated.wording(self) -> Wording? {
  Wording { source: try SourceText.of(@source), target: try state.as_target(@translation) }
}

// A wording that the job has more than once makes one pair, with the lenders of them all.
pub fn pairs_from(job: Job, sentences: [Translated]) -> List<Pair> {
  // No text that a job holds can keep it out of the memory.
  claim never panics

  var lenders = Map<Wording, List<Text>>()
  for sentence in sentences {
    wording = sentence.wording() else continue
    edit lender_ids = lenders.get_or_insert(wording, [])
    lending.add_lenders(edit lender_ids, sentence.lender_ids)
  }

  lenders.map((wording, lender_ids) => Pair {
    languages: job.languages,
    wording: Private(job.client_id, wording),
    lender_ids,
  })
}
