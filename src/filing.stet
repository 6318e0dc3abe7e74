// The pairs that a finished job adds to the memory.
import server/private_rows { Private }
import ./state { Job, Pair, SourceText, Wording }

// One of the job's sentences, opened.
pub data Translated { source: Text, translation: Text, lender_ids: List<Text> }

// Earlier releases took a zero-width space for a sentence or a translation. Those make no pair.
fn Translated.wording(self) -> Wording? {
  Wording { source: try SourceText.of(@source), target: try state.as_target(@translation) }
}

pub fn pairs_from(job: Job, sentences: [Translated]) -> List<Pair> {
  // No text that a job holds can keep it out of the memory.
  claim never panics

  sentences.filter_map(sentence => Pair {
    languages: job.languages,
    wording: Private(job.client_id, try sentence.wording()),
    lender_ids: sentence.lender_ids,
  })
}
