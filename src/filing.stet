// The pairs that a finished job adds to the memory.
import server/private_rows { Private }
import ../share/blanks
import ./lending
import ./state { Job, Pair, Sentence, SourceText, Wording }

// One of the job's sentences, opened.
pub data Translated {
  source: Text,
  translation: Text,
  lender_ids: List<Text>,
  pair_ids: List<Text> = [],
}

pub spec fn opened(sentence: Sentence) -> Translated {
  Translated {
    source: state.inside(sentence.source),
    translation: state.inside(sentence.translation).text,
    lender_ids: sentence.lender_ids,
    pair_ids: sentence.pair_ids,
  }
}

// Earlier releases took a zero-width space or a control character for a sentence or a translation.
// Those make no pair.
pub fn Translated.wording(self) -> Wording? {
  spec target = state.as_target(@translation)
  claim (result is none)
    == (not blanks.has_text(@source) or SourceText.of(@source) is none or target is none)
  claim if result is some(wording) { wording.source == @source and target == wording.target }

  if blanks.is_blank(@source) { return none }
  Wording { source: try SourceText.of(@source), target: try state.as_target(@translation) }
}

// A wording that the job has more than once makes one pair, with the lenders of them all.
pub fn pairs_from(job: Job, sentences: [Translated]) -> List<Pair> {
  // No text that a job holds can keep it out of the memory.
  claim never panics

  // The pairs are the job's sentences, and each has all the lenders of those that it stands for.
  claim every sentence in sentences {
    sentence.wording() is none or any pair in result { has_wording_of(pair, job, sentence) }
  }

  claim every pair in result {
    (any sentence in sentences { has_wording_of(pair, job, sentence) })
      and every sentence in sentences { keeps_lenders_of(pair, sentence) }
  }

  var lenders = Map<Wording, List<Text>>()
  for at, sentence in sentences {
    invariant every done in sentences[..at] {
      if done.wording() is some(said) {
        lenders.get(said) is some(ids) and every id in done.lender_ids { ids.has(id) }
      }
    }

    invariant every said, _ in lenders {
      any done in sentences { done.wording() == said }
    }

    wording = sentence.wording() else continue
    edit lender_ids = lenders.get_or_insert(wording, [])
    lending.add_ids(edit lender_ids, sentence.lender_ids)
  }

  pairs = lenders.map((wording, lender_ids) => Pair {
    languages: job.languages,
    wording: Private(job.client_id, wording),
    lender_ids,
  })

  prove every pair in pairs {
    pair.languages == job.languages
      and pair.wording.owner == job.client_id
      and lenders.get(state.inside(pair.wording)) == pair.lender_ids
  }

  prove every said, _ in lenders {
    any pair in pairs { state.inside(pair.wording) == said }
  }

  pairs
}

// For each wording, the pairs that any of the job's sentences with it was written beside.
pub fn parent_ids(sentences: [Translated]) -> Map<Wording, List<Text>> {
  var parents = Map<Wording, List<Text>>()
  for sentence in sentences {
    edit ids = parents.get_or_insert(sentence.wording() else continue, [])
    lending.add_ids(edit ids, sentence.pair_ids)
  }

  parents
}

pub spec fn has_wording_of(pair: Pair, job: Job, sentence: Translated) -> Bool {
  pair.languages == job.languages
    and pair.wording.owner == job.client_id
    and sentence.wording() == state.inside(pair.wording)
}

pub spec fn keeps_lenders_of(pair: Pair, sentence: Translated) -> Bool {
  if sentence.wording() != state.inside(pair.wording) { return true }
  every id in sentence.lender_ids { pair.lender_ids.has(id) }
}
