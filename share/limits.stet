// How long a text may be, in characters. A translation often runs longer than its source.
pub const max_source_length = 1_000
pub const max_translation_length = 3_000

pub const max_sentences = 2_000       // in one job
pub const max_pasted_pairs = 5_000    // at one time
pub const max_reversed_pairs = 5_000  // in one press

// The characters in one paste or one job's text, counting its tabs and line breaks.
pub const max_text_length = 2_500_000

pub const page_size = 20  // the sentences on one page of a job
