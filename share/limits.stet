// How long a text may be, in characters. A translation often runs longer than its source.
pub const max_source_length = 1_000
pub const max_translation_length = 3_000

pub const max_sentences = 2_000       // in one job
pub const max_pasted_pairs = 5_000    // at one time
pub const max_reversed_pairs = 5_000  // in one press

// The characters in one paste or one job's text, counting its tabs and line breaks.
pub const max_text_length = 2_500_000

pub const page_size = 20  // the sentences on one page of a job

// ## Refusals that are given in several places

pub const translation_too_long = "A translation can have up to 3,000 characters."

// A form tests these two types itself, and sends nothing that's longer. A `where` can't name a
// constant, so each repeats the one above it.
pub const paste_too_long = "Paste up to 2,500,000 characters at a time."

pub type PastedRows = Text
  where it.char_count() <= max_text_length, "Paste up to 2,500,000 characters at a time."

pub const job_too_long = "A job can have up to 2,500,000 characters. Split this one."

pub type JobText = Text
  where it.char_count() <= max_text_length,
    "A job can have up to 2,500,000 characters. Split this one."
