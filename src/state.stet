// What the server saves. Rows are held in memory, and each change is synced to a log on disk before
// the reply is sent. rules.stet has the rules that every change has to follow.
part rules

import calls { SavedText }
import time
import unicode
import xxh
import server/members
import server/private_rows { Private }
import server/saved_state
import server/store
import ../share/blanks { is_blank, is_only_spaces }
import ../share/languages { Languages }
import ../share/limits { max_source_length, max_translation_length }
import ./lending
import ./matching/words
import ./roles { Role }

// ## Texts that can't be blank

// These types are weak on purpose. They refuse spaces alone but let a control character by, as
// earlier releases did, or what those saved wouldn't open. So a mutation that takes one of them has
// to call the `refuse_blank_…` below it too, and gets a line in blanks.tests.
//
// A form shows the message that follows each `where`.

pub type UserName = Text
  where not is_only_spaces(it) and it.char_count() <= 100, "Enter a name of up to 100 characters."

pub type ClientName = Text
  where not is_only_spaces(it) and it.char_count() <= 100, "Enter a name of up to 100 characters."

pub fn refuse_blank_name(name: Str) {
  if is_blank(name) { fail calls.invalid("Enter a name.", field: "name") }
}

pub type Title = Text
  where not is_only_spaces(it) and it.char_count() <= 120, "Enter a title of up to 120 characters."

pub fn refuse_blank_title(title: Str, field: Str) {
  if is_blank(title) { fail calls.invalid("Enter a title.", field: field) }
}

pub type SourceText = Text
  where not is_only_spaces(it) and it.char_count() <= max_source_length,
    "Enter a sentence of up to 1,000 characters."

pub type TargetText = Text
  where not is_only_spaces(it) and it.char_count() <= max_translation_length,
    "Enter a translation of up to 3,000 characters."

pub fn refuse_blank_texts(source: Str, target: Str) {
  if is_blank(source) { fail calls.invalid("Enter a sentence.", field: "source") }
  if is_blank(target) { fail calls.invalid("Enter a translation.", field: "target") }
}

// ## Clients

// What a client lets the agency do with its sentences, beyond its own jobs. The competitors
// are kept while reuse is off, so that turning it on again can't let one of them in.
pub data Terms { allows_reuse: Bool, competitor_ids: List<Text> }

pub const no_sharing = Terms { allows_reuse: false, competitor_ids: [] }

pub data Client { name: ClientName, terms: Terms }

pub data ClientIndexes { name: store.Index<Text>, competitor: store.Index<Text> }

pub ClientIndexes is store.Indexes<Text, Client> {
  fn add_keys(edit self, _id: Text, client: Client) {
    // Two clients with one name could be mixed up when competitors are chosen.
    @name.add_unique(unicode.name_key(client.name))
    for id in client.terms.competitor_ids { @competitor.add(id) }
  }
}

// ## The memory

// Two wordings are the same only if their texts are the very same. "The same words" is a looser
// test, which ignores case and punctuation, and is in matching/words.stet.
pub data Wording { source: SourceText, target: TargetText }

// What the memory would keep of a translation, or none if it couldn't. Finishing a job and filing
// it both go by this, so they can't disagree about what's blank.
pub fn as_target(translation: Str) -> TargetText? {
  spec trimmed = unicode.trim(translation)
  claim (result is none) == (not blanks.has_text(trimmed) or trimmed.char_count() > 3_000)
  claim if result is some(target) { target == trimmed }

  kept = unicode.trim(translation)
  if is_blank(kept) { none } else { TargetText.of(kept) }
}

// A sentence and its translation. The wording's owner is the client that it was translated for.
// `lender_ids` are the clients whose matches the translator had beside it. Their terms apply too,
// or a competitor could get their words at second hand. The owner may be one, in case the pair is
// moved.
pub data Pair { languages: Languages, wording: Private<Wording>, lender_ids: List<Text> = [] }

pub fn Pair.client_id(self) -> Str { @wording.owner }

pub fn Pair.other_lender_ids(self) -> List<Text> { @lender_ids.filter(id => id != @wording.owner) }

pub fn Pair.owner_ids(self) -> List<Text> { @other_lender_ids() + [@wording.owner] }

// Two pairs with the same wording have the same checksum, and two others hardly ever do.
pub fn checksum(source: Str, target: Str) -> u64 { xxh.xxh64(target, seed: xxh.xxh64(source)) }

pub fn source_checksum(source: Str) -> u64 { xxh.xxh64(source) }

pub data PairIndexes {
  client: store.Index<Text>,
  lender: store.Index<Text>,
  checksum: store.Index<u64>,
  source: store.Index<u64>,  // by `source_checksum`
}

pub PairIndexes is store.Indexes<Text, Pair> {
  fn add_keys(edit self, _id: Text, pair: Pair) {
    spec said = inside(pair.wording)
    claim every sum: u64 {
      @checksum.has(sum) == ((old @checksum).has(sum) or sum == checksum(said.source, said.target))
    }

    claim every sum: u64 {
      @source.has(sum) == ((old @source).has(sum) or sum == source_checksum(said.source))
    }

    claim every id: Text {
      @client.has(id) == ((old @client).has(id) or id == pair.wording.owner)
    }

    wording = pair.wording.read_for_index(@checksum)
    @source.add(source_checksum(wording.source))
    @checksum.add(checksum(wording.source, wording.target))
    @client.add(pair.client_id())
    for id in pair.lender_ids { @lender.add(id) }
  }
}

// Its key says that the second pair was written beside the first. It outlasts them both, so that
// deleting a pair doesn't cut its descendants off from its ancestors.
pub data Descent {}

// ## Jobs

pub type Note = Text where it.char_count() <= 2_000, "Keep this to 2,000 characters."

// The part of a job that a manager can correct later.
pub data Brief { title: Title, due: time.Date?, instructions: Note }

// A job is `filed` once a manager has put its translations in the memory.
pub type Stage = open | finished | filed

// `revision` goes up whenever the job changes hands, so that a late decision can be refused.
pub data Job {
  client_id: Text,
  languages: Languages,
  word_count: Int,  // Only kept so that earlier releases can start. Use `State.word_count`.
  brief: Brief,
  freelancer_id: Text? = none,
  stage: Stage = :open,
  finished_at: Moment? = none,
  feedback: Note = "",  // what the manager wrote when she last sent it back
  revision: Int = 1,
}

pub data JobIndexes { client: store.Index<Text>, freelancer: store.Index<Text> }

pub JobIndexes is store.Indexes<Int, Job> {
  fn add_keys(edit self, _number: Int, job: Job) {
    @client.add(job.client_id)
    if job.freelancer_id is some(id) { @freelancer.add(id) }
  }
}

// `pair_ids` are the pairs that it was written beside, and `lender_ids` are the clients that have a
// say in those. Both pass to its own pair when the job is filed. `is_from_memory` says that it was
// last filled with a match's words, and hasn't been edited since.
pub data Sentence {
  source: Private<Text>,
  starts_paragraph: Bool,
  translation: Private<SavedText>,
  lender_ids: List<Text> = [],
  pair_ids: List<Text> = [],
  is_from_memory: Bool = false,
}

// Whether it has a translation that the memory could keep.
pub spec fn Sentence.is_translated(self) -> Bool {
  as_target(inside(@translation).text) is not none
}

// Whether it has the text that it had, and all that it was written beside.
pub spec fn Sentence.keeps_all_of(self, was: Sentence) -> Bool {
  (@source, @starts_paragraph, @translation) == (was.source, was.starts_paragraph, was.translation)
    and (every id in was.lender_ids { @lender_ids.has(id) })
    and every id in was.pair_ids { @pair_ids.has(id) }
}

// Lets a claim speak of a private text. No code can call this.
pub spec fn inside<T: Copy + Owned>(stored: Private<T>) -> T {
  stored.read(private_rows.read_as(stored.owner)) else never
}

pub data SentenceIndexes {
  untranslated: store.Index<Int>,  // by job number
  words: store.Index<Int>,         // by job number, with each sentence's count
  lender: store.Index<Text>,
  pair: store.Index<Text>,
}

pub SentenceIndexes is store.Indexes<(Int, Int), Sentence> {
  fn add_keys(edit self, key: (Int, Int), sentence: Sentence) {
    claim every number: Int {
      @untranslated.has(number)
        == ((old @untranslated).has(number) or (number == key.0 and not sentence.is_translated()))
    }

    translation = sentence.translation.read_for_index(@untranslated)
    if as_target(translation.text) is none { @untranslated.add(key.0) }
    @words.add_amount(key.0, words.count(sentence.source.read_for_index(@words)))
    for id in sentence.lender_ids { @lender.add(id) }
    for id in sentence.pair_ids { @pair.add(id) }
  }
}

// A translation that was filled in, and is still to check. A filled repeat has no `pair_id`.
pub data Fill { text: Private<Text>, pair_id: Text? }

pub data FillIndexes { pair: store.Index<Text> }

pub FillIndexes is store.Indexes<(Int, Int), Fill> {
  fn add_keys(edit self, _key: (Int, Int), fill: Fill) {
    if fill.pair_id is some(id) { @pair.add(id) }
  }
}

// What's kept of a match that a freelancer has been shown. `fingerprint` is its translation's.
pub data ShownMatch { pair_id: Text, fingerprint: u64?, lender_ids: List<Text> }

// Whether this says all that the other does.
pub fn ShownMatch.covers(self, other: ShownMatch) -> Bool {
  @pair_id == other.pair_id
    and @fingerprint == other.fingerprint
    and other.lender_ids.all(id => @lender_ids.has(id))
}

// Every match that one freelancer has been shown beside one sentence.
pub data Showing { matches: List<ShownMatch> }

// Whether this says all that an earlier record did.
pub fn Showing.covers(self, earlier: Showing) -> Bool {
  claim result
    == (earlier.matches.size <= @matches.size
      and every i, it in earlier.matches { @matches[i].covers(it) })

  if @matches.size < earlier.matches.size { return false }
  for i, shown in earlier.matches {
    if not @matches[i].covers(shown) { return false }
  }

  true
}

pub fn Showing.lender_ids(self) -> List<Text> { @matches.flat_map(shown => shown.lender_ids) }

// The job's number, the freelancer's id and the sentence's position.
pub type ShowingKey = (Int, Text, Int)

pub data ShowingIndexes {
  lender: store.Index<Text>,
  pair: store.Index<Text>,
  fingerprint: store.Index<(Int, Text, u64)>,  // after the job's number and the freelancer's id
}

pub ShowingIndexes is store.Indexes<ShowingKey, Showing> {
  fn add_keys(edit self, key: ShowingKey, showing: Showing) {
    claim every it: (Int, Text, u64) {
      @fingerprint.has(it)
        == ((old @fingerprint).has(it)
          or (it.0 == key.0
            and it.1 == key.1
            and any shown in showing.matches { shown.fingerprint == it.2 }))
    }

    for shown in showing.matches {
      if shown.fingerprint is some(it) { @fingerprint.add((key.0, key.1, it)) }
    }

    for id in showing.lender_ids() { @lender.add(id) }
    for shown in showing.matches { @pair.add(shown.pair_id) }
  }
}

// The owner of a job's private texts.
pub fn owner_for_job(number: Int) -> Text { "job {number}" }

// ## The whole store

// Code that's given these tables, and not the State, can't be swayed by what's in the memory.
pub type Sentences = store.Table<(Int, Int), Sentence, store.InMemory, SentenceIndexes>
pub type Fills = store.Table<(Int, Int), Fill, store.InMemory, FillIndexes>
pub type Showings = store.Table<ShowingKey, Showing, store.InMemory, ShowingIndexes>

pub type State {
  pub names: store.Table<Text, UserName> = store.Table(),  // by user id
  pub clients: store.Table<Text, Client, store.InMemory, ClientIndexes> = store.Table(),
  pub pairs: store.Table<Text, Pair, store.InMemory, PairIndexes> = store.Table(),
  pub descents: store.Table<(Text, Text), Descent> = store.Table(),

  // Freelancers see a job's number. An id from `tx.new_id` would let them count the pairs that were
  // added between two jobs, including forbidden ones.
  pub last_job_number: Int = 0,
  pub jobs: store.Table<Int, Job, store.InMemory, JobIndexes> = store.Table(),

  // By job number and position.
  pub sentences: Sentences = store.Table(),
  pub fills: Fills = store.Table(),
  pub showings: Showings = store.Table(),
}

pub State is store.Tables

// An index is built afresh at each start, so this follows any change to what counts as a word.
pub fn State.word_count(self, number: Int) -> Int { @sentences.sum_by(it => it.words, number) }

// A sentence that's still to check counts as untranslated.
pub fn State.untranslated_count(self, number: Int) -> Int {
  claim (result == 0) == every position: Int {
    if @sentences.row((number, position)) is some(sentence) { sentence.is_translated() }
  }

  @sentences.count_by(it => it.untranslated, number)
}

pub fn State.first_untranslated(self, number: Int) -> Int? {
  @sentences.all_with_key(it => it.untranslated, number).limit(1).keys().first()?.1
}

// What's said of a sentence that keeps its job from being finished.
pub fn State.describe_gap(self, number: Int, position: Int) -> Text {
  problem = if @fills.has((number, position)) {
    "is still to check"
  } else {
    "has no translation yet"
  }

  "Sentence {position + 1} {problem}."
}

pub const database = saved_state.Database<State>.new()

// Users sign in with an email address that they've shown is theirs. Their session is in a cookie.
pub const store_options: saved_state.Options = saved_state.Options {
  members: members.Options {
    token_transport: :cookie,
    names: :confirmed_emails,
    top_role: Role.admin.rank(),  // so that an admin who leaves can be removed by another
  },
  max_change_bytes: 256 << 20,  // Moving a pair saves again all that was written from it.
}
