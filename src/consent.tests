// Runs generated steps on the server and on a plain model of NOTES.md, and compares what each job
// is shown, filled with and counted as, and whose terms each pair is on. The model calls none of
// the server's code.
import extra/data_table { Query }
import server/scenarios { TestClient, kill, start }
import ../share/languages { usual_languages }
import ./account { signed_in }
import ./agency { from_german }
import ./assignments { assign_job }
import ./autofill { SeenFill }
import ./clients { add_sharing_client, set_terms }
import ./handover { file_job, finish_job }
import ./jobs { add_job }
import ./main { play }
import ./memory { Entry, add_pair, all_pairs, changing, delete_pairs, moving }
import ./people { invited }
import ./quotes
import ./reversing
import ./suggestions { Suggestions }
import ./work { look, translate }

with scenarios

// With so few of everything, sentences often match, tie and repeat.
type Firm = alder | birch | cedar
type Word = red | blue
type Target = rot | blau | lila
type Position = Int where 0 <= it <= 1
type Age = Int where 0 <= it <= 4  // of a pair, where 0 is the oldest
data Source { first: Word, second: Word }
type Sharing = with_nobody | with_all | all_but(Firm)

// Each firm always has one open job, of two sentences. Filing it opens the next.
type Step =
  | add(Firm, Source, Target)
  | delete_oldest
  | delete_newest
  | move(age: Age, to: Firm)
  | correct(age: Age, to: Target)
  | reverse(Firm, is_from_german: Bool)
  | share(Firm, Sharing)
  | look(Firm)
  | save(Firm, Position, Target)
  | clear(Firm, Position)
  | fill(Firm)
  | accept(Firm, Position, seen: Target)
  | file(Firm, next: [Source; 2])
  | restart

type Steps = List<Step> where it.size <= 16

fn Source.text(self) -> Text { "{@first.name} {@second.name}" }

fn Source.changes_to(self, other: Source) -> Int {
  Int(@first != other.first) + Int(@second != other.second)
}

// ## The model

// `lenders` may have the owner too. `ancestors` has the id of each pair that it was written beside,
// and of all of theirs. In a pair from German, `target` is the sentence and `source` its
// translation.
data ModelPair {
  id: Int,
  owner: Firm,
  source: Source,
  target: Target,
  is_from_german: Bool = false,
  lenders: List<Firm> = [],
  ancestors: List<Int> = [],
}

// A match as it was shown. `lineage` is its pair's id, with those of that pair's ancestors.
data ModelMatch { target: Target, firms: List<Firm>, lineage: List<Int> }

// Whether a sentence's translation is still to check, and if so where it's from.
type Mark = unmarked | from_repeat | from_pair(id: Int)

// `seen` is every match that the freelancer has been shown for it.
data ModelSentence {
  source: Source,
  target: Target? = none,
  mark: Mark = :unmarked,
  is_from_memory: Bool = false,
  lenders: List<Firm> = [],
  ancestors: List<Int> = [],
  seen: List<ModelMatch> = [],
}

fn ModelSentence.is_done(self) -> Bool { @target is not none and @mark == :unmarked }

data Model {
  sharing: List<Sharing> = [:with_all, :with_all, :with_all],  // by firm
  jobs: List<List<ModelSentence>> = [[], [], []],              // by firm
  pairs: List<ModelPair> = [],                                 // oldest first
  last_id: Int = 0,
}

fn ModelPair.other_lenders(self) -> List<Firm> { @lenders.filter(firm => firm != @owner) }

fn ModelPair.firms(self) -> List<Firm> { @other_lenders() + [@owner] }

fn ModelPair.others_than(self, firm: Firm) -> List<Firm> { @firms().filter(other => other != firm) }

// Its sentence and its translation.
fn ModelPair.texts(self) -> (Text, Text) {
  if @is_from_german { (@target.name, @source.text()) } else { (@source.text(), @target.name) }
}

fn ModelPair.as_match(self) -> ModelMatch {
  ModelMatch { target: @target, firms: @firms(), lineage: @ancestors + [@id] }
}

fn Model.lends(self, lender: Firm, borrower: Firm) -> Bool {
  match @sharing[Int(lender)] {
    :with_nobody => false
    :with_all => true
    :all_but(rival) => rival != borrower
  }
}

fn Model.matches(self, firm: Firm, source: Source) -> List<ModelPair> {
  var found = @pairs.filter(pair => {
    not pair.is_from_german
      and pair.source.changes_to(source) <= 1
      and pair.others_than(firm).all(it => @lends(it, firm))
  })

  found.sort_by(
    pair => (
      pair.source.changes_to(source),
      pair.owner != firm,
      pair.source.text(),
      Text(pair.target.name),
      pair.others_than(firm).size,
      pair.others_than(firm).map(other => Int(other)),
    )
  )

  var firsts = List<ModelPair>()
  for pair in found {
    if not firsts.any(it => it.source == pair.source and it.target == pair.target) {
      firsts.push(pair)
    }
  }

  firsts
}

fn Model.closest(self, firm: Firm, source: Source) -> List<ModelMatch> {
  @matches(firm, source).first_items(3).map(pair => pair.as_match())
}

// The exact matches that count, with one for each translation.
fn Model.exact(self, firm: Firm, source: Source) -> List<ModelPair> {
  all = @matches(firm, source).filter(pair => pair.source == source)
  own = all.filter(pair => pair.owner == firm)
  if own.is_empty() { all } else { own }
}

// The sentences that are exact, repeats and to translate.
fn Model.count(self, firm: Firm) -> List<Int> {
  var groups: List<Int> = [0, 0, 0]
  job = @jobs[Int(firm)]
  for position, sentence in job {
    is_repeat = job[..position].any(it => it.source == sentence.source)
    groups[if @exact(firm, sentence.source).size == 1 { 0 } else if is_repeat { 1 } else { 2 }] += 1
  }

  groups
}

// How many matches a job from German has for a sentence of one word.
fn Model.german_count(self, firm: Firm, sentence: Target) -> Int {
  found = @pairs.filter(pair => {
    pair.is_from_german
      and pair.target == sentence
      and pair.others_than(firm).all(it => @lends(it, firm))
  })

  Set.of(found.map(pair => pair.source)).size
}

fn Model.has(
  self,
  owner: Firm,
  source: Source,
  target: Target,
  is_from_german: Bool = false,
) -> Bool {
  @pairs.any(
    it => (it.owner, it.source, it.target, it.is_from_german)
      == (owner, source, target, is_from_german)
  )
}

fn Model.look(edit self, firm: Firm) {
  for position in 0..2 {
    closest = @closest(firm, @jobs[Int(firm)][position].source)
    @jobs[Int(firm)][position].seen += closest
  }

  @trace_copies(firm)
}

fn Model.save(edit self, firm: Firm, position: Position, target: Target?) {
  was = copy @jobs[Int(firm)][position]
  beside = @closest(firm, was.source) + was.seen
  @jobs[Int(firm)][position] = ModelSentence {
    ..was,
    target,
    mark: :unmarked,
    is_from_memory: false,
  }

  @write_beside(firm, position, beside)
  @trace_copies(firm)
}

// Returns how many sentences changed, and how many were left because their matches disagree.
fn Model.fill(edit self, firm: Firm) -> (Int, Int) {
  job = copy @jobs[Int(firm)]
  var disputed = 0
  for position in 0..2 {
    was = job[position]
    if was.is_done() { continue }
    exact = @exact(firm, was.source)
    if job.first_where(it => it.is_done() and it.source == was.source) is some(original) {
      @jobs[Int(firm)][position] = ModelSentence {
        ..original,
        mark: :from_repeat,
        lenders: once_each(was.lenders + original.lenders),
        ancestors: was.ancestors + original.ancestors,
        seen: was.seen,
      }
    } else if exact is [pair] {
      @jobs[Int(firm)][position] = ModelSentence {
        ..was,
        target: pair.target,
        mark: :from_pair(pair.id),
        is_from_memory: true,
        seen: was.seen + [pair.as_match()],
      }

      @write_beside(firm, position, [pair.as_match()])
    } else if exact.size > 1 {
      disputed += 1
    }
  }

  @trace_copies(firm)
  ([0, 1].count(at => @jobs[Int(firm)][at].target != job[at].target), disputed)
}

// Blanks each filled match whose pair has gone, is forbidden, or is the one that was corrected.
fn Model.withdraw(edit self, corrected_id: Int? = none) {
  for firm in Firm.all {
    for position in 0..2 {
      :from_pair(id) = copy (@jobs[Int(firm)].get(position) else continue).mark else continue
      is_usable =
        @pairs.any(pair => pair.id == id and pair.others_than(firm).all(it => @lends(it, firm)))
      if is_usable and corrected_id != id { continue }
      @jobs[Int(firm)][position].target = none
      @jobs[Int(firm)][position].mark = :unmarked
    }
  }
}

// A translation with the words of a match that was seen anywhere in its job was written beside it.
fn Model.trace_copies(edit self, firm: Firm) {
  seen = @jobs[Int(firm)].flat_map(sentence => sentence.seen)
  for position in 0..2 {
    if @jobs[Int(firm)][position].is_from_memory { continue }
    target = @jobs[Int(firm)][position].target
    @write_beside(firm, position, seen.filter(it => it.target == target))
  }
}

fn Model.write_beside(edit self, firm: Firm, position: Position, matches: [ModelMatch]) {
  edit sentence = @jobs[Int(firm)][position]
  sentence.lenders = once_each(sentence.lenders + matches.flat_map(it => it.firms))
  sentence.ancestors += matches.flat_map(it => it.lineage)
}

fn Model.new_id(edit self) -> Int {
  @last_id += 1
  @last_id
}

fn Model.move(edit self, age: Age, firm: Firm) {
  @pairs[age].owner = firm
  id = @pairs[age].id
  for edit pair in @pairs {
    if pair.ancestors.has(id) { pair.lenders = once_each(pair.lenders + [firm]) }
  }

  for edit job in @jobs {
    for edit sentence in job {
      if sentence.ancestors.has(id) { sentence.lenders = once_each(sentence.lenders + [firm]) }
      for edit seen in sentence.seen {
        if seen.lineage.has(id) { seen.firms = once_each(seen.firms + [firm]) }
      }
    }
  }

  @withdraw(corrected_id: id)
}

// Returns how many were added, and how many were there already.
fn Model.reverse(edit self, firm: Firm, is_from_german: Bool) -> (Int, Int) {
  chosen = @pairs.filter(it => it.owner == firm and it.is_from_german == is_from_german)
  missing = chosen.filter(it => not @has(firm, it.source, it.target, not is_from_german))
  for pair in missing {
    (id, beside) = (@new_id(), pair.as_match())
    @pairs.push(ModelPair {
      ..pair,
      id,
      is_from_german: not is_from_german,
      lenders: beside.firms,
      ancestors: beside.lineage,
    })
  }

  (missing.size, chosen.size - missing.size)
}

fn Model.file(edit self, firm: Firm) {
  sentences = copy @jobs[Int(firm)]
  for ModelSentence { source, target: translation, .. } in sentences {
    target = translation else panic("the job is finished")
    if @has(firm, source, target) { continue }
    copies = sentences.filter(it => it.source == source and it.target == target)
    lenders = once_each(copies.flat_map(it => it.lenders))
    (id, ancestors) = (@new_id(), copies.flat_map(it => it.ancestors))
    @pairs.push(ModelPair { id, owner: firm, source, target, lenders, ancestors })
  }
}

fn once_each(firms: [Firm]) -> List<Firm> {
  var firsts = List<Firm>()
  for firm in firms {
    if not firsts.has(firm) { firsts.push(firm) }
  }

  firsts
}

// ## The server beside it

data Run {
  mia: TestClient,
  jonas: TestClient,
  jonas_id: Text,
  client_ids: List<Text>,          // by firm
  numbers: List<Int> = [0, 0, 0],  // of each firm's open job
  model: Model = Model {},
}

// Each firm starts with a pair that matches a sentence of every job. In Birch's job, the other
// sentence matches only Birch's own. Cedar's job may be one sentence twice.
fn start_run(has_repeat: Bool) -> Run {
  (mia, (jonas, jonas_id)) = (signed_in("admin"), invited("jonas"))
  client_ids = Firm.all.map(firm => add_sharing_client(mia, firm.name))
  var run = Run { mia, jonas, jonas_id, client_ids }
  (reds, mixed) = (Source { first: :red, second: :red }, Source { first: :red, second: :blue })
  for firm in Firm.all {
    run.open_job(firm, [
      reds,
      match firm {
        :birch => Source { first: :blue, second: :blue }
        :cedar if has_repeat => reds
        else => mixed
      },
    ])
    run.perform(:add(firm, if firm == :birch { mixed } else { reds }, :rot))
  }

  for firm in Firm.all { run.perform(:look(firm)) }
  run
}

fn Run.open_job(edit self, firm: Firm, sources: [Source]) {
  number = add_job(@mia, @client_ids[Int(firm)], sources.map(it => it.text()).join("\n"))
  assign_job(@mia, number, @jonas_id)
  @numbers[Int(firm)] = number
  @model.jobs[Int(firm)] = sources.map(source => ModelSentence { source })
}

fn Run.perform(edit self, step: Step) {
  match step {
    :add(firm, source, target) => if not @model.has(firm, source, target) {
      add_pair(@mia, @client_ids[Int(firm)], source.text(), target.name)
      id = @model.new_id()
      @model.pairs.push(ModelPair { id, owner: firm, source, target })
    }
    :delete_oldest => if all_pairs(@mia).last() is some(oldest) {
      delete_pairs(@mia, [oldest])
      @model.pairs.remove(0)
    }
    :delete_newest => if all_pairs(@mia).first() is some(newest) {
      delete_pairs(@mia, [newest])
      _ = @model.pairs.pop()
    }
    :move(age, firm) => {
      ModelPair { source, target, is_from_german, .. } = copy (@model.pairs.get(age) else return)
      if @model.has(firm, source, target, is_from_german) { return }
      _ = @mia.send(moving(all_pairs(@mia).reversed()[age], @client_ids[Int(firm)]))
      @model.move(age, firm)
    }
    :correct(age, target) => {
      ModelPair { id, owner, source, is_from_german, .. } = copy (@model.pairs.get(age) else return)
      if @model.has(owner, source, target, is_from_german) { return }
      @model.pairs[age].target = target
      (saved, texts) = (copy all_pairs(@mia).reversed()[age], @model.pairs[age].texts())
      corrected = Entry { ..saved.entry, source: texts.0, target: texts.1 }
      _ = @mia.send(changing(saved, corrected))
      @model.withdraw(corrected_id: id)
    }
    :reverse(firm, is_from_german) => {
      languages = if is_from_german { from_german } else { usual_languages }
      outcome = @mia.send(Server.reversing.add(@client_ids[Int(firm)], languages))
      expected = @model.reverse(firm, is_from_german)
      expect (outcome.added, outcome.already_there) == expected
    }
    :share(firm, sharing) => {
      rivals = Firm.all.filter(other => other != firm and sharing == :all_but(other))
      rival_ids = rivals.map(rival => @client_ids[Int(rival)])
      set_terms(@mia, @client_ids[Int(firm)], allows_reuse: sharing != :with_nobody, rival_ids)
      @model.sharing[Int(firm)] = sharing
    }
    :look(firm) => {
      @compare_matches(firm, look(@jonas, @numbers[Int(firm)]))
      @model.look(firm)
    }
    :save(firm, position, target) => @save(firm, position, target)
    :clear(firm, position) => @save(firm, position, none)
    :fill(firm) => {
      outcome = @jonas.send(Server.work.fill_known(@numbers[Int(firm)]))
      expected = @model.fill(firm)
      expect (outcome.changed, outcome.disputed) == expected
    }
    :accept(firm, position, seen) => @accept(firm, position, seen)
    :file(firm, next) => {
      if not @model.jobs[Int(firm)].all(it => it.is_done()) {
        expect finish_job(@jonas, @numbers[Int(firm)]) fails e and e.kind is :invalid
      }

      for position in 0..2 {
        match copy @model.jobs[Int(firm)][position].target {
          some(target) => @accept(firm, position, target)
          none => @save(firm, position, :blau)
        }
      }

      finish_job(@jonas, @numbers[Int(firm)])
      _ = file_job(@mia, @numbers[Int(firm)])
      @model.file(firm)
      @open_job(firm, next)
    }
    :restart => {
      kill()
      start([])
    }
  }

  @model.withdraw()
}

fn Run.accept(edit self, firm: Firm, position: Position, seen: Target) {
  _ = @jonas.send(Server.work.accept(@numbers[Int(firm)], [SeenFill { position, text: seen.name }]))
  edit sentence = @model.jobs[Int(firm)][position]
  if sentence.target == seen { sentence.mark = :unmarked }
}

fn Run.save(edit self, firm: Firm, position: Position, target: Target?) {
  translate(@jonas, @numbers[Int(firm)], position, target?.name else "")
  @model.save(firm, position, target)
}

fn Run.compare_matches(self, firm: Firm, sent: [Suggestions]) {
  for position, sentence in @model.jobs[Int(firm)] {
    expected = @model.matches(firm, sentence.source)
    expect sent[position].count == expected.size
    expect sent[position].closest.map(it => (it.changes, it.is_own, it.target))
      == expected.first_items(3).map(pair => {
        (pair.source.changes_to(sentence.source), pair.owner == firm, Text(pair.target.name))
      })
  }
}

// It's the manager who looks here, which has to make no difference.
fn Run.compare(self) {
  for firm in Firm.all {
    number = @numbers[Int(firm)]
    @compare_matches(firm, @mia.send(Server.work.matches(number, 1)))
    expect @mia.send(Server.work.sheet(number, 1)).rows
        .map(it => (it.translation.text, it.is_to_check))
      == @model.jobs[Int(firm)].map(it => (Text(it.target?.name else ""), it.mark != :unmarked))

    quote = @mia.send(Server.quotes.count(number)) else panic("the job is open")
    expect [quote.exact, quote.repeats, quote.to_translate].map(it => it.sentences)
      == @model.count(firm)
  }

  listed = @mia.send(Server.memory.list(Query { page_size: 500 })).rows.reversed()
  expect listed.map(
    it => (
      it.client_name,
      (Text(it.pair.entry.source), Text(it.pair.entry.target)),
      it.lender_names,
    )
  )
    == @model.pairs.map(pair => {
      (Text(pair.owner.name), pair.texts(), pair.other_lenders().map(it => Text(it.name)).sorted())
    })
}

fn Run.compare_german_jobs(self) {
  text = Target.all.map(it => Text(it.name)).join("\n")
  for firm in Firm.all {
    number = add_job(@mia, @client_ids[Int(firm)], text, languages: from_german)
    expect @mia.send(Server.work.matches(number, 1)).map(it => it.count)
      == Target.all.map(it => @model.german_count(firm, it))
  }
}

test "matches and lenders follow the model, through saves, fills, filing, reversing, moves and changes of terms" (
  steps: Steps,
  last_move: (Age, Firm),
  has_repeat: Bool,
  starts_filled: Bool,
) {
  set_time_limit(2m)
  play(() => {
    var run = start_run(has_repeat)
    for firm in Firm.all {
      if starts_filled { run.perform(:fill(firm)) }
    }

    for step in steps {
      run.perform(step)
      run.compare()
    }

    // Filing is what shows the lenders of the jobs that are still open.
    for firm in Firm.all {
      run.perform(:file(firm, next: [Source { first: :red, second: :red }; 2]))
      run.compare()
    }

    for firm in Firm.all { run.perform(:reverse(firm, is_from_german: false)) }
    run.perform(:move(last_move.0, last_move.1))
    run.compare()
    run.compare_german_jobs()
  })
}
