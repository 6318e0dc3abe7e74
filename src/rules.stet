// The rules that run after every change, whichever mutation made it. If one is broken, nothing is
// saved. Each `proved require` has `stet prove` show that no mutation can break its rule.
part of state

pub State is saved_state.Stored {
  keeps_members = true
  keeps_jobs = true
  staff_role = Role.manager.rank()  // The lowest rank for an export that takes `Staff`.

  fn rules(before: State, after: State, edit tx: saved_state.Tx) {
    // A new table won't compile until it's listed here.
    State {
      names,
      clients,
      pairs,
      descents,
      jobs,
      sentences,
      fills,
      showings,
      last_job_number: _,
    } = after

    is_manager = tx.role >= Role.manager.rank()

    only_own_name = names.all_changes(before.names, (user_id, _, _) => user_id == tx.user_id)
    tx.guard_rule("only a manager sets someone else's name", only_own_name or is_manager)

    kept_clients = tx.keeps_rule(
      "only a manager changes a client",
      clients.all_changes(before.clients, (_, _, _) => is_manager),
    )
    proved require kept_clients

    kept_pairs = tx.keeps_rule(
      "only a manager changes the memory",
      pairs.all_changes(before.pairs, (_, _, _) => is_manager),
    )
    proved require kept_pairs

    kept_lenders = tx.keeps_rule(
      "correcting a pair doesn't free it of its lenders",
      pairs.all_changes(before.pairs, (_, was, pair) => keeps_lenders(was, pair)),
    )
    proved require kept_lenders

    kept_descents = tx.keeps_rule(
      "only a manager adds to a pair's descent, and nobody takes from it",
      descents.all_changes(before.descents, (_, was, _) => is_manager and was is none),
    )
    proved require kept_descents

    heirs_follow = pairs.all_changes(before.pairs, (id, was, pair) => {
      (some(_), some(changed)) = (was, pair) else return true
      after.heirs_have(id, changed.owner_ids())
    })

    tx.guard_rule("what was written beside a pair is on the terms of all its clients", heirs_follow)

    kept_jobs = tx.keeps_rule(
      "only a manager changes a job, other than to finish it",
      jobs.all_changes(before.jobs, (_, was, job) => is_manager or is_only_finished(was, job)),
    )
    proved require kept_jobs

    kept_finishing = tx.keeps_rule(
      "only a job's freelancer finishes it, once it's all translated",
      jobs.all_changes(before.jobs, (number, was, job) => {
        not is_closing(was, job)
          or (was?.freelancer_id == tx.user_id and after.untranslated_count(number) == 0)
      }),
    )
    proved require kept_finishing

    kept_subjects = tx.keeps_rule(
      "a job's client and languages never change",
      jobs.all_changes(before.jobs, (_, was, job) => keeps_subject(was, job)),
    )
    proved require kept_subjects

    kept_sources = tx.keeps_rule(
      "a job's sentences come and go only with the job",
      sentences.all_changes(before.sentences, (key, old_sentence, new_sentence) => {
        match (old_sentence, new_sentence) {
          (some(was), some(sentence)) => sentence.source == was.source
          (none, _) => not before.jobs.has(key.0) and jobs.has(key.0)
          (_, none) => not jobs.has(key.0)
        }
      }),
    )
    proved require kept_sources

    kept_writers = tx.keeps_rule(
      "only a job's freelancer writes in it, until it's finished",
      sentences.all_changes(before.sentences, (key, was, sentence) => {
        (some(earlier), some(later)) = (was, sentence) else return true
        after.is_in_hand(key.0, tx.user_id)
          or (is_manager and later == Sentence { ..earlier, lender_ids: later.lender_ids })
      }),
    )
    proved require kept_writers

    kept_debts = tx.keeps_rule(
      "a sentence never loses a lender",
      sentences.all_changes(before.sentences, (_, was, sentence) => loses_no_lender(was, sentence)),
    )
    proved require kept_debts

    kept_fillers = tx.keeps_rule(
      "only a job's freelancer fills it, until it's finished",
      fills.all_changes(before.fills, (key, _, fill) => {
        after.is_in_hand(key.0, tx.user_id) or (is_manager and fill is none)
      }),
    )
    proved require kept_fillers

    fills_are_in_gaps = fills.all_changes(before.fills, (key, _, _) => after.hides_nothing(key))
      and sentences.all_changes(before.sentences, (key, _, _) => after.hides_nothing(key))
    tx.guard_rule("a sentence only has a fill while nothing is typed or checked", fills_are_in_gaps)

    keeps_terms =
      clients.all_changes(before.clients, (_, was, client) => was?.terms == client?.terms)
    fills_are_permitted = (keeps_terms or after.permits_fills(fills.all().keys()))
      and fills.all_changes(before.fills, (key, _, _) => lending.permits_fill(after, key))
      and pairs.all_changes(before.pairs, (id, was, pair) => {
        earlier = was else return true
        keys = fills.all_with_key(it => it.pair, id).keys()
        keys.is_empty() or (pair?.wording == earlier.wording and after.permits_fills(keys))
      })

    tx.guard_rule(
      "a filled match goes with its pair, or with the right to use it",
      fills_are_permitted,
    )

    kept_viewers = tx.keeps_rule(
      "a match is only shown to a job's freelancer, until it's finished",
      showings.all_changes(before.showings, (key, was, showing) => {
        later = showing else return true
        (key.1 == tx.user_id and after.is_in_hand(key.0, tx.user_id))
          or (is_manager and was?.matches.size == later.matches.size)
      }),
    )
    proved require kept_viewers

    kept_showings = tx.keeps_rule(
      "what was shown stays on record until its job is filed or deleted",
      showings.all_changes(before.showings, (key, was, showing) => {
        if showing is none { return (jobs.get(key.0)?.stage else :filed) == :filed }
        loses_no_match(was, showing)
      }),
    )
    proved require kept_showings
  }

  // These are about how rows agree, so a new release also tests them on the rows that it finds.
  fn invariants(before: State, after: State, edit checks: saved_state.Checks) {
    State { clients, pairs, jobs, sentences, showings, .. } = after

    competitors_exist = clients.all_new_values(
      before.clients,
      client => client.terms.competitor_ids,
      ids => after.has_clients(ids),
    )
    checks.guard_rule("a competitor is a client", competitors_exist)

    pairs_have_clients =
      pairs.all_new_values(before.pairs, pair => Text(pair.client_id()), id => clients.has(id))
    checks.guard_rule("a pair's client exists", pairs_have_clients)

    jobs_have_clients =
      jobs.all_new_values(before.jobs, job => job.client_id, id => clients.has(id))
    checks.guard_rule("a job's client exists", jobs_have_clients)

    lenders_exist = pairs.all_new_values(
      before.pairs,
      pair => pair.lender_ids,
      ids => after.has_clients(ids),
    )
      and sentences.all_new_values(
        before.sentences,
        sentence => sentence.lender_ids,
        ids => after.has_clients(ids),
      )
      and showings.all_new_values(
        before.showings,
        showing => showing.lender_ids(),
        ids => after.has_clients(ids),
      )
    checks.guard_rule("a lender is a client", lenders_exist)

    no_loose_ends = clients.all_changes(before.clients, (id, _, client) => {
      client is not none or not after.refers_to_client(id)
    })

    checks.guard_rule("nothing refers to a deleted client", no_loose_ends)
  }
}

fn State.is_in_hand(self, number: Int, user_id: Str) -> Bool {
  @jobs.get(number) is some(job) and job.stage == :open and job.freelancer_id == user_id
}

fn State.hides_nothing(self, key: (Int, Int)) -> Bool {
  not @fills.has(key)
    or @sentences.all_with_key(it => it.untranslated, key.0).from(key).through(key).count() > 0
}

fn State.permits_fills(self, keys: [(Int, Int)]) -> Bool {
  keys.all(key => lending.permits_fill(self, key))
}

// Whether these clients are lenders of each pair, sentence and shown match that came straight from
// a pair.
fn State.heirs_have(self, pair_id: Str, client_ids: [Text]) -> Bool {
  var heirs = @sentences.all_with_key(it => it.pair, pair_id).map(row => row.value().lender_ids)
  for (_, child_id) in @descents.all().under(pair_id).keys() {
    if @pairs.get(child_id) is some(child) { heirs.push(child.lender_ids) }
  }

  for showing in @showings.all_with_key(it => it.pair, pair_id).values() {
    for shown in showing.matches {
      if shown.pair_id == pair_id { heirs.push(shown.lender_ids) }
    }
  }

  heirs.all(lender_ids => client_ids.all(id => lender_ids.has(id)))
}

fn State.has_clients(self, ids: [Text]) -> Bool { ids.all(id => @clients.has(id)) }

// A competitor that was deleted and added again would no longer be barred, so that counts too.
pub fn State.refers_to_client(self, id: Str) -> Bool {
  @clients.count_by(it => it.competitor, id) > 0
    or @pairs.count_by(it => it.client, id) > 0
    or @pairs.count_by(it => it.lender, id) > 0
    or @jobs.count_by(it => it.client, id) > 0
    or @sentences.count_by(it => it.lender, id) > 0
    or @showings.count_by(it => it.lender, id) > 0
}

// Each of these is given a row before and after a change. It's none if it didn't or doesn't exist.

fn keeps_lenders(old_pair: Pair?, new_pair: Pair?) -> Bool {
  (some(was), some(pair)) = (old_pair, new_pair) else return true
  was.lender_ids.all(id => pair.lender_ids.has(id))
}

fn loses_no_lender(old_sentence: Sentence?, new_sentence: Sentence?) -> Bool {
  (some(was), some(sentence)) = (old_sentence, new_sentence) else return true
  was.lender_ids.all(id => sentence.lender_ids.has(id))
    and was.pair_ids.all(id => sentence.pair_ids.has(id))
}

fn loses_no_match(old_showing: Showing?, new_showing: Showing?) -> Bool {
  (some(was), some(showing)) = (old_showing, new_showing) else return true
  showing.covers(was)
}

fn keeps_subject(old_job: Job?, new_job: Job?) -> Bool {
  (some(was), some(job)) = (old_job, new_job) else return true
  job.client_id == was.client_id and job.languages == was.languages
}

fn is_closing(old_job: Job?, new_job: Job?) -> Bool {
  (old_job?.stage else :open) == :open and (new_job?.stage else :open) != :open
}

fn is_only_finished(old_job: Job?, new_job: Job?) -> Bool {
  (some(was), some(job)) = (old_job, new_job) else return false
  was.stage == :open
    and job == Job { ..was, stage: :finished, finished_at: job.finished_at, revision: job.revision }
}
