// The rules that run after every change, whichever mutation made it. If one is broken, nothing is
// saved. Each `proved require` has `stet prove` show that no mutation can break its rule.
part of state

pub State is saved_state.Stored {
  keeps_members = true
  keeps_jobs = true
  staff_role = Role.manager.rank()  // The lowest rank for an export that takes `Staff`.

  fn rules(before: State, after: State, edit tx: saved_state.Tx) {
    // A new table won't compile until it's listed here.
    State { names, clients, pairs, jobs, sentences, last_job_number: _ } = after
    is_manager = tx.role >= Role.manager.rank()

    only_own_name = names.all_changes(before.names, (user_id, _, _) => user_id == tx.user_id)
    tx.guard_rule("only a manager sets someone else's name", only_own_name or is_manager)

    managers_keep_clients = clients.all_changes(before.clients, (_, _, _) => is_manager)
    kept_clients = tx.keeps_rule("only a manager changes a client", managers_keep_clients)
    proved require kept_clients

    managers_keep_pairs = pairs.all_changes(before.pairs, (_, _, _) => is_manager)
    kept_pairs = tx.keeps_rule("only a manager changes the memory", managers_keep_pairs)
    proved require kept_pairs

    lenders_stay = pairs.all_changes(before.pairs, (_, was, pair) => {
      was is none or pair is none or pair?.lender_ids == was?.lender_ids
    })

    kept_lenders = tx.keeps_rule("correcting a pair doesn't free it of its lenders", lenders_stay)
    proved require kept_lenders

    managers_keep_jobs =
      jobs.all_changes(before.jobs, (_, was, job) => is_manager or is_only_finished(was, job))
    kept_jobs =
      tx.keeps_rule("only a manager changes a job, other than to finish it", managers_keep_jobs)
    proved require kept_jobs

    freelancers_finish = jobs.all_changes(before.jobs, (_, was, job) => {
      was_open = was is none or was?.stage == :open
      stays_open = job is none or job?.stage == :open
      not was_open or stays_open or was?.freelancer_id == tx.user_id
    })

    kept_finishers = tx.keeps_rule("only a job's freelancer finishes it", freelancers_finish)
    proved require kept_finishers

    subjects_stay = jobs.all_changes(before.jobs, (_, old_job, new_job) => {
      (some(was), some(job)) = (old_job, new_job) else return true
      job.client_id == was.client_id and job.languages == was.languages
    })

    kept_subjects = tx.keeps_rule("a job's client and languages never change", subjects_stay)
    proved require kept_subjects

    sources_stay = sentences.all_changes(before.sentences, (key, old_sentence, new_sentence) => {
      match (old_sentence, new_sentence) {
        (some(was), some(sentence)) => sentence.source == was.source
        (none, _) => not before.jobs.has(key.0) and jobs.has(key.0)
        (_, none) => not jobs.has(key.0)
      }
    })

    kept_sources = tx.keeps_rule("a job's sentences come and go only with the job", sources_stay)
    proved require kept_sources

    freelancers_write = sentences.all_changes(before.sentences, (key, was, sentence) => {
      if was is none or sentence is none { return true }
      jobs.get(key.0) is some(job) and job.stage == :open and job.freelancer_id == tx.user_id
    })

    kept_writers =
      tx.keeps_rule("only a job's freelancer writes in it, until it's finished", freelancers_write)
    proved require kept_writers

    finished_is_whole = jobs.all_changes(before.jobs, (number, was, job) => {
      was?.stage != :open
        or job is none
        or job?.stage == :open
        or after.untranslated_count(number) == 0
    })

    kept_whole = tx.keeps_rule("a job is only finished once it's all translated", finished_is_whole)
    proved require kept_whole
  }

  // These are about how rows agree, so a new release also tests them on the rows that it finds.
  fn invariants(before: State, after: State, edit checks: saved_state.Checks) {
    State { clients, pairs, jobs, .. } = after

    competitors_exist = clients.all_new_values(
      before.clients,
      client => client.terms.competitor_ids,
      ids => ids.all(id => clients.has(id)),
    )
    checks.guard_rule("a competitor is a client", competitors_exist)

    pairs_have_clients =
      pairs.all_new_values(before.pairs, pair => Text(pair.client_id()), id => clients.has(id))
    checks.guard_rule("a pair's client exists", pairs_have_clients)

    jobs_have_clients =
      jobs.all_new_values(before.jobs, job => job.client_id, id => clients.has(id))
    checks.guard_rule("a job's client exists", jobs_have_clients)

    no_loose_ends = clients.all_changes(before.clients, (id, _, client) => {
      client is not none or not after.refers_to_client(id)
    })

    checks.guard_rule("nothing refers to a deleted client", no_loose_ends)
  }
}

// A competitor that was deleted and added again would no longer be barred, so that counts too.
pub fn State.refers_to_client(self, id: Str) -> Bool {
  @clients.count_by(it => it.competitor, id) > 0
    or @pairs.count_by(it => it.client, id) > 0
    or @pairs.count_by(it => it.lender, id) > 0
    or @jobs.count_by(it => it.client, id) > 0
    or @sentences.count_by(it => it.lender, id) > 0
}

fn is_only_finished(old_job: Job?, new_job: Job?) -> Bool {
  (some(was), some(job)) = (old_job, new_job) else return false
  was.stage == :open
    and job == Job { ..was, stage: :finished, finished_at: job.finished_at, revision: job.revision }
}
