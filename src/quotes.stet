// How much of a job is known text, for a manager to quote from.
import server/backend { Staff, User }
import ./access
import ./exact
import ./matching/words
import ./state { State }

pub data Tally { sentences: Int = 0, words: Int = 0 }

// Each of a job's sentences is in one of these.
pub data Quote {
  exact: Tally = Tally {},
  repeats: Tally = Tally {},
  to_translate: Tally = Tally {},
}

// Gives none once the job is in the memory, where it would match itself.
export query count(manager: Staff, db: State, number: Int) -> Quote? {
  pass = access.open_job(db, User.of_staff(manager), number)
  if pass.job.stage == :filed { return none }
  sources = db.sentences.all().under(number).map(row => pass.read(row.value().source))
  var quote = Quote {}, earlier = Set<Text>()
  for at, found in exact.find_all(db, pass, sources) {
    edit tally = if found is :agreed(_) {
      quote.exact
    } else if earlier.has(sources[at]) {
      quote.repeats
    } else {
      quote.to_translate
    }

    tally.sentences += 1
    tally.words += words.count(sources[at])
    earlier.add(sources[at])
  }

  quote
}
