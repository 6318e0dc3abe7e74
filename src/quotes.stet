// How much of a job is known text, for a manager to quote from.
import server/backend { Staff, User }
import ./access { JobPass }
import ./exact { Exact }
import ./matching/words
import ./state { Sentences, State }

pub data Tally { sentences: Int = 0, words: Int = 0 }

// Each of a job's sentences is in one of these.
pub data Quote {
  exact: Tally = Tally {},
  repeats: Tally = Tally {},
  to_translate: Tally = Tally {},
}

// Gives none once the job is in the memory, where it would match itself.
export query count(manager: Staff, db: State, number: Int) -> Quote? {
  claim if succeeds { (result is none) == (db.jobs.row(number)?.stage == :filed) }

  pass = access.open_job(db, User.of_staff(manager), number)
  if pass.job.stage == :filed { return none }
  sources = sources_of(db.sentences, pass)
  Quote(sources, exact.find_all(db, pass, sources))
}

pub fn sources_of(sentences: Sentences, pass: JobPass) -> List<Text> {
  sentences.all().under(pass.number).map(row => pass.read(row.value().source))
}

fn Quote.new(sources: [Text], found: [Exact]) -> Quote {
  proved require found.size == sources.size

  claim result.sentence_count() == sources.size
  claim result.exact.sentences == found.count(it => it is :agreed(_))

  var quote = Quote {}, earlier = Set<Text>()
  for at, source in sources {
    invariant quote.sentence_count() == at
    invariant quote.exact.sentences == found[..at].count(it => it is :agreed(_))

    edit tally = if found[at] is :agreed(_) {
      quote.exact
    } else if earlier.has(source) {
      quote.repeats
    } else {
      quote.to_translate
    }

    tally.sentences += 1
    tally.words += words.count(source)
    earlier.add(source)
  }

  quote
}

spec fn Quote.sentence_count(self) -> Int {
  @exact.sentences + @repeats.sentences + @to_translate.sentences
}
