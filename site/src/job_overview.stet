// One job, as a manager sees it.
import calls
import editing { Draft }
import icons { Icon }
import router
import widgets/dialog
import ../../share/blanks { is_blank }
import ../../src/job_sheet { Row, Sheet }
import ../../src/jobs { Standing, Summary }
import ../../src/quotes { Tally }
import ../../src/suggestions { Suggestions }
import ./job_parts { BriefFields, Instructions, JobHeading }
import ./matches { MatchList, suggestions_for }
import ./next_step { NextStep }
import ./sheet { Pages, SheetRow, Source, ToCheck }

pub view JobOverview(sheet: Sheet, suggestions: List<Suggestions>) {
  live job = sheet.job
  var is_editing = false

  <header>
    <JobHeading job={@job}/>
    <button class="ghost" on.click={@is_editing = true}><Icon name={icons.pencil}/>"Edit"</button>
    <DeleteButton job={@job}/>
  </header>
  <NextStep job={@job}/>
  <QuoteCount number={@job.number}/>
  <Instructions job={@job}/>
  <ol class="sheet">
    for row in sheet.rows {
      <SheetRow position={row.position} starts_paragraph={row.starts_paragraph}>
        <Source row={row} languages={@job.languages}/>
        <WrittenTranslation row={row} job={@job}/>
        view aside() {
          <MatchList
            position={row.position}
            suggestions={suggestions_for(row.position, suggestions)}
            languages={@job.languages}
          />
        }
      </SheetRow>
    }
  </ol>
  <Pages sheet={sheet} page={sheet.page}/>
  if @is_editing { <BriefEditor job={@job} on.close={@is_editing = false}/> }
}

view QuoteCount(number: Int) {
  live counted = Server.quotes.count(number)

  if @counted is some(some(quote)) {
    <h2 id="quote-heading">"Count for a quote"</h2>
    <dl class="stats quote" aria-labelledby="quote-heading">
      <QuoteGroup label="Exact" tally={quote.exact}/>
      <QuoteGroup label="Repeats" tally={quote.repeats}/>
      <QuoteGroup label="To translate" tally={quote.to_translate}/>
    </dl>
  }
}

view QuoteGroup(label: Str, tally: Tally) {
  <div>
    <dt>{label}</dt>
    <dd>{tally.words.with_noun("word", "words")}</dd>
    <dd>{tally.sentences.with_noun("sentence", "sentences")}</dd>
  </div>
}

view WrittenTranslation(row: Row, job: Summary) {
  if is_blank(row.translation.text) {
    <p class="translation muted">"Not translated yet"</p>
  } else {
    <p class="translation" dir="auto" lang={job.languages.target.code}>{row.translation.text}</p>
  }
  if row.is_to_check { <ToCheck/> }
}

view BriefEditor(job: Summary, on.close) {
  var draft = Draft.of(job.brief)

  <dialog.Dialog class="roomy" aria-label="Edit the job" on.close={on.close()}>
    <form
      edits={edit @draft}
      key={job.number}
      on.submit={
        await Server.jobs.update_brief(job.number, form)
        await on.close()
      }
    >
      <h2>"Edit the job"</h2>
      <BriefFields brief={edit @draft}/>
      <footer>
        <button type="button" on.click={on.close()}>"Cancel"</button>
        <button class="primary">"Save"</button>
      </footer>
    </form>
  </dialog.Dialog>
}

view DeleteButton(job: Summary) {
  live decision = calls.deciding_on(Standing { number: job.number, revision: job.revision })

  <button
    class="ghost"
    on.click={
      detail = "Its text and its translations go too. Pairs that are in the memory stay there."
      if await dialog.confirm(
        "Delete this job?",
        detail,
        accept: "Delete it",
        is_destructive: true,
      ) {
        await Server.jobs.delete(@decision.seen)
        router.replace("/")
      }
    }
  >
    <Icon name={icons.trash}/>"Delete"
  </button>
}
