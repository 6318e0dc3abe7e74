// One job, as its freelancer sees it.
import router
import ../../src/work
import ./job_parts { Instructions, JobHeading }
import ./layout { Shell }
import ./matches { MatchList }
import ./sheet { Pages, SheetRow }

view WorkScreen(number: Int, page: Int = 1) at "/work/{number}" in Shell {
  live sheet = await Server.work.sheet(number, page)
  live suggestions = await Server.work.matches(number, page)
  live job = @sheet.job

  <header><JobHeading job={@job}/></header>
  <Instructions job={@job}/>
  <ol class="sheet">
    for row in @sheet.rows {
      <SheetRow row={row} languages={@job.languages}>
        view aside() {
          <MatchList row={row} suggestions={@suggestions} languages={@job.languages}/>
        }
      </SheetRow>
    }
  </ol>
  <Pages sheet={@sheet} on.change={router.push("/work/{number}?page={value}")}/>
}
