// A job has one address, so that a manager can send its link to the freelancer.
import ../../src/account
import ../../src/work
import ./job_overview { JobOverview }
import ./layout { Shell }
import ./workbench { Workbench }

view JobScreen(number: Int, page: Int = 1) at "/jobs/{number}" in Shell {
  live me = await Server.account.profile()
  live sheet = await Server.work.sheet(number, page)
  live suggestions = await Server.work.matches(number, page)

  if @me.is_manager {
    <JobOverview sheet={@sheet} suggestions={@suggestions}/>
  } else {
    <Workbench sheet={@sheet} suggestions={@suggestions}/>
  }
}
