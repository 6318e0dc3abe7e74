// The first screen, which depends on who is looking.
import ../../src/account
import ../../src/jobs
import ./jobs_board { JobsBoard }
import ./layout { Shell }

view Home() at "/" in Shell {
  live me = await Server.account.profile()

  if @me.is_manager { <ManagersHome/> } else { <h1>"Hello, {@me.name}"</h1> }
}

view ManagersHome() {
  live every_job = Server.jobs.list()

  if @every_job is some(loaded) { <JobsBoard jobs={loaded}/> }
}
