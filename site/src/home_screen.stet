// The first screen, which has every job for a manager, and their own for a freelancer.
import ../../src/account
import ../../src/work
import ./jobs_board { JobsBoard }
import ./layout { Shell }
import ./own_jobs { OwnJobs }

view Home() at "/" in Shell {
  live me = await Server.account.profile()
  live listed = await Server.work.list()

  if @me.is_manager { <JobsBoard jobs={@listed}/> } else { <OwnJobs jobs={@listed}/> }
}
