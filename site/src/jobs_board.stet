// The managers' table of every job.
import icons { Icon }
import extra/data_table
import ../../src/jobs { Status, Summary }
import ./getting_started { GettingStarted }
import ./job_parts { DueDate, Progress, StatusBadge, is_overdue, status_label }

pub view JobsBoard(jobs: List<Summary>) {
  <title>"Jobs"</title>
  <header>
    <hgroup><h1>"Jobs"</h1><p>"Type in a job, and assign it to a freelancer."</p></hgroup>
    <a class="button primary" href="/new-job"><Icon name={icons.plus}/>"New job"</a>
  </header>
  if jobs.is_empty() { <GettingStarted/> } else { <JobsTable jobs={jobs}/> }
}

view JobsTable(jobs: List<Summary>) {
  live columns = [
    data_table.column("brief.title", "Job", cell_class: "wrap", also_shows: ["number"]),
    data_table.column("client_name", "Client", filter: true),
    data_table.column("languages", "Languages", has_data: false),
    data_table.column("freelancer_name", "Freelancer", filter: true),
    data_table.column(
      "status",
      "Status",
      options: Status.all.map(status => data_table.FilterOption {
        value: status.name,
        label: status_label(status),
      }),
    ),
    data_table.column("progress", "Translated", cell_class: "wide-only", has_data: false),
    data_table.column("word_count", "Words"),
    data_table.column("brief.due", "Due"),
  ]
  live table = data_table.table(jobs, job => "{job.number}", @columns)

  <dl class="stats">
    <div><dt>"Unassigned"</dt><dd>{jobs.count(job => job.status is :unassigned)}</dd></div>
    <div><dt>"In progress"</dt><dd>{jobs.count(job => job.status is :in_progress)}</dd></div>
    <div><dt>"To review"</dt><dd>{jobs.count(job => job.status is :finished)}</dd></div>
    <div><dt>"Overdue"</dt><dd>{jobs.count(job => is_overdue(job))}</dd></div>
  </dl>
  <data_table.DataTable table={@table} label="Jobs">
    view cell(job, field) {
      match field {
        "brief.title" => <a class="row-link" href="/jobs/{job.number}">{job.brief.title}</a>
        "languages" => "{job.languages.short_label()}"
        "status" => <StatusBadge job={job}/>
        "progress" => <Progress job={job}/>
        "brief.due" => <DueDate job={job}/>
        else => "{@table.cell_text(job, field)}"
      }
    }
  </data_table.DataTable>
}
