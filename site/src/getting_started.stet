// What a manager sees before there's a job: the steps to the first one.

pub view GettingStarted() {
  <ol class="first-steps">
    <Step href="/clients" title="Add your clients">
      "Record whether each allows reuse, and which competitors must never benefit."
    </Step>
    <Step href="/memory" title="Enter past translations">
      "Type each client's pairs, or paste them from a spreadsheet."
    </Step>
    <Step href="/people" title="Invite freelancers">
      "They'll see only their own jobs, and the matches that are permitted for those."
    </Step>
    <Step href="/new-job" title="Type in a job">
      "Assign it, follow its progress, and add the result to the memory."
    </Step>
  </ol>
}

view Step(href: Href, title: Str, children: view()) {
  <li class="card stack">
    <h2><a href={href}>{title}</a></h2>
    <p class="muted">children()</p>
  </li>
}
