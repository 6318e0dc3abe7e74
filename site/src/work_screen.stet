// One job, as its freelancer sees it.
import icons { Icon }
import router
import typing
import widgets/menus
import widgets/shortcuts
import ../../src/jobs { Summary }
import ../../src/work
import ./job_parts { Instructions, JobHeading, Progress }
import ./layout { Shell }
import ./sheet { Pages }
import ./translating
import ./translating { TranslationRow, focus_translation }

view WorkScreen(number: Int, page: Int = 1) at "/work/{number}" in Shell {
  live sheet = await Server.work.sheet(number, page)
  live suggestions = await Server.work.matches(number, page)
  live job = @sheet.job

  fn go_past(position: Int) {
    if @sheet.rows.any(row => row.position == position + 1) {
      focus_translation(position + 1)
    } else if @sheet.page < @sheet.page_count {
      router.push("/work/{number}?page={@sheet.page + 1}")
    }
  }

  <header><JobHeading job={@job}/></header>
  <Instructions job={@job}/>
  <WorkBar job={@job}/>
  <ol class="sheet">
    for row in @sheet.rows {
      <TranslationRow
        job={@job}
        row={row}
        suggestions={@suggestions}
        on.next={go_past(row.position)}
      />
    }
  </ol>
  <Pages sheet={@sheet} on.change={router.push("/work/{number}?page={value}")}/>
}

view WorkBar(job: Summary) {
  <div class="card row work-bar">
    <Progress job={job}/>
    <typing.Status texts={translating.translations}/>
    <menus.Popover class="ghost end wide-only" popup_label="Keyboard shortcuts">
      view label() { <Icon name={icons.keyboard}/> "Shortcuts" }
      <shortcuts.Sheet commands={translating.commands}/>
    </menus.Popover>
  </div>
}
