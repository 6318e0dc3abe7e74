// One job, as its freelancer sees it.
import icons { Icon }
import typing
import widgets/menus
import widgets/shortcuts
import ../../src/job_sheet { Sheet }
import ../../src/jobs { Summary }
import ../../src/suggestions { Suggestions }
import ./fill_buttons { AcceptButton, FillButton }
import ./finish_buttons { FinishButton, FirstGapButton, focus_finish_button }
import ./job_parts { Instructions, JobHeading, Progress }
import ./matches { MatchOpener, suggestions_for }
import ./page_turner { page_turner }
import ./sheet { Pages }
import ./translating
import ./translating { TranslationRow }

pub view Workbench(sheet: Sheet, suggestions: List<Suggestions>) {
  live job = sheet.job
  live turner = page_turner(sheet)

  fn go_past(position: Int) {
    if position + 1 == @job.sentence_count { return focus_finish_button() }
    @turner.go_past(position)
  }

  <a class="back" href="/"><Icon name={icons.arrow_left}/>"Your jobs"</a>
  <header><JobHeading job={@job}/></header>
  <Instructions job={@job}/>
  <WorkBar job={@job}>
    <AcceptButton number={@job.number} rows={@turner.places.filter_map(place => place.row)}/>
    <FinishButton sheet={sheet} turner={@turner}/>
  </WorkBar>
  <div class="row">
    <FillButton number={@job.number}/>
    <FirstGapButton sheet={sheet} turner={@turner}/>
  </div>
  <ol class="sheet" on.focusin={@turner.stay()}>
    for place in @turner.places {
      <TranslationRow
        job={@job}
        position={place.position}
        row={place.row}
        suggestions={suggestions_for(place.position, suggestions)}
        takes_focus={@turner.position_to_focus == place.position}
        on.next={go_past(place.position)}
      />
    }
  </ol>
  <Pages sheet={sheet} page={@turner.page}/>
  <MatchOpener number={@job.number} page={sheet.page} suggestions={suggestions}/>
}

view WorkBar(job: Summary, children: view()) {
  <div class="card row work-bar">
    <Progress job={job}/>
    <typing.Status texts={translating.translations}/>
    <menus.Popover class="ghost wide-only" popup_label="Keyboard shortcuts">
      view label() { <Icon name={icons.keyboard}/> "Shortcuts" }
      <shortcuts.Sheet commands={translating.commands}/>
    </menus.Popover>
    children()
  </div>
}
