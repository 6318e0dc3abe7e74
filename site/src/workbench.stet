// One job, as its freelancer sees it.
import calls
import icons { Icon }
import router
import tab
import typing
import widgets/dialog
import widgets/menus
import widgets/shortcuts
import widgets/toasts
import ../../src/fills { Outcome }
import ../../src/handover
import ../../src/jobs { Standing, Summary }
import ../../src/suggestions { Suggestions }
import ../../src/work { Gap, Row, Sheet }
import ./job_parts { Instructions, JobHeading, Progress }
import ./matches { suggestions_for }
import ./page_turner { page_turner }
import ./sheet { Pages }
import ./translating
import ./translating { TranslationRow, focus_translation }

pub view Workbench(sheet: Sheet, suggestions: List<Suggestions>) {
  live job = sheet.job
  live decision = calls.deciding_on(Standing { number: @job.number, revision: @job.revision })

  live turner = page_turner(sheet)
  live unchecked = translating.seen_fills(@job.number, @turner.places.filter_map(it => it.row))

  // The server holds a match back until it has recorded that this freelancer is being shown it.
  task open_matches {
    run while tab.visible and suggestions.any(it => it.is_waiting)
    restart on suggestions

    loop {
      // The page already says when the server can't be reached, or the job has been taken away.
      _ = await Server.work.open_matches(@job.number, sheet.page) catch _ {}
      await sleep(5s)
    }
  }

  fn go_past(position: Int) {
    if position + 1 == @job.sentence_count { return Window.focus("finish") }
    @turner.go_past(position)
  }

  fn show_gap(gap: Gap) {
    toasts.show(gap.description, kind: :warning)
    @turner.go_to(gap)
  }

  fn save_typing() -> Bool {
    prefix = translating.field_prefix(@job.number)
    is_saved = await translating.translations.finish_saving(prefix: prefix)
    if not is_saved {
      toasts.show("Some of what you typed isn't saved yet.", kind: :warning)
    }

    is_saved
  }

  // A handler keeps the `sheet` that it began with, which is from before any save that it awaited.
  fn first_gap() -> Gap? {
    latest = await Server.work.sheet(@job.number, sheet.page)
    copy latest.first_gap
  }

  fn fill_known() {
    if not await save_typing() { return }
    outcome = await Server.work.fill_known(@job.number)
    toasts.show(describe(outcome), duration: 10s)
  }

  fn accept_page() {
    seen = copy @unchecked
    if await Server.work.accept(@job.number, seen) < seen.size {
      toasts.show("Some had changed meanwhile, so those weren't accepted.", kind: :warning)
    }
  }

  fn go_to_first_gap() {
    if not await save_typing() { return }
    gap = await first_gap() else return Window.focus("finish")
    @turner.go_to(gap)
  }

  fn finish() {
    if not await save_typing() { return }
    if await first_gap() is some(gap) { return show_gap(gap) }
    detail = "You won't be able to see its text or its matches afterward."
    if await dialog.confirm("Mark this job finished?", detail, accept: "Finish") {
      await Server.handover.finish(@decision.seen)
      toasts.show("The job is finished. Thank you!", kind: :success)
      router.replace("/")
    }
  }

  <a class="back" href="/"><Icon name={icons.arrow_left}/>"Your jobs"</a>
  <header><JobHeading job={@job}/></header>
  <Instructions job={@job}/>
  <WorkBar job={@job}>
    <button disabled={@unchecked.is_empty()} on.click={await accept_page()}>
      <Icon name={icons.check_check}/>"Accept this page"
    </button>
    <button id="finish" class="primary" on.click={await finish()}>
      <Icon name={icons.check}/>"Mark finished"
    </button>
  </WorkBar>
  <div class="row">
    <button on.click={await fill_known()}>
      <Icon name={icons.wand_sparkles}/>"Fill known sentences"
    </button>
    <button class="ghost" disabled={sheet.first_gap is none} on.click={await go_to_first_gap()}>
      <Icon name={icons.arrow_down}/>"Go to first blank or to check"
    </button>
  </div>
  <ol class="sheet" on.focusin={@turner.stay()}>
    for place in @turner.places {
      <TranslationRow
        job={@job}
        position={place.position}
        row={place.row}
        suggestions={suggestions_for(place.position, suggestions)}
        takes_focus={@turner.position_to_focus == place.position}
        on.next={go_past(place.position)}
      />
    }
  </ol>
  <Pages sheet={sheet} page={@turner.page}/>
}

fn describe(outcome: Outcome) -> Text {
  changed = "{outcome.changed.with_noun("sentence", "sentences")} changed."
  match outcome.disputed {
    0 => changed
    1 => "{changed} 1 was left because its matches disagree."
    else => "{changed} {outcome.disputed.with_commas()} were left because their matches disagree."
  }
}

view WorkBar(job: Summary, children: view()) {
  <div class="card row work-bar">
    <Progress job={job}/>
    <typing.Status texts={translating.translations}/>
    <menus.Popover class="ghost wide-only" popup_label="Keyboard shortcuts">
      view label() { <Icon name={icons.keyboard}/> "Shortcuts" }
      <shortcuts.Sheet commands={translating.commands}/>
    </menus.Popover>
    children()
  </div>
}
