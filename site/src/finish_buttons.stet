// The buttons that go to what's left of a job, and finish it once nothing is.
import calls
import icons { Icon }
import router
import widgets/dialog
import widgets/toasts
import ../../src/handover
import ../../src/job_sheet { Gap, Sheet }
import ../../src/jobs { Standing }
import ../../src/work
import ./page_turner { page_turner }
import ./translating

pub view FirstGapButton(sheet: Sheet, turner: page_turner) {
  fn go_to_first_gap() {
    if not await translating.finish_saving(sheet.job.number) { return }
    gap = await latest_first_gap(sheet) else return focus_finish_button()
    turner.go_to(gap)
  }

  <button class="ghost" disabled={sheet.first_gap is none} on.click={await go_to_first_gap()}>
    <Icon name={icons.arrow_down}/>"Go to first blank or to check"
  </button>
}

pub view FinishButton(sheet: Sheet, turner: page_turner) {
  live job = sheet.job
  live decision = calls.deciding_on(Standing { number: @job.number, revision: @job.revision })

  fn finish() {
    if not await translating.finish_saving(@job.number) { return }
    if await latest_first_gap(sheet) is some(gap) {
      toasts.show(gap.description, kind: :warning)
      return turner.go_to(gap)
    }

    detail = "You won't be able to see its text or its matches afterward."
    if await dialog.confirm("Mark this job finished?", detail, accept: "Finish") {
      await Server.handover.finish(@decision.seen)
      toasts.show("The job is finished. Thank you!", kind: :success)
      router.replace("/")
    }
  }

  <button id="finish" class="primary" on.click={await finish()}>
    <Icon name={icons.check}/>"Mark finished"
  </button>
}

pub fn focus_finish_button() { Window.focus("finish") }

// A handler keeps the `sheet` that it began with, which is from before any save that it awaited.
fn latest_first_gap(sheet: Sheet) -> Gap? {
  latest = await Server.work.sheet(sheet.job.number, sheet.page)
  copy latest.first_gap
}
