// The buttons that fill in a job's known sentences, and accept a page of fills.
import icons { Icon }
import widgets/toasts
import ../../src/autofill { Outcome }
import ../../src/job_sheet { Row }
import ../../src/work
import ./translating

pub view FillButton(number: Int) {
  fn fill_known() {
    if not await translating.finish_saving(number) { return }
    outcome = await Server.work.fill_known(number)
    toasts.show(describe(outcome), duration: 10s)
  }

  <button on.click={await fill_known()}>
    <Icon name={icons.wand_sparkles}/>"Fill known sentences"
  </button>
}

fn describe(outcome: Outcome) -> Text {
  changed = "{outcome.changed.with_noun("sentence", "sentences")} changed."
  match outcome.disputed {
    0 => changed
    1 => "{changed} 1 was left because its matches disagree."
    else => "{changed} {outcome.disputed.with_commas()} were left because their matches disagree."
  }
}

// `rows` are those on the screen.
pub view AcceptButton(number: Int, rows: List<Row>) {
  live unchecked = translating.seen_fills(number, rows)

  fn accept_page() {
    seen = copy @unchecked
    if await Server.work.accept(number, seen) < seen.size {
      toasts.show("Some had changed meanwhile, so those weren't accepted.", kind: :warning)
    }
  }

  <button disabled={@unchecked.is_empty()} on.click={await accept_page()}>
    <Icon name={icons.check_check}/>"Accept this page"
  </button>
}
