// Which page of a job is on its freelancer's screen, and how the focus goes from one to another.
import router
import ../../share/limits { page_size }
import ../../src/job_sheet { Gap, Row, Sheet }
import ./sheet { page_address }
import ./translating { focus_translation }

// `sheet` is the last page that has come from the server. That's the one on the screen, except that
// the shortcut turns to the next page without waiting for it, so that no key is lost.
pub helper page_turner(sheet: Sheet) {
  var page_ahead: Int? = none

  pub live page: Int = @page_ahead else sheet.page
  pub live places = places_on(sheet, @page)

  // The sentence that gets the focus once its page is drawn.
  pub var position_to_focus: Int? = none

  task catch_up {
    run while sheet.page == page_in_address(sheet)

    @page_ahead = none
  }

  pub fn go_to(gap: Gap) {
    if gap.page == @page { return focus_translation(gap.position) }
    @position_to_focus = gap.position
    router.push(page_address(sheet.job.number, gap.page))
  }

  // Goes to the next sentence at once, even if it's on a page that hasn't come.
  pub fn go_past(position: Int) {
    if @places.last()?.position != position { return focus_translation(position + 1) }
    next_page = @page + 1
    @page_ahead = next_page
    @position_to_focus = position + 1

    // A push would scroll when the page comes, by when they may be further down.
    router.step(page_address(sheet.job.number, next_page))
    Window.scroll("html", 0, 0)
  }

  // Another page or screen that's on its way would take the field from under their fingers.
  pub fn stay() {
    if page_in_address(sheet) != @page or router.url != router.shown_url() {
      router.replace(page_address(sheet.job.number, @page))
    }
  }
}

fn page_in_address(sheet: Sheet) -> Int {
  ((router.query("page") else "").to_int() else 1).clamp(1, sheet.page_count)
}

// Where a sentence goes on the screen. It has no row until the sentence has come.
pub data Place { key position: Int, row: Row? }

// A sheet brings its own page's rows and the next's.
fn places_on(sheet: Sheet, page: Int) -> List<Place> {
  rows = if page == sheet.page { sheet.rows[..] } else { sheet.next_rows[..] }
  first = (page - 1) * page_size
  List.filled_by(min(page_size, sheet.job.sentence_count - first), i => Place {
    position: first + i,
    row: rows.first_where(row => row.position == first + i),
  })
}
