// A job's sentences, a page at a time.
import calls { SavedText }
import ../share/limits { page_size }
import ./access { JobPass }
import ./jobs { Summary }
import ./state { State }

pub data Row {
  key position: Int,
  source: Text,
  starts_paragraph: Bool,
  translation: SavedText,
  is_to_check: Bool,
}

// A sentence that's blank or still to check.
pub data Gap { position: Int, page: Int, description: Text }

// One page of a job's sentences. Pages are numbered from 1. `next_rows` are the next page's, so
// that a freelancer can type straight on into it.
pub data Sheet {
  job: Summary,
  rows: List<Row>,
  next_rows: List<Row>,
  page: Size,
  page_count: Size,
  first_gap: Gap?,
}

pub fn Sheet.new(db: State, pass: JobPass, page: Int) -> Sheet {
  number = pass.number
  (shown, last) = (nearest_page(db, number, page), page_count(db, number))
  Sheet {
    job: Summary(db, number, pass.job),
    rows: rows_on(db, pass, page),
    next_rows: if shown < last { rows_on(db, pass, shown + 1) } else { [] },
    page: shown,
    page_count: last,
    first_gap: db.first_untranslated(number).map(position => Gap {
      position,
      page: position / page_size + 1,
      description: db.describe_gap(number, position),
    }),
  }
}

fn page_count(db: State, number: Int) -> Size {
  max(1, db.sentences.count_under(number).ceil_div(page_size))
}

fn nearest_page(db: State, number: Int, page: Int) -> Size { page.clamp(1, page_count(db, number)) }

pub fn rows_on(db: State, pass: JobPass, page: Int) -> List<Row> {
  claim every row in result {
    db.sentences.row((pass.number, row.position)) is some(sentence)
      and row.source == state.inside(sentence.source)
  }

  first = (nearest_page(db, pass.number, page) - 1) * page_size
  db.sentences.all().under(pass.number).from((pass.number, first)).limit(page_size).map(row => {
    (sentence, fill) = (row.value(), db.fills.get(row.key()))
    Row {
      position: row.key().1,
      source: pass.read(sentence.source),
      starts_paragraph: sentence.starts_paragraph,
      translation: pass.shown_text(sentence, fill),
      is_to_check: fill is not none,
    }
  })
}
