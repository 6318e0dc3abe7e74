// The parts of a job's page of sentences, which a manager and a freelancer both see.
import router
import extra/data_table/pagination
import ../../share/languages { Languages }
import ../../src/job_sheet { Row, Sheet }

// `children` are the sentence and what goes under it, and `aside` goes beside them.
pub view SheetRow(position: Int, starts_paragraph: Bool, children: view(), aside: view()) {
  <li class="sentence" class.starts-paragraph={starts_paragraph}>
    <span class="position">"{position + 1}"</span>
    <div class="sentence-body">children()</div>
    aside()
  </li>
}

pub view Source(row: Row, languages: Languages) {
  <p class="source" dir="auto" lang={languages.source.code}>{row.source}</p>
}

pub view ToCheck() { <span class="badge warning to-check">"To check"</span> }

pub fn page_address(number: Int, page: Int) -> Href { "/jobs/{number}?page={page}" }

pub view Pages(sheet: Sheet, page: Int) {
  if sheet.page_count > 1 {
    <pagination.Pagination
      page={page}
      page_count={sheet.page_count}
      on.change={router.push(page_address(sheet.job.number, value))}
    />
  }
}
