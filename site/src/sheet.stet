// The parts of a job's page of sentences, which a manager and a freelancer both see.
import router
import extra/data_table/pagination
import ../../share/languages { Languages }
import ../../src/work { Row, Sheet }

// `children` goes under the sentence, and `aside` beside it.
pub view SheetRow(row: Row, languages: Languages, children: view(), aside: view(), ...li) {
  <li class="sentence" class.starts-paragraph={row.starts_paragraph} ...>
    <span class="position">"{row.position + 1}"</span>
    <div class="sentence-body">
      if row.source.is_empty() {
        <p class="muted">"Getting this sentence…"</p>
      } else {
        <p class="source" dir="auto" lang={languages.source.code}>{row.source}</p>
      }
      children()
    </div>
    aside()
  </li>
}

pub view ToCheck() { <span class="badge warning to-check">"To check"</span> }

pub fn page_address(number: Int, page: Int) -> Href { "/jobs/{number}?page={page}" }

pub view Pages(sheet: Sheet, page: Int) {
  if sheet.page_count > 1 {
    <pagination.Pagination
      page={page}
      page_count={sheet.page_count}
      on.change={router.push(page_address(sheet.job.number, value))}
    />
  }
}
