import test_tabs { css }
import server/scenarios { TestClient, kill, start }
import ../share/languages { usual_languages }
import ./account { signed_in }
import ./clients { add_private_client, delete_client }
import ./main { play }
import ./work

with scenarios

// Adds a job, and returns its number.
pub fn add_job(
  manager: TestClient,
  client_id: Str,
  text: Str,
  title: Str = "Manual",
  due: time.Date? = none,
  languages: Languages = usual_languages,
) -> Int {
  brief = Brief { title, due, instructions: "" }
  manager.send(Server.jobs.create(Order { client_id, languages, brief, text, by_lines: false }))
}

pub fn delete_job(manager: TestClient, number: Int) {
  manager.send(Server.jobs.delete(standing(manager, number)))
}

// The job as a manager sees it now, to decide about.
pub fn standing(manager: TestClient, number: Int) -> Seen<Standing> {
  Seen.of(Standing { number, revision: summary(manager, number).revision })
}

pub fn summary(someone: TestClient, number: Int) -> Summary {
  someone.send(Server.work.sheet(number, 1)).job
}

test "a manager types in a job, corrects its title and deletes it" with test_tabs {
  play(() => {
    mia = signed_in("admin")
    _ = add_private_client(mia, "Alder")
    tab = mia.open_tab("/")
    expect tab.is_visible("Add your clients")
    tab.click("New job")
    tab.type("Client", "Alder")
    tab.type("Title", "Manuel")
    tab.type("Due (optional)", "2027-03-05")
    tab.type("Text to translate", "Safety\nClose the lid. Press Start.")
    expect tab.texts(css(".preview li")) == ["Safety", "Close the lid.", "Press Start."]
    tab.click("Create job")
    expect tab.texts(css(".facts > span"))
      == ["Job 1", "Alder", "English → German", "6 words", "Due Mar 5, 2027"]

    tab.click("Edit")
    tab.type("Title", "Manual")
    tab.click("Save")
    tab.click("Jobs")
    tab.click("Manual")
    tab.click("Delete")
    tab.click("Delete it")
    expect tab.is_visible("Add your clients")
  })
}

test "a job's text has to fit its limits" {
  play(() => {
    mia = signed_in("admin")
    alder = add_private_client(mia, "Alder")
    expect add_job(mia, alder, " \n") fails e and e.message == "Enter the text to translate."
    expect add_job(mia, alder, "Go.\n".repeat(2_001)) fails e and e.message.contains("2,000")
    expect add_job(mia, alder, "Go.\n{"é".repeat(1_001)}") fails e
      and e.message.starts_with("Sentence 2 has")
    expect add_job(mia, "nobody", "Go.") fails e and e.kind is :not_found
    expect add_job(mia, alder, "Go.\n".repeat(1_999) + "é".repeat(1_000)) == 1
    expect delete_client(mia, alder) fails e and e.message.contains("has pairs or jobs")
  })
}

test "a Russian job can have 2,000 sentences of 1,000 characters" {
  set_time_limit(2m)
  play(() => {
    mia = signed_in("admin")
    line = "{"я".repeat(9)} ".repeat(99) + "я".repeat(10)
    number = mia.send(Server.jobs.create(Order {
      client_id: add_private_client(mia, "Alder"),
      languages: Languages { source: :russian, target: :english },
      brief: Brief { title: "Manual", due: none, instructions: "" },
      text: List.filled(2_000, line).join("\n"),
      by_lines: false,
    }))

    job = summary(mia, number)
    expect job.sentence_count == 2_000 and job.word_count == 200_000
  })
}

test "a job that's too long isn't created, and the manager is told the limit" with test_tabs {
  set_time_limit(2m)
  play(() => {
    mia = signed_in("admin")
    _ = add_private_client(mia, "Alder")
    tab = mia.open_tab("/new-job")
    tab.type("Client", "Alder")
    tab.type("Title", "Manual")
    tab.paste("Text to translate", "Go.".pad_end(2_500_001))
    tab.click("Create job")
    expect tab.texts(css(".field-error"))
      == ["A job can have up to 2,500,000 characters. Split this one."]
    expect mia.send(Server.work.list()).is_empty()
  })
}

test "a job is created once though it's sent again after a crash, and its number is never reused" {
  play(() => {
    mia = signed_in("admin")
    (alder, same_call) = (add_private_client(mia, "Alder"), mia.with_header("idempotency-key", "k"))
    expect add_job(same_call, alder, "Go.") == 1
    kill()
    start([])
    expect add_job(same_call, alder, "Go.") == 1
    delete_job(mia, 1)
    expect add_job(mia, alder, "Go.") == 2
  })
}

test "cutting a text into sentences leaves its words as they were" {
  fragments: List<Text> = ["Word", "度", "5", "-", ".", "。", "”", " "]
  var texts: List<Text> = [""]
  for _ in 0..5 {
    texts = texts.flat_map(text => fragments.map(next => "{text}{next}"))
  }

  for text in texts {
    sentences = splitting.split(text, by_lines: false)
    expect sentences.flat_map(sentence => words.keys(sentence.text)) == words.keys(text)
  }
}

test "a job that an earlier release saved has its words counted by today's rules" {
  // That release took "1,−2" for one word.
  var db = State {}
  db.clients.insert("alder", state.Client { name: "Alder", terms: state.no_sharing })
  brief = Brief { title: "Chart", due: none, instructions: "" }
  job = Job { client_id: "alder", languages: usual_languages, brief, word_count: 3 }
  db.jobs.insert(1, job)
  for (number, position, text) in [(1, 0, "Plot (1,−2)."), (1, 1, "Stop."), (2, 0, "Elsewhere.")] {
    owner = state.owner_for_job(number)
    db.sentences.insert((number, position), Sentence {
      source: Private(owner, Text(text)),
      starts_paragraph: true,
      translation: Private(owner, SavedText {}),
    })
  }

  expect Summary(db, 1, job).word_count == 4
}
