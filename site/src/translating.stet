// The field in which a sentence's translation is typed. It's saved as they type.
import calls
import typing
import widgets/shortcuts { Command }
import widgets/toasts
import ../../share/blanks { is_blank }
import ../../src/autofill { SeenFill }
import ../../src/job_sheet { Row }
import ../../src/jobs { Summary }
import ../../src/suggestions { Suggestions }
import ../../src/work
import ./matches { MatchList }
import ./sheet { SheetRow, Source, ToCheck }

// This is at the top of the file, so that it goes on saving after they've left the screen.
pub live translations = typing.saver("translations")

task save_translations {
  await @translations.keep_saving((field, typed) => {
    (number, position) = read_field(field) else fail calls.not_found()
    await Server.work.write(number, position, typed)
  })
}

// Returns whether all that's been typed in a job could be saved, and warns them if not.
pub fn finish_saving(number: Int) -> Bool {
  is_saved = await @translations.finish_saving(prefix: field_prefix(number))
  if not is_saved {
    toasts.show("Some of what you typed isn't saved yet.", kind: :warning)
  }

  is_saved
}

// The saver knows a field by a name such as "12/0", for the first sentence of job 12.
fn field_prefix(number: Int) -> Text { "{number}/" }

fn read_field(field: Str) -> (Int, Int)? {
  (number, some(position)) = field.cut('/') else return none
  (try number.to_int(), try position.to_int())
}

fn field_of(number: Int, position: Int) -> Text { "{field_prefix(number)}{position}" }

// Those of the rows that show a fill, which nothing has been typed over.
pub fn seen_fills(number: Int, rows: [Row]) -> List<SeenFill> {
  edited = @translations.edited_fields()
  rows
    .filter(row => row.is_to_check and not edited.has(field_of(number, row.position)))
    .map(row => SeenFill { position: row.position, text: row.translation.text })
}

pub fn focus_translation(position: Int) { Window.focus("translation-{position}") }

pub type Shortcut = next | use_match(Int) | copy_source

pub const commands: List<Command<Shortcut>> = [
  Command { id: :next, label: "Go to the next sentence", keys: "mod+enter" },
  Command { id: :use_match(0), label: "Use the first match", keys: "mod+1" },
  Command { id: :use_match(1), label: "Use the second match", keys: "mod+2" },
  Command { id: :use_match(2), label: "Use the third match", keys: "mod+3" },
  Command { id: :copy_source, label: "Copy the source sentence", keys: "mod+i" },
]

// `row` is none until the sentence has come. What's typed meanwhile is saved as an edit of a blank
// translation, so they're asked before it replaces one.
pub view TranslationRow(
  job: Summary,
  position: Int,
  row: Row?,
  suggestions: Suggestions?,
  takes_focus: Bool,
  on.next,
) {
  live field = field_of(job.number, position)
  live saved = row?.translation else calls.SavedText {}
  live unchecked = if row is some(it) { seen_fills(job.number, [it]) } else { [] }
  live text = @translations.get(@field, @saved)
  var listener = shortcuts.Listener()
  var replaced: Text? = none
  var last_replacement = ""

  fn replace_with(replacement: Text) {
    // Someone who tries one match after another wants their own words back, and not the last match.
    is_trying_another = @replaced is not none and @text == @last_replacement
    if not is_trying_another and not is_blank(@text) and @text != replacement {
      @replaced = copy @text
    }

    @last_replacement = replacement
    @translations.set(@field, @saved, replacement)
    focus_translation(position)
  }

  // This is a task so that it has the latest `row`, whose text may be saved while the toast shows.
  task offer_undo {
    restart on @replaced, @last_replacement

    earlier = copy (@replaced else return)
    if await toasts.show_with_button("Your translation was replaced.", "Undo") {
      @translations.set(@field, @saved, earlier)
    }

    @replaced = none
  }

  fn run(shortcut: Shortcut) {
    match shortcut {
      :next => {
        if not @unchecked.is_empty() { Server.work.accept(job.number, @unchecked) }
        on.next()
      }
      :copy_source => if row is some(it) { replace_with(it.source) }
      :use_match(rank) => if suggestions?.closest.get(rank) is some(it) { replace_with(it.target) }
    }
  }

  <SheetRow position={position} starts_paragraph={row?.starts_paragraph == true}>
    if row is some(it) {
      <Source row={it} languages={job.languages}/>
    } else {
      <p class="muted">"Getting this sentence…"</p>
    }
    <textarea
      id="translation-{position}"
      aria-label="Translation of sentence {position + 1}"
      placeholder="Your {job.languages.target.label} translation"
      autofocus={takes_focus}
      dir="auto"
      lang={job.languages.target.code}
      value={@text}
      on.input={@translations.set(@field, @saved, value)}
      on.keydown={if @listener.press(event, commands) is some(shortcut) { run(shortcut) }}
    ></textarea>
    if not @unchecked.is_empty() { <ToCheck/> }
    <typing.Problem texts={@translations} field={@field} saved={@saved}/>
    view aside() {
      <MatchList
        position={position}
        suggestions={suggestions}
        languages={job.languages}
        can_use={true}
        on.use={replace_with(value)}
      />
    }
  </SheetRow>
}
