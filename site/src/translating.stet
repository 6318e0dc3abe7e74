// The field in which a sentence's translation is typed. It's saved as they type.
import calls
import typing
import widgets/shortcuts { Command }
import widgets/toasts
import ../../share/blanks { is_blank }
import ../../src/fills { SeenFill }
import ../../src/jobs { Summary }
import ../../src/suggestions { Suggestions }
import ../../src/work { Row }
import ./matches { MatchList }
import ./sheet { SheetRow, ToCheck }

// This is at the top of the file, so that it goes on saving after they've left the screen.
pub live translations = typing.saver("translations")

task save_translations {
  await @translations.keep_saving((field, typed) => {
    (number, position) = read_field(field) else fail calls.not_found()
    await Server.work.write(number, position, typed)
  })
}

// The saver knows a field by a name such as "12/0", for the first sentence of job 12.
pub fn field_prefix(number: Int) -> Text { "{number}/" }

fn read_field(field: Str) -> (Int, Int)? {
  (number, some(position)) = field.cut('/') else return none
  (try number.to_int(), try position.to_int())
}

fn field_of(number: Int, row: Row) -> Text { "{field_prefix(number)}{row.position}" }

// Those of the rows that show a fill, which nothing has been typed over.
pub fn seen_fills(number: Int, rows: [Row]) -> List<SeenFill> {
  edited = @translations.edited_fields()
  rows
    .filter(row => row.is_to_check and not edited.has(field_of(number, row)))
    .map(row => SeenFill { position: row.position, text: row.translation.text })
}

pub fn focus_translation(position: Int) { Window.focus("translation-{position}") }

pub type Shortcut = next | use_match(Int) | copy_source

pub const commands: List<Command<Shortcut>> = [
  Command { id: :next, label: "Go to the next sentence", keys: "mod+enter" },
  Command { id: :use_match(0), label: "Use the first match", keys: "mod+1" },
  Command { id: :use_match(1), label: "Use the second match", keys: "mod+2" },
  Command { id: :use_match(2), label: "Use the third match", keys: "mod+3" },
  Command { id: :copy_source, label: "Copy the source sentence", keys: "mod+i" },
]

pub view TranslationRow(
  job: Summary,
  row: Row,
  suggestions: List<Suggestions>,
  takes_focus: Bool,
  on.next,
) {
  live field = field_of(job.number, row)
  live unchecked = seen_fills(job.number, [row])
  live text = @translations.get(@field, row.translation)
  var listener = shortcuts.Listener()
  var replaced: Text? = none
  var last_replacement = ""

  fn replace_with(replacement: Text) {
    // Someone who tries one match after another wants their own words back, and not the last match.
    is_trying_another = @replaced is not none and @text == @last_replacement
    if not is_trying_another and not is_blank(@text) and @text != replacement {
      @replaced = copy @text
    }

    @last_replacement = replacement
    @translations.set(@field, row.translation, replacement)
    focus_translation(row.position)
  }

  // This is a task so that it has the latest `row`, whose text may be saved while the toast shows.
  task offer_undo {
    restart on @replaced, @last_replacement

    earlier = copy (@replaced else return)
    if await toasts.show_with_button("Your translation was replaced.", "Undo") {
      @translations.set(@field, row.translation, earlier)
    }

    @replaced = none
  }

  fn run(shortcut: Shortcut) {
    match shortcut {
      :next => {
        if not @unchecked.is_empty() { Server.work.accept(job.number, @unchecked) }
        on.next()
      }
      :copy_source => if not row.source.is_empty() { replace_with(row.source) }
      :use_match(rank) => {
        found = suggestions.first_where(it => it.position == row.position) else return
        if found.closest.get(rank) is some(suggestion) { replace_with(suggestion.target) }
      }
    }
  }

  <SheetRow row={row} languages={job.languages}>
    <textarea
      id="translation-{row.position}"
      aria-label="Translation of sentence {row.position + 1}"
      placeholder="Your {job.languages.target.label} translation"
      autofocus={takes_focus}
      dir="auto"
      lang={job.languages.target.code}
      value={@text}
      on.input={@translations.set(@field, row.translation, value)}
      on.keydown={if @listener.press(event, commands) is some(shortcut) { run(shortcut) }}
    ></textarea>
    if not @unchecked.is_empty() { <ToCheck/> }
    <typing.Problem texts={@translations} field={@field} saved={row.translation}/>
    view aside() {
      <MatchList
        row={row}
        suggestions={suggestions}
        languages={job.languages}
        can_use={true}
        on.use={replace_with(value)}
      />
    }
  </SheetRow>
}
