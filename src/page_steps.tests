// What a person does on a screen, for the tests of several screens.
import test_tabs { BrowserTab }
import server/scenarios { wait }

with scenarios

// The field for a sentence's translation, by the number that the screen gives it.
pub fn field_for(sentence: Int) -> Text { "Translation of sentence {sentence}" }

// Types wherever the focus is, as a person would. `tab.type` would replace what's there.
pub fn type_keys(tab: BrowserTab, text: Str, each_key: Duration = 150ms) {
  for c in text.chars {
    tab.press(if c == ' ' { "space" } else { "{c}" })
    wait(each_key)
  }
}

// The page drops a press that comes just after another, or on a button that has just moved.
pub fn pause_and_click(tab: BrowserTab, button: Str) {
  wait(600ms)
  tab.click(button)
}
