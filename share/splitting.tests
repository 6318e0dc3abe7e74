fn parts(text: Str, by_lines: Bool = false) -> List<Text> {
  split(text, by_lines).map(sentence => sentence.text)
}

expect parts("Stop.  Is it on? Yes!") == ["Stop.", "Is it on?", "Yes!"]

expect parts("She said “Go.” He went... and stayed.")
  == ["She said “Go.”", "He went... and stayed."]

expect parts("Ask Dr. Lee or J. Roe, e.g. Monday. Pay 3.50 at gate 4. Go.")
  == ["Ask Dr. Lee or J. Roe, e.g. Monday.", "Pay 3.50 at gate 4.", "Go."]

expect parts("See Art.\u{a0}5. Go.") == ["See Art.\u{a0}5.", "Go."]
expect parts("1.2. Scope of work") == ["1.2. Scope of work"]
expect parts("关上门。等一下！") == ["关上门。", "等一下！"]
expect parts("剂量如下。.5毫克。") == ["剂量如下。", ".5毫克。"]
expect parts("Stop. Go.\nWait.", by_lines: true) == ["Stop. Go.", "Wait."]
expect parts(each("", " \n\u{a0}\n", "\u{200b}"), by_lines: each(true, false)).is_empty()
expect parts("Stop. \u{200b}\n\u{2060}\n关上门。\u{200d}") == ["Stop.", "关上门。"]

test "each line starts a paragraph" {
  sentences = split("Safety\r\n\r\nStop. Wait.", by_lines: false)
  expect sentences.map(it => (it.text, it.starts_paragraph))
    == [("Safety", true), ("Stop.", true), ("Wait.", false)]
}

// Random text would seldom have a stop in it.
table Fragment | text: Str {
  word         | "word"
  capital      | "Word"
  space        | " "
  stop         | "."
  wide_stop    | "。"
  quote        | "”"
  line_break   | "\n"
}

test "nothing but spaces is lost, and no sentence is blank" (fragments: List<Fragment>) {
  text = fragments.map(fragment => Text(fragment.text)).join("")
  expect parts(text).all(part => not part.is_blank())
  expect parts(text).join("").replace(" ", "") == text.replace(" ", "").replace("\n", "")
}

test "sentences end where a reader would end them" {
  sentences: List<Text> = each(
    ["他走了。", "“你好。”"],
    ["（注意。）", "『はい。』"],
    ["Store at 18 °C. ", "Keep dry."],
    ["No, I don't. ", "Go on."],
    ["Stop.\u{a0} ", "Go."],
    ["Il dit « Va. » ", "Elle part."],
    ["Safety\u{2028}", "Stop."],
  )

  expect parts(sentences.join("")) == sentences.map(sentence => Text(unicode.trim(sentence)))
}

// Whole sentences, with what their languages put around them.
const spaced: List<Text> = [
  "Stop.",
  "Is it on?",
  "(Wait.)",
  "“Go!”",
  "‘Go.’",
  "\"Go.\"",
  "„Los.“",
  "‚Los.‘",
  "»Los!«",
  "«Va.»",
  "« Va. »",
  "«\u{a0}Va\u{202f}!\u{a0}»",
  "Ask Dr. J. Roe.",
  "Keep it at 18 °C.",
  "Drive at 30 km/h.",
  "It isn't.",
  "It’s Bob’s.",
  "Wait...",
  "네.",
  "עצור.\u{200f}",
  "रुको।",
  "لماذا؟",
]

const unspaced: List<Text> = [
  "他走了。", "“你好。”", "‘好！’", "「はい。」", "『はい？』", "（注意。）", "【注意！】",
  "《书。》", "好吗？！",
]

test "any two whole sentences come apart again, whatever kind of space is between them" {
  (sentences, spaces): (List<Text>, List<Text>) =
    each((spaced, [" ", "\t", "\u{a0} ", "\u{2003}", "\u{3000}"]), (unspaced, ["", "\u{3000}"]))
  for first in sentences {
    for second in sentences {
      for space in spaces { expect parts("{first}{space}{second}") == [first, second] }
    }
  }
}

test "each of Unicode's line breaks ends a sentence" {
  line_break = each("\n", "\r", "\r\n", "\u{b}", "\u{c}", "\u{85}", "\u{2028}", "\u{2029}")
  expect parts("one{line_break}two", by_lines: each(true, false)) == ["one", "two"]
}

// This would take minutes if each stop were looked at with all those after it.
expect parts(".".repeat(300_000)).size == 1
