import ./distance

// Numbers are built from their parts here, so what each one means is known without reading it.
table Sign | text: Str {
  unsigned | ""
  hyphen   | "-"
  en_dash  | "–"
  minus    | "−"
}

data Number { sign: Sign, currency: Str, lead: Str, digits: Str }

fn Number.text(self) -> Text { "{@sign.text}{@currency}{@lead}{@digits}" }

fn Number.means(self, other: Number) -> Bool {
  (@sign is :unsigned) == (other.sign is :unsigned) and @lead == other.lead
}

// The same digits, with every sign and every way to begin.
fn variations(currency: Str, digits: Str) -> List<Number> {
  var numbers = List<Number>()
  for sign in Sign.all {
    for lead in ["", ".", "0."] { numbers.push(Number { sign, currency, lead, digits }) }
  }

  numbers
}

// None of these ends in a word that a number could run into.
const openings: List<Text> = [
  "", "at ", "at\u{a0}", "(", "grew (", "“", "at: ", "- ", "1, ", "1/", "at—", "at… ", "温度为",
  "温度は", "は\u{3099}", "フリーザー", "ﾌﾘｰｻﾞｰ", "ﾋﾞﾃﾞ", "〆", "温度：",
]

fn marked(past: Str, wanted: Str, mark: distance.Mark) -> List<Text> {
  distance.mark_changes(past, wanted).filter(piece => piece.mark == mark).map(piece => piece.text)
}

test "two numbers are the same word only if their signs and points agree, and are marked whole" {
  (currency, digits) =
    each(("", "5"), ("", "18%"), ("$", "40"), ("€", "5,0"), ("", "٥"), ("", "５"))
  ending = each("", ") now.", "度。")
  for opening in openings {
    for was in variations(currency, digits) {
      for now in variations(currency, digits) {
        (past, wanted) = ("{opening}{was.text()}{ending}", "{opening}{now.text()}{ending}")
        changes = distance.changes(keys(past), keys(wanted))
        expect (past, wanted, changes) == (past, wanted, if was.means(now) { 0 } else { 1 })
        if changes == 0 { continue }
        expect marked(past, wanted, :removed) is [removed] and removed.contains(was.text())
        expect marked(past, wanted, :added) is [added] and added.contains(now.text())
      }
    }
  }
}

test "a sign or a point counts after punctuation that touches a word" {
  opening = each("Temp:", "1,", "5-", "5–", "it'")
  for number in variations(each("", "$"), "5") {
    if number.sign is :unsigned and (number.lead != "." or number.currency != "") { continue }
    expect keys("{opening}{number.text()}") == keys("{opening} {number.text()}")
  }
}

// Unicode's own forms of the three signs: wide, small, non-breaking and so on.
fn forms_of(marks: [Text]) -> List<Text> {
  List
    .filled_by(0x1_0000, code => code)
    .filter_map(code => Char.of(code).map(c => "{c}"))
    .filter(form => marks.has(unicode.nfkc(form)))
}

test "a sign counts, and is marked, in any form and before any way of writing an amount" {
  // Vertical text and exponents have forms of their own, which aren't typed before an amount.
  signs = forms_of(["-", "\u{2010}", "\u{2012}", "–", "−"])
    .filter(sign => sign is not "\u{fe32}" | "\u{207b}" | "\u{208b}")
  amount = each("5", ".5", "$5", "€ 5", "€\u{a0}5", "US$5", "R$ 5", "5€")
  for sign in signs {
    for unseen in ["", "\u{2060}", "\u{200e}", "\u{61c}", "\u{feff}"] {
      for opening in ["", "at ", "温度は", "at ≤", "x=", "at $"] {
        past = "{opening}{sign}{unseen}{amount}"
        expect (past, keys(past)) == (past, keys("{opening}-{amount}"))
        for wanted in ["{opening}{amount}", "{opening} {amount}"] {
          expect marked(past, wanted, :removed)
            .join("")
            .contains("{sign}{unseen}{unicode.words(amount)[0]}")
        }
      }
    }
  }
}

test "a leading point counts in any form" {
  for point in forms_of(["."]) + ["\u{66b}"] {
    expect keys("{point}5 -{point}5 3{point}5") == [".5", "-.5", "3.5"]
  }
}

test "each sign for parts of a whole is part of its number, in any form" {
  for percent in forms_of(["%"]) + ["\u{66a}"] { expect keys("5{percent}") == ["5%"] }
  expect keys("5‰ 5\u{609} 5‱ 5\u{60a}") == ["5‰", "5‰", "5‱", "5‱"]
}

// A fraction is a number too.
expect keys("{each("-", "–", "−")}½") == ["-½"]

// Directly after a word there's no sign or leading point.
expect keys("5-10 5–10 5−10 COVID-19 3.5 $-4")
  == ["5-10", "5", "10", "5−10", "covid-19", "3.5", "$-4"]

expect keys("cafe\u{301}–5 дом-2") == ["café", "5", "дом-2"]

// Nor is there one without a number directly after it, or a leading point after another point.
expect keys("- 5 – 6 . 7 -x .y -$ z -.") == ["5", "6", "7", "x", "y", "$", "z"]
expect keys("-$ 8 -price$9") == ["-$", "8", "price$9"]
expect keys("Wait...5 ..6 -..7") == ["wait", "5", "6", "7"]
expect keys("5 − 3") == ["5", "−", "3"]

// Random text would seldom have these side by side. A panic here could stop the server, since an
// index counts each sentence's words.
table Fragment | text: Str {
  letter       | "a"
  digit        | "5"
  ideograph    | "度"
  accent       | "\u{301}"
  symbol       | "≤"
  currency     | "€"
  en_dash      | "–"
  minus        | "−"
  wide_hyphen  | "\u{ff0d}"
  wide_point   | "\u{ff0e}"
  soft_hyphen  | "\u{ad}"
  space        | " "
}

test "a sentence's written parts add up to it, however its signs and forms are mixed" (
  fragments: List<Fragment>,
) {
  sentence = fragments.map(fragment => Text(fragment.text)).join("")
  parts = as_written(sentence)
  expect parts.size == keys(sentence).size and parts.size == count(sentence)
  expect parts.is_empty() or parts.join("") == sentence
}
