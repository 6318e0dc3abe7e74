// The languages that the agency works in. `code` is for a `lang` attribute.
pub table Language | label: Str   | code: Literal {
  arabic           | "Arabic"     | "ar"
  chinese          | "Chinese"    | "zh"
  czech            | "Czech"      | "cs"
  danish           | "Danish"     | "da"
  dutch            | "Dutch"      | "nl"
  english          | "English"    | "en"
  finnish          | "Finnish"    | "fi"
  french           | "French"     | "fr"
  german           | "German"     | "de"
  greek            | "Greek"      | "el"
  hebrew           | "Hebrew"     | "he"
  hindi            | "Hindi"      | "hi"
  hungarian        | "Hungarian"  | "hu"
  italian          | "Italian"    | "it"
  japanese         | "Japanese"   | "ja"
  korean           | "Korean"     | "ko"
  norwegian        | "Norwegian"  | "no"
  polish           | "Polish"     | "pl"
  portuguese       | "Portuguese" | "pt"
  romanian         | "Romanian"   | "ro"
  russian          | "Russian"    | "ru"
  spanish          | "Spanish"    | "es"
  swedish          | "Swedish"    | "sv"
  turkish          | "Turkish"    | "tr"
  ukrainian        | "Ukrainian"  | "uk"
}

pub data Languages { source: Language, target: Language }
  where source != target, "Choose two different languages."

pub const usual_languages = Languages { source: :english, target: :german }

pub fn Languages.label(self) -> Text { "{@source.label} → {@target.label}" }

pub fn Languages.short_label(self) -> Text {
  "{@source.code.upper_ascii()} → {@target.code.upper_ascii()}"
}
