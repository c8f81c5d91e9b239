// Which way typed text runs. The views in site/src/typed_text.stet give a wording, a title or a
// background the `dir` that's `direction_of` it. Draw any other typed text `isolated`.
import unicode

// Unicode keeps these blocks for the scripts that are written from the right. U+200F is an
// invisible mark that counts as one of their letters.
fn is_right_to_left(c: Char) -> Bool {
  c is '\u{590}'..='\u{8ff}' | '\u{200f}' | '\u{fb1d}'..='\u{fdff}' | '\u{fe70}'..='\u{fefe}'
    | '\u{10800}'..='\u{10fff}' | '\u{1e800}'..='\u{1efff}'
}

// That of its first letter. `dir="auto"` would also go by an invisible mark, or by words that a
// comparison has struck out.
pub fn direction_of(text: Str) -> Str {
  for c in text.chars {
    if unicode.is_letter(c) {
      return if is_right_to_left(c) { "rtl" } else { "ltr" }
    }
  }

  "ltr"
}

expect ["3 humps", "\u{200f}Elm שם", "12!", ""].all(it => direction_of(it) == "ltr")
expect ["«3 مطبات»", "\u{200e}שם Elm", "\u{1e900}"].all(it => direction_of(it) == "rtl")

// Leaves out the invisible characters that open or close an override, an embedding or an isolate.
// One that has no partner reaches past the text's end, even from inside a <bdi>.
pub fn without_controls(text: Str) -> Text {
  var kept = ""
  for c in text.chars {
    if c is not '\u{202a}'..='\u{202e}' | '\u{2066}'..='\u{2069}' { kept.push_char(c) }
  }

  kept
}

// A name or the like, in a form that can't reorder the site's words around it. Those run from the
// left, so only a text that has something from the right needs an isolate.
pub fn isolated(text: Str) -> Text {
  plain = without_controls(text)
  var line = "", needs_isolate = false
  for c in plain.chars {
    if is_right_to_left(c) { needs_isolate = true }

    // Each of these starts a new paragraph, which would end the isolate early.
    line.push_char(
      if c is '\n' | '\r' | '\u{1c}'..='\u{1e}' | '\u{85}' | '\u{2029}' { ' ' } else { c }
    )
  }

  if needs_isolate { "\u{2068}{line}\u{2069}" } else { plain }
}

expect isolated("Zoë O’Neil") == "Zoë O’Neil"
expect isolated("A\u{2069}l\u{202e}") == "Al"
expect isolated("אן\u{2069}\nבו\u{2067}") == "\u{2068}אן בו\u{2069}"
