// Keeps words in order in the languages that are written from right to left.
//
// A viewer sets each line as if it were English, unless it's told otherwise. It's told here by
// Unicode's invisible marks and not by SVG's `direction`, which would also move the line's anchor.

// Whether a text has a character from the blocks that Unicode keeps for right-to-left scripts, or
// the mark that asks for that direction.
pub fn has_right_to_left(text: Str) -> Bool {
  text.chars.any(char => {
    char is '\u{590}'..='\u{8ff}' | '\u{200f}' | '\u{fb1d}'..='\u{fdff}' | '\u{fe70}'..='\u{fefc}'
      | '\u{10800}'..='\u{10fff}' | '\u{1e800}'..='\u{1efff}'
  })
}

// Marks a text to be set in the direction of its own first letter, whatever is around it.
pub fn isolate(text: Str) -> Text { "\u{2068}{text}\u{2069}" }

// The same, for a text with nothing around it that runs from right to left. Most need no marks.
pub fn marked(text: Str) -> Text {
  if has_right_to_left(text) { isolate(text) } else { text }
}

expect has_right_to_left("Gate ב") and has_right_to_left("ލ") and not has_right_to_left("Tŷ 京都")
