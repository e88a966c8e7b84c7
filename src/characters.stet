// Unicode's rules for the words and names of a network file.
//
// There are two ideas of a space here, on purpose. Only a gap parts words, so that a character that
// an editor may show as the end of a line, such as U+2028, is never read as a space within one. The
// ends of a name are trimmed of any white space, including those, since it can't be seen there.
import unicode

// Whether a character parts words: a tab, a form feed or one of Unicode's space separators.
pub fn is_gap(char: Char) -> Bool {
  char is '\t' | '\u{c}' or unicode.category(char) == :space_separator
}

// The gaps, and the line breaks as well.
fn is_white_space(char: Char) -> Bool { char.is_space() }

pub fn trim_gaps(text: Str) -> Str { unicode.trim_where(text, char => is_gap(char)) }

pub fn trim_white_space(text: Str) -> Str { unicode.trim_where(text, char => is_white_space(char)) }

pub fn words(text: Str) -> List<Str> {
  unicode.split_where(text, char => is_gap(char)).filter(word => not word.is_empty())
}

// Splits a trimmed line into its first word and the rest.
pub fn split_word(text: Str) -> (Str, Str) {
  (word, rest) = unicode.split_prefix_where(text, char => not is_gap(char))
  (word, trim_gaps(rest))
}

pub fn looks_blank(text: Str) -> Bool {
  text.chars.all(char => is_white_space(char) or unicode.is_default_ignorable(char))
}

// Drops the invisible characters, and spells the accents one way. The dropping comes first, since
// an invisible character between two accents would keep them from being put in order.
pub fn as_seen(code: Str) -> Text {
  unicode.nfd(unicode.split_where(code, char => unicode.is_default_ignorable(char)).join(""))
}

// Whether an SVG can hold a character, and show it within a line of text.
pub fn is_printable(char: Char) -> Bool {
  is_control = unicode.category(char) is :control | :line_separator | :paragraph_separator
  not is_control and char is not '\u{fffe}' | '\u{ffff}'
}
