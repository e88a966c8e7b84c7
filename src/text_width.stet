// Estimates how much room a text needs.
//
// An SVG is drawn in whatever font its viewer has, so the estimates are deliberately high. They
// follow DejaVu Sans Bold, which is among the widest of the usual sans-serif fonts.
import unicode

// The room in pixels for a text whose font size is `size` pixels.
pub fn room_for(text: Str, size: Int) -> Int {
  (unicode.nfd(text).char_list().sum(char => percent_of_em(char)) * size).ceil_div(100)
}

fn percent_of_em(char: Char) -> Int {
  if Int(char) < 128 { return ascii_percent_of_em(char) }
  if is_extra_wide(char) { return 205 }

  match unicode.char_width(char) {
    0 => 15  // A few accents stand beside their letters, as in ľ and ư.
    2 => 130
    _ if unicode.script(char) is :canadian_aboriginal | :ogham | :tamil | :malayalam => 205
    _ if unicode.is_lower(char) => 122
    else => 145
  }
}

// Most of these are several letters or signs in one character, as Ǆ, Ⅷ and ﬗ are.
fn is_extra_wide(char: Char) -> Bool {
  char is 'Ǆ'..='ǆ' | 'Ǳ'..='ǳ' | '⅐'..='ⅿ' | 'ﬓ'..='ﬗ' | '‱' | '₧' | '⨌' | '😴' | '\u{488}'
    | '\u{489}'
}

table ascii_percent_of_em(char: Char) -> Int {
  ' ' or '\'' or 'i' or 'j' or 'l' or 'I' or '.' or ',' => 38
  '-' or '(' or ')' or 'f' or 'r' or 't' => 50
  'm' or 'w' or 'M' or 'W' or '%' or '@' => 111
  'a'..='z' or '0'..='9'                 => 72
  else                                   => 88
}

expect room_for("", 20) == 0
expect room_for("Will", 100) == 111 + 3 * 38
expect room_for("京都", 10) == 26
expect room_for("Kyōto", 16) == room_for("Kyo\u{304}to", 16)
expect room_for("Ⅷ", 100) >= 167  // Its width in DejaVu Sans Bold.
