// What things may be called. Formulas and files depend on these rules.
import ./refusal { refusal }

const word_letters = ascii_set("abcdefghijklmnopqrstuvwxyz0123456789_")

// A measurement or a value is named by a word in lower case, so that it can't be taken for a point.
pub fn check_word(name: Str) {
  if name.get(0) is some('a'..='z') and name.bytes.all(byte => word_letters.has(byte)) { return }
  fail refusal("A name for formulas is one word in lower case, such as hip_depth.")
}

// A size, a piece or a seam can be called anything that can be shown.
pub fn check_title(name: Str) {
  if name.is_blank() { fail refusal("It needs a name.") }
  if name.char_list().any(char => char.is_unsafe_to_print()) {
    fail refusal("That name has a character that can't be shown.")
  }
}

// A point is picked by typing its name, which is a capital letter and perhaps a number.
pub fn check_point(name: Str) {
  if name.get(0) is some('A'..='Z') and name.bytes[1..].all(byte => byte.is_digit()) { return }
  fail refusal("A point's name is a capital letter, which a number may follow.")
}

// The names of points in the order that they're given out: A to Z, then A1 to Z1, and so on.
pub fn point_name(position: Size) -> Text {
  letter = Char(u8(position % 26) + 'A')
  if position < 26 { "{letter}" } else { "{letter}{position / 26}" }
}
