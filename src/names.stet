// What things may be called. Formulas and files depend on these rules.
import ./refusal { refusal }

const word_letters = ascii_set("abcdefghijklmnopqrstuvwxyz0123456789_")

// A measurement or a value is named by a word in lower case, so that it can't be taken for a point.
pub fn check_word(name: Str) {
  if name.get(0) is some('a'..='z') and name.bytes.all(byte => word_letters.has(byte)) { return }
  fail refusal("A name for formulas is one word in lower case, such as hip_depth.")
}

// A size, a piece or a seam can be called anything that can be shown.
pub fn check_title(name: Str) {
  if name.is_blank() { fail refusal("It needs a name.") }
  if name.char_list().any(char => char.is_unsafe_to_print()) {
    fail refusal("That name has a character that can't be shown.")
  }
}
