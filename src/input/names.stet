// Names and their words, as people type them. Any run of spaces, of any kind, counts as one.
import unicode
import ../batch { Allowance }

// Two names are the same if they have the same key, whatever their case and spacing.
pub fn name_key(name: Str) -> Text {
  // This runs for every cell that's read, and most names are one word.
  if not name.chars.any(char => char.is_space()) { return unicode.name_key(name) }
  unicode.name_key(unicode.words(name).join(" "))
}

pub fn find_measurement(allowances: [Allowance], name: Str) -> Size? {
  allowances.find_where(allowance => name_key(allowance.name) == name_key(name))
}

// The first word of a trimmed text, and all the others.
pub fn cut_first_word(text: Str) -> (Str, Str) {
  (word, rest) = unicode.split_prefix_where(text, char => not char.is_space())
  (word, unicode.trim(rest))
}

// All but the last word of a trimmed text, and that word.
pub fn cut_last_word(text: Str) -> (Str, Str) {
  (rest, word) = unicode.split_suffix_where(text, char => not char.is_space())
  (unicode.trim(rest), word)
}
