// The characters that people put between the parts of a date or a time.

// The last two are the no-break spaces that formatted times often have before AM or PM.
pub fn is_separator(char: Char) -> Bool {
  char is '/' | '-' | '.' | ':' | ',' | ' ' | '\u{a0}' | '\u{202f}'
}
