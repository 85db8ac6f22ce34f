// Splits a pasted text into its numbers and its words.

import unicode
import ../digits { Digit }
import ../separators { is_separator }

// A run of digits, with the characters that touch it. A space stands for either end of the text.
// Its mark is the last punctuation since the number or word before it, even across spaces, or else
// a space.
pub data Numeral { digits: List<Digit>, before: Char, after: Char, mark: Char }

// Whether it has one or two digits, and their number is no higher than this.
pub fn Numeral.is_up_to(self, high: Int) -> Bool {
  match @digits {
    [ones] => ones <= high
    [tens, ones] => 10 * tens + ones <= high
    else => false
  }
}

// A run of letters. Its position is the count of the numerals that come before it.
pub data Word { letters: Text, position: Size }

pub data Scanned { numerals: List<Numeral> = [], words: List<Word> = [] }

// Writes a text's digits and spaces in ASCII, and drops the invisible marks for its direction that
// text copied from a screen often has.
pub fn plain_text(text: Str) -> Text {
  var plain = ""
  for char in text.chars {
    if unicode.digit_value(char) is some(digit) {
      plain.add_int(digit)
    } else if not unicode.is_default_ignorable(char) {
      plain.push_char(if char.is_space() { ' ' } else { char })
    }
  }

  plain
}

// Takes a text from plain_text. Returns none if it has a character that might change its meaning,
// such as a sign.
pub fn scan(text: Str) -> Scanned? {
  var scanned = Scanned {}, digits = List<Digit>(), word = ""
  var before: Char = ' ', mark: Char = ' ', is_after_sign = false
  for char in "{text} ".chars {
    if unicode.digit_value(char) is some(digit) {
      if is_after_sign { return none }
      digits.push(digit)
      end_word(edit scanned, edit word)
      continue
    }

    is_after_sign = char == '-' and digits.is_empty() and word == ""
    if not digits.is_empty() {
      scanned.numerals.push(Numeral { digits: replace(edit digits, []), before, after: char, mark })
      mark = ' '
    }

    before = char
    if unicode.is_letter(char) {
      word.push_char(char)
      mark = ' '
      continue
    }

    if not is_separator(char) { return none }
    if char != ' ' { mark = char }

    // A dot doesn't end a word, so that "a.m." is one.
    if char != '.' { end_word(edit scanned, edit word) }
  }

  scanned
}

fn end_word(edit scanned: Scanned, edit word: Text) {
  if word == "" { return }
  scanned.words.push(Word { letters: replace(edit word, ""), position: scanned.numerals.size })
}
