// Finds a range of times that has no colons, either end of which could pass for a date.

import ./clues { clues_in, is_dotted_time }
import ./scan { scan }

// Whether a text from plain_text is only two possible times with a dash between.
pub fn is_time_range(text: Str) -> Bool {
  (start, rest) = text.cut('-')
  rest is some(end) and is_possible_time(start) and is_possible_time(end)
}

fn is_possible_time(text: Str) -> Bool {
  clues = clues_in(scan(text) else return false) else return false
  if clues.month is not none or clues.t_position is not none { return false }

  has_period = clues.period is not none
  match clues.numerals {
    [hour] => has_period and hour.is_up_to(23)
    // A second full stop makes a date, as in "2.10.".
    [hour, minute] => is_dotted_time(hour, minute) and (has_period or minute.after != '.')
    else => false
  }
}
