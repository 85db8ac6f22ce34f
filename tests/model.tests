// Compares a Field with a slow model of its calls. The model works on texts, and finds out whether
// a digit could be valid by searching every number that the slot could hold.

import random
import segmented { Field, Key, Options, Slot, Value }
import time { Date }

// `letters` are the start of several names, and `name_left` is the rest of one that's been chosen.
type Model {
  slots: List<Slot>,
  at: Int = 0,
  numbers: Map<Slot, Int> = Map(),
  typed: Text = "",
  letters: Text = "",
  name_left: Text = "",
}

fn width(slot: Slot) -> Int {
  if slot == :year { 4 } else { 2 }
}

// Lists what a slot can hold, if only the known slots limit it.
fn Model.choices(self, slot: Slot, known: [Slot]) -> List<Int> {
  (low, high) = match slot {
    :year => (1, 9999)
    :month => (1, 12)
    :day => (1, 31)
    :hour => if @slots.has(:period) { (1, 12) } else { (0, 23) }
    :minute | :second => (0, 59)
    :period => (0, 1)
    :days => (0, 99)
    :hours => (0, if @slots.has(:days) { 23 } else { 99 })
    :minutes => (0, if @slots.has(:hours) { 59 } else { 99 })
    :seconds => (0, if @slots.has(:minutes) { 59 } else { 99 })
  }

  year = if known.has(:year) { @numbers.get(:year) else 2024 } else { 2024 }
  month = if known.has(:month) { @numbers.get(:month) else 12 } else { 12 }
  List
    .filled_by(high - low + 1, i => low + i)
    .filter(number => slot != :day or Date.of(year, month, number) is not none)
}

fn Model.shown(self, slot: Slot) -> Int? {
  number = try @numbers.get(slot)
  if slot == :day { @choices(:day, @slots).last_where(day => day <= number) } else { number }
}

// Whether the active slot can hold a number that's written as this text, or as this text and more.
fn Model.can_start_with(self, text: Str) -> Bool {
  slot = @slots[@at]
  @choices(slot, @slots[..@at]).any(number => {
    number.zero_pad(width(slot)).starts_with(text) or "{number}".starts_with(text)
  })
}

fn Model.end_typing(edit self) { (@typed, @letters, @name_left) = ("", "", "") }

fn Model.write(edit self, text: Str) {
  slot = @slots[@at]
  @end_typing()
  @typed = text
  _ = @numbers.swap_remove(slot)
  if text.to_int() is some(number) and (slot != :year or text.size == 4) {
    if @choices(slot, []).has(number) { @numbers[slot] = number }
  }
}

fn Model.go(edit self, to: Int) -> Bool {
  if not 0 <= to < @slots.size { return false }
  @end_typing()
  @at = to
  true
}

fn Model.finish_slot(edit self) {
  @end_typing()
  _ = @go(@at + 1)
}

fn Model.spin(edit self, step: Int) {
  slot = @slots[@at]
  choices = @choices(slot, @slots)
  @end_typing()
  @numbers[slot] = match @shown(slot) {
    some(number) => choices[(number - choices[0] + step).floor_mod(choices.size)]
    none if slot == :year => 2000
    none => if step > 0 { choices[0] } else { choices[choices.size - 1] }
  }
}

fn Model.text(self, slot: Slot) -> Text {
  if slot == @slots[@at] and @typed != "" { return @typed }
  number = @shown(slot) else {
    return if slot == :period { "--" } else { slot.name.first_bytes(1).repeat(width(slot)) }
  }

  if slot == :period { ["AM", "PM"][number] } else { number.zero_pad(width(slot)) }
}

const months =
  "january february march april may june july august september october november december"

fn names_in(slot: Slot) -> List<Str> {
  (if slot == :month { months } else if slot == :period { "am pm" } else { "" }).words().list()
}

fn Model.type_letter(edit self, letter: Str) -> Bool {
  // A letter that only the very next slot can use is a separator too, after a waiting number.
  is_wanted = @slots[@at..].map(slot => names_in(slot).any(name => name.starts_with(letter)))
  if @typed != "" and @numbers.has(@slots[@at]) and is_wanted is [false, true, ..] {
    @finish_slot()
  }

  if @name_left.strip_prefix(letter) is some(rest) {
    @name_left = rest
    return true
  }

  slot = @slots[@at]
  names = names_in(slot)
  for start in ["{@letters}{letter}", "{letter}"] {
    first = names.find_where(name => name.starts_with(start)) else continue
    @end_typing()
    @numbers[slot] = if slot == :month { first + 1 } else { first }
    if names.count(name => name.starts_with(start)) > 1 {
      @letters = start
    } else {
      @finish_slot()
      @name_left = names[first][start.size..]
    }

    return true
  }

  false
}

fn Model.press(edit self, key: Key) -> Bool {
  slot = @slots[@at]
  match key {
    :char('/' | '.') if @typed != "" or @letters != "" => {
      if not @numbers.has(slot) { return false }
      @finish_slot()
    }
    :char('/') => @end_typing()
    :char('.') => {}
    :char(letter) if not letter.is_digit() => return @type_letter("{letter.lower_ascii()}")
    :char(digit) => {
      if slot == :period { return false }
      longer = "{@typed}{digit}"
      if @typed != "" and not @can_start_with(longer) { return false }
      @write(longer)
      if not "0123456789".bytes.any(next => @can_start_with("{@typed}{Char(next)}")) {
        @finish_slot()
      }
    }
    :left => return @go(@at - 1)
    :right => return @go(@at + 1)
    :up => @spin(1)
    :down => @spin(-1)
    :delete => @write("")
    :backspace if @typed == "" and not @numbers.has(slot) => return @go(@at - 1)
    :backspace => {
      text = @text(slot)
      @write(if slot == :period { "" } else { text[..text.size - 1] })
    }
  }

  true
}

// Holds what `sample` has for each slot.
const sample_numbers = Map.of_pairs([
  (Slot.year, 2028),
  (:month, 2),
  (:day, 29),
  (:hour, 9),
  (:minute, 30),
  (:second, 5),
  (:period, 0),
  (:days, 0),
  (:hours, 0),
  (:minutes, 1),
  (:seconds, 30),
])

const sample = Value {
  year: 2028,
  month: 2,
  day: 29,
  hour: 9,
  minute: 30,
  second: 5,
  duration: 90s,
}

type Call =
  | press(Key)
  | type_text(Text)
  | focus(Slot)
  | spin(Int)
  | finish_typing
  | set
  | paste_april
  | clear

// Makes a call on both, and expects them to give the same answer and then to show the same.
fn make(call: Call, edit field: Field, edit model: Model) {
  match call {
    :press(key) => expect field.press(key) == model.press(key)
    :type_text(text) => {
      var used_all = true
      for char in text.chars {
        if not model.press(:char(char)) { used_all = false }
      }

      expect field.type_text(text) == used_all
    }
    :focus(slot) => expect field.focus(slot) == model.go(model.slots.find(slot) else -1)
    :spin(steps) => {
      field.spin(steps)
      model.end_typing()
      for _ in 0..steps.abs() { model.spin(steps.sign()) }
    }
    :finish_typing => {
      field.finish_typing()
      model.end_typing()
    }
    :set => {
      field.set(sample)
      if model.slots.any(slot => model.shown(slot) != sample_numbers[slot]) {
        model.end_typing()
        for slot in model.slots { model.numbers[slot] = sample_numbers[slot] }
      }
    }
    :paste_april if model.slots.has(:month) => {
      field.paste("April")
      model.end_typing()
      model.numbers[:month] = 4
    }
    :paste_april => expect field.paste("April") fails _
    :clear => {
      field.clear()
      model = Model { slots: model.slots }
    }
  }

  active = model.slots[model.at]
  expect field.active() == active
  expect field.segments().map(part => (part.slot, part.text, part.number, part.is_active))
    == model.slots.map(slot => (slot, model.text(slot), model.shown(slot), slot == active))
  expect (field.value() is not none) == model.slots.all(slot => model.numbers.has(slot))
  if field.value() is some(value) {
    expect (value.year, value.month, value.day)
      == (model.shown(:year), model.shown(:month), model.shown(:day))
  }
}

const layouts: List<List<Slot>> = [
  [:month, :day, :year],
  [:day, :month, :year],
  [:year, :month, :day],
  [:year, :day, :month],
  [:month, :day, :hour, :minute],
  [:period, :hour, :minute],
  [:hour, :minute, :second, :period, :month],
  [:hour, :period],
  [:day, :month, :period, :hour],
  [:minutes, :seconds],
  [:days, :hours, :minutes, :seconds],
]

// Digits come up most, and the small ones most of all, since they're the ones that have to wait.
fn random_key(edit rng: random.Rng) -> Key {
  others: [Key; 8] = [:char('/'), :left, :left, :right, :up, :down, :backspace, :delete]
  digits = "0011222333456789"
  if rng.below(2) == 0 { others[rng.below(8)] } else { :char(Char(digits[rng.below(digits.size)])) }
}

fn random_call(edit rng: random.Rng, slots: [Slot]) -> Call {
  letters = "aAjJmMpurlyfe.x"
  texts = ["31", "0229", "2028", "p.m./mar", "June/5", "1x2"]
  match rng.below(24) {
    0..=3 => :press(:char(Char(letters[rng.below(letters.size)])))
    4 => :type_text(texts[rng.below(texts.size)])
    5 => :focus(slots.get(rng.below(slots.size + 1)) else :second)
    6 => :spin(rng.below(7) - 3)
    7 => [Call.finish_typing, :set, :paste_april, :clear][rng.below(4)]
    else => :press(random_key(edit rng))
  }
}

test "a field agrees with the model after every call" (seed: u32) {
  var rng = random.new(seed)
  slots = layouts[rng.below(layouts.size)]
  clock = if slots.has(:period) { :twelve_hour } else { segmented.HourCycle.twenty_four_hour }
  var field = Field.new(slots, Options { clock }), model = Model { slots }
  for _ in 0..90 { make(random_call(edit rng, slots), edit field, edit model) }
}

// Random calls seldom cut a day back, so this starts from one that is.
test "any three calls agree with the model, while the 31st is shown as the 29th" {
  calls: List<Call> = [
    :press(:left),
    :press(:right),
    :press(:up),
    :press(:backspace),
    :press(:delete),
    :press(:char('2')),
    :press(:char('/')),
    :type_text("feb"),
    :focus(:day),
    :focus(:month),
    :spin(0),
    :finish_typing,
    :set,
    :paste_april,
  ]

  slots = each([Slot.month, :day], [:day, :month])
  var field = Field.new(slots), model = Model { slots }
  for call in [
    Call.focus(:day),
    :type_text("31"),
    :focus(:month),
    :type_text("2"),
    :focus(each(Slot.day, :month)),
  ] {
    make(call, edit field, edit model)
  }

  for first in calls {
    for second in calls {
      for third in calls {
        var tried = copy field, expected = copy model

        // January then shows which day was remembered.
        for call in [first, second, third, :focus(:month), :type_text("01")] {
          make(call, edit tried, edit expected)
        }
      }
    }
  }
}
