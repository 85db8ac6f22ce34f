// Compares a Field with a slow model of the keys. The model works on texts, and finds out whether a
// digit could be valid by searching every number that the slot could hold.

import random
import segmented { Field, Key, Options, Slot }
import time { Date }

type Model { slots: List<Slot>, at: Int = 0, numbers: Map<Slot, Int> = Map(), typed: Text = "" }

fn width(slot: Slot) -> Int {
  if slot == :year { 4 } else { 2 }
}

// Lists what a slot can hold, if only the known slots limit it.
fn Model.choices(self, slot: Slot, known: [Slot]) -> List<Int> {
  (low, high) = match slot {
    :year => (1, 9999)
    :month => (1, 12)
    :day => (1, 31)
    :hour => if @slots.has(:period) { (1, 12) } else { (0, 23) }
    :minute | :seconds => (0, 59)
    :period => (0, 1)
    :minutes => (0, 99)
    else => panic("no layout below has this slot")
  }

  year = if known.has(:year) { @numbers.get(:year) else 2024 } else { 2024 }
  month = if known.has(:month) { @numbers.get(:month) else 12 } else { 12 }
  List
    .filled_by(high - low + 1, i => low + i)
    .filter(number => slot != :day or Date.of(year, month, number) is not none)
}

fn Model.shown(self, slot: Slot) -> Int? {
  number = try @numbers.get(slot)
  if slot == :day { @choices(:day, @slots).last_where(day => day <= number) } else { number }
}

// Whether the active slot can hold a number that's written as this text, or as this text and more.
fn Model.can_start_with(self, text: Str) -> Bool {
  slot = @slots[@at]
  @choices(slot, @slots[..@at]).any(number => {
    number.zero_pad(width(slot)).starts_with(text) or "{number}".starts_with(text)
  })
}

fn Model.write(edit self, text: Str) {
  slot = @slots[@at]
  @typed = text
  _ = @numbers.swap_remove(slot)
  if text.to_int() is some(number) and (slot != :year or text.size == 4) {
    if @choices(slot, []).has(number) { @numbers[slot] = number }
  }
}

fn Model.go(edit self, to: Int) {
  if 0 <= to < @slots.size { (@at, @typed) = (to, "") }
}

fn Model.finish_slot(edit self) {
  @typed = ""
  @go(@at + 1)
}

fn Model.spin(edit self, step: Int) {
  slot = @slots[@at]
  choices = @choices(slot, @slots)
  @typed = ""
  @numbers[slot] = match @shown(slot) {
    some(number) => choices[(number - choices[0] + step).floor_mod(choices.size)]
    none if slot == :year => 2000
    none => if step > 0 { choices[0] } else { choices[choices.size - 1] }
  }
}

fn Model.text(self, slot: Slot) -> Text {
  if slot == @slots[@at] and @typed != "" { return @typed }
  number = @shown(slot) else {
    return if slot == :period { "--" } else { slot.name.first_bytes(1).repeat(width(slot)) }
  }

  if slot == :period { ["AM", "PM"][number] } else { number.zero_pad(width(slot)) }
}

fn Model.press(edit self, key: Key) {
  slot = @slots[@at]
  match key {
    :char('/') => if @typed != "" and @numbers.has(slot) { @finish_slot() }
    :char(digit) => if slot != :period {
      longer = "{@typed}{digit}"
      @write(if @can_start_with(longer) { longer } else { "{digit}" })
      if not "0123456789".bytes.any(next => @can_start_with("{@typed}{Char(next)}")) {
        @finish_slot()
      }
    }
    :left => @go(@at - 1)
    :right => @go(@at + 1)
    :up => @spin(1)
    :down => @spin(-1)
    :delete => @write("")
    :backspace if @typed == "" and not @numbers.has(slot) => @go(@at - 1)
    :backspace => {
      text = @text(slot)
      @write(if slot == :period { "" } else { text[..text.size - 1] })
    }
  }
}

const layouts: List<List<Slot>> = [
  [:month, :day, :year],
  [:day, :month, :year],
  [:year, :month, :day],
  [:month, :day, :hour, :minute],
  [:period, :hour, :minute],
  [:minutes, :seconds],
]

// Digits come up most, and the small ones most of all, since they're the ones that have to wait.
fn random_key(edit rng: random.Rng) -> Key {
  others: [Key; 8] = [:char('/'), :left, :left, :right, :up, :down, :backspace, :delete]
  digits = "0011222333456789"
  if rng.below(2) == 0 { others[rng.below(8)] } else { :char(Char(digits[rng.below(digits.size)])) }
}

test "a field agrees with the model after every key" (seed: u32) {
  var rng = random.new(seed)
  slots = layouts[rng.below(layouts.size)]
  clock = if slots.has(:period) { :twelve_hour } else { segmented.HourCycle.twenty_four_hour }
  var field = Field.new(slots, Options { clock }), model = Model { slots }
  for _ in 0..60 {
    key = random_key(edit rng)
    _ = field.press(key)
    model.press(key)
    expect field.active() == slots[model.at]
    expect field.segments().map(part => part.text) == slots.map(slot => model.text(slot))
    expect (field.value() is not none) == slots.all(slot => model.numbers.has(slot))
    if field.value() is some(value) {
      expect (value.year, value.month, value.day)
        == (model.shown(:year), model.shown(:month), model.shown(:day))
    }
  }
}
