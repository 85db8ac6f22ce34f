const twelve_hour = Options { clock: :twelve_hour }

test "slots keep the order that the caller chose" {
  expect Layout.new([:day, :month, :year], Options {}).slots == [:day, :month, :year]
  expect Layout.new([:period, :hour, :minute], twelve_hour).slots == [:period, :hour, :minute]
}

test "a twelve-hour clock gets a period after its time" {
  expect Layout.new([:hour, :minute, :day], twelve_hour).slots == [:hour, :minute, :period, :day]
  expect Layout.new([:month, :day], twelve_hour).slots == [:month, :day]
}

test "a layout that makes no sense is refused" {
  expect Layout.new([], Options {}) fails :no_slots
  expect Layout.new([:day, :month, :day], Options {}) fails :repeated(:day)
  expect Layout.new([:hour, :period], Options {}) fails :stray_period
  expect Layout.new([:hours, :minute], Options {}) fails :mixed
  expect Layout.new([:seconds, :days], Options {}) fails :skipped(:hours)
  expect Layout.new([:hours, :seconds], Options {}) fails :skipped(:minutes)
  expect Layout.new([:minute, :period], twelve_hour) fails :stray_period
}

test "the clock decides the hour's range" {
  expect Layout.new([:hour], twelve_hour).range(:hour) == Range { low: 1, high: 12, width: 2 }
  expect Layout.new([:hour], Options {}).range(:hour) == Range { low: 0, high: 23, width: 2 }
}
