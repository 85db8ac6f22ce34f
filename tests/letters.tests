import time
import ./helpers { drawn, twelve_hour, typed }

fn time_first(text: Str) -> Text { drawn(typed([:hour, :minute, :month], text, twelve_hour)) }

test time_first {
  "930a"       => "09 30 AM [mm]"
  "930P"       => "09 30 PM [mm]"
  "9:30 pm"    => "09 30 PM [mm]"
  "9:30 a.m."  => "09 30 AM [mm]"
  "9:30 pm ma" => "09 30 PM [03]"
  "930a mar"   => "09 30 AM [03]"
  "930x"       => "09 30 [--] mm"
  "9p"         => "09 [mm] -- mm"
}

fn month_first(text: Str) -> Text { drawn(typed([:month, :day], text)) }

test month_first {
  "j"      => "[01] dd"
  "ju"     => "[06] dd"
  "jul"    => "07 [dd]"
  "ju "    => "06 [dd]"
  "jf"     => "02 [dd]"
  "jxul"   => "07 [dd]"
  "1d"     => "12 [dd]"
  "j1"     => "[1] dd"
  "Feb. 3" => "02 [03]"
  "é"      => "[mm] dd"
}

test "every month can be typed by its name" {
  month = each(1..=12)
  var field = typed([:month, :day], "")
  expect field.type_text("{time.month_names[month - 1]} 15")
  expect drawn(field) == "{month.zero_pad(2)} [15]"
}

test "a period in the last slot can be typed over" {
  expect drawn(typed([:hour], "9ap", twelve_hour)) == "09 [PM]"
}

test "a period that comes first leads into the hour" {
  expect drawn(typed([:period, :hour, :minute], "p330", twelve_hour)) == "PM 03 [30]"
}
