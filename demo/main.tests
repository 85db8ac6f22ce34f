// Returns the screen after these bytes have come from the terminal.
fn screen_after(keys: Str) -> Text {
  var form = Form.new(time.Date { year: 2027, month: 1, day: 6 }), session = ui.Session.new((90, 6))
  _ = session.render((edit view) => with ui.View = edit view { show(edit form) })
  session.send_keys(keys)
  session.render((edit view) => with ui.View = edit view { show(edit form) }).text()
}

test "each field shows its value once it's filled in" {
  screen = screen_after("1/62027\t330p\t1:45")
  expect screen.contains("Date    01/06/2027  = 2027-01-06")
  expect screen.contains("Starts  03:30 PM  = 15:30:00")
  expect screen.contains("Lasts   01:45  = 1h45m0s")
}

test "a paste that's refused says why" {
  screen = screen_after("\x1b[200~2/30/2027\x1b[201~")
  expect screen.contains("Date    mm/dd/yyyy")
  expect screen.contains("Can't paste that: the day slot can't hold that number.")
}

test "the arrows spin January 31 to February and back" {
  (up, down, right, left) = ("\x1b[A", "\x1b[B", "\x1b[C", "\x1b[D")
  away = "01312027{left}{left}{up}"
  expect screen_after(away).contains("02/28/2027  = 2027-02-28")
  expect screen_after("{away}{down}").contains("01/31/2027  = 2027-01-31")
  expect screen_after("{away}{right}{down}").contains("02/27/2027  = 2027-02-27")
}

test "backspace removes a digit, and delete the whole slot" {
  expect screen_after("01032027\x7f8").contains("01/03/2028  = 2028-01-03")
  expect screen_after("01312027\x1b[3~").contains("01/31/yyyy")
}

test "a field with no value says why" {
  expect screen_after("01").contains("Date    01/dd/yyyy  (the day slot is blank)")
  expect screen_after("01052027").contains("Date    01/05/2027  (too early)")
  expect screen_after("01072028").contains("Date    01/07/2028  (too late)")
  expect screen_after("\t907a").contains("Starts  09:07 AM  (off the minute step)")
}

test "Tab corrects the field that it leaves" {
  expect screen_after("01052027\t").contains("01/06/2027  = 2027-01-06")
  expect screen_after("01312028\t").contains("01/06/2028  = 2028-01-06")
  expect screen_after("\t600a\t").contains("09:00 AM  = 09:00:00")
  expect screen_after("\t907a\t").contains("09:15 AM  = 09:15:00")
  expect screen_after("\t930p\t").contains("05:00 PM  = 17:00:00")
  expect screen_after("1\t").contains("01/dd/yyyy  (the day slot is blank)")
}

test "brackets move the date by a day, and braces by a month" {
  expect screen_after("12312027]").contains("01/01/2028  = 2028-01-01")
  expect screen_after("03012027[").contains("02/28/2027  = 2027-02-28")
  expect screen_after(`01312027}`).contains("02/28/2027  = 2027-02-28")
  expect screen_after(`01312027{`).contains("12/31/2026  (too early)")
}

test "a move that's refused says why, until the next key" {
  expect screen_after("01]").contains("Can't move the date: the day slot is blank.")
  expect screen_after(`12019999}`).contains("the date would leave the years 0001 to 9999.")
  expect not screen_after("01]0").contains("Can't move")
}

test "the other fields have no use for a bracket" {
  keys = each("01062027\t9", "01062027\t\t1")
  expect screen_after("{keys}]") == screen_after(keys)
}
