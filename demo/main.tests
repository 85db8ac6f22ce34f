// Returns the screen after these bytes have come from the terminal.
fn screen_after(keys: Str) -> Text {
  var form = Form.new(2027), session = ui.Session.new((90, 6))
  _ = session.render((edit view) => with ui.View = edit view { show(edit form) })
  session.send_keys(keys)
  session.render((edit view) => with ui.View = edit view { show(edit form) }).text()
}

test "each field shows its value once it's filled in" {
  screen = screen_after("1/62027\t930p\t1:45")
  expect screen.contains("Date    01/06/2027  = 2027-01-06")
  expect screen.contains("Starts  09:30 PM  = 21:30:00")
  expect screen.contains("Lasts   01:45  = 1h45m0s")
}

test "a paste that's refused says why" {
  screen = screen_after("\x1b[200~2/30/2027\x1b[201~")
  expect screen.contains("Date    mm/dd/yyyy")
  expect screen.contains("Can't paste that: the day slot can't hold that number.")
}

test "the arrows spin January 31 to February and back" {
  (up, down, right, left) = ("\x1b[A", "\x1b[B", "\x1b[C", "\x1b[D")
  away = "01312027{left}{left}{up}"
  expect screen_after(away).contains("02/28/2027  = 2027-02-28")
  expect screen_after("{away}{down}").contains("01/31/2027  = 2027-01-31")
  expect screen_after("{away}{right}{down}").contains("02/27/2027  = 2027-02-27")
}

test "backspace removes a digit, and delete the whole slot" {
  expect screen_after("01312027\x7f8").contains("01/31/2028  = 2028-01-31")
  expect screen_after("01312027\x1b[3~").contains("01/31/yyyy")
}
