// Returns the screen after these bytes have come from the terminal.
fn screen_after(keys: Str) -> Text {
  var form = Form.new(2027), session = ui.Session.new((90, 6))
  _ = session.render((edit view) => with ui.View = edit view { show(edit form) })
  session.send_keys(keys)
  session.render((edit view) => with ui.View = edit view { show(edit form) }).text()
}

test "each field shows its value once it's filled in" {
  screen = screen_after("1/62027\t930p\t1:45")
  expect screen.contains("Date    01/06/2027  = 2027-01-06")
  expect screen.contains("Starts  09:30 PM  = 21:30:00")
  expect screen.contains("Lasts   01:45  = 1h45m0s")
}

test "a paste that's refused says why" {
  screen = screen_after("\x1b[200~2/30/2027\x1b[201~")
  expect screen.contains("Date    mm/dd/yyyy")
  expect screen.contains("Can't paste that: the day slot can't hold that number.")
}
