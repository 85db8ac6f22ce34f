// A form with three fields, to try in a terminal. It shows all that a caller has to do: turn events
// into keys, moves and pastes, draw the segments, and read the value or why there's none.

import screen_io { ScreenIo }
import segmented { Field, Key, Limits, Move, Options, Value }
import terminal
import time
import extra/term_ui as ui
import extra/tui

// The separators are the caller's to draw. There's one between each two slots.
type Row { label: Text, field: Field, separators: List<Text> }

type Form { rows: List<Row>, current: Size = 0, problem: Text = "" }

const date_row = 0

fn Form.new(today: time.Date) -> Form {
  var date = Field.new([:month, :day, :year], Options { start_year: today.year })
  date.set_limits(Limits {
    earliest: Value.of_date(today),
    latest: today.plus_months(12).map(last => Value.of_date(last)),
  })

  var starts = Field.new([:hour, :minute], Options { clock: :twelve_hour })
  starts.set_limits(Limits {
    earliest: Value { hour: 9, minute: 0 },
    latest: Value { hour: 17, minute: 0 },
    minute_step: 15,
  })

  Form {
    rows: [
      Row { label: "Date", field: date, separators: ["/", "/"] },
      Row { label: "Starts", field: starts, separators: [":", " "] },
      Row { label: "Lasts", field: Field.new([:hours, :minutes]), separators: [":"] },
    ],
  }
}

fn field_key(key: tui.Key) -> Key? {
  match key {
    :char(char) => :char(char)
    :left => :left
    :right => :right
    :up => :up
    :down => :down
    :backspace => :backspace
    :delete => :delete
    else => none
  }
}

fn date_move(key: tui.Key) -> Move? {
  match key {
    :char(']') => :days(1)
    :char('[') => :days(-1)
    :char('}') => :months(1)
    :char('{') => :months(-1)
    else => none
  }
}

// Returns false for an event that the form has no use for.
fn Form.handle(edit self, event: tui.Event) -> Bool {
  @problem = ""
  edit field = @rows[@current].field
  match event {
    :key(:tab, :plain) => {
      field.finish_typing()
      field.correct()
      @current = (@current + 1) % @rows.size
    }
    :key(key, :plain) if @current == date_row and date_move(key) is some(move) => field.move_date(
      move
    ) catch e {
      @problem = "Can't move the date: {e}."
    }
    :key(key, :plain) => return field.press(field_key(key) else return false)
    :paste(text) => field.paste(text) catch e { @problem = "Can't paste that: {e}." }
    else => return false
  }

  true
}

fn describe(value: Value) -> Text {
  if value.date() is some(date) { return "{date}" }
  if value.time() is some(at) { return "{at}" }
  time.format_duration(value.duration else panic("the third field is a duration"))
}

fn draw_row(row: Row, is_current: Bool) {
  var runs: List<tui.Run> = [tui.Run { text: row.label.pad_end(8) }]
  for index, segment in row.field.segments() {
    if index > 0 { runs.push(tui.Run { text: row.separators[index - 1] }) }
    style = tui.Style { reverse: is_current and segment.is_active, dim: segment.number is none }
    runs.push(tui.Run { text: segment.text, style })
  }

  if row.field.value() is some(value) { runs.push(tui.Run { text: "  = {describe(value)}" }) }
  if row.field.why_no_value() is some(reason) { runs.push(tui.Run { text: "  ({reason})" }) }
  ui.styled_text(runs)
}

fn show(edit form: Form) {
  if ui.is_pressed(:escape) { ui.quit() }
  ui.on_event(event => form.handle(event))
  for index, row in form.rows { draw_row(row, index == form.current) }
  ui.label(form.problem)
  ui.text("Type or paste, move with ← →, and spin with ↑ ↓. Tab corrects and moves on. Esc quits.")
  ui.text(`In the date, [ and ] go a day earlier and later, and { and } a month.`)
}

fn main() {
  var form = Form.new(time.date(Clock.now()))
  _ = terminal.full_screen(2s, screen => with ScreenIo = screen.io() {
    ui.run(edit form, (edit draft, edit view) => with ui.View = edit view { show(edit draft) })
  })
}
