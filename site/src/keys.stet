// The keyboard, with which a line can be drawn a step at a time.
import widgets/shortcuts { Command }
import ./pointer
import ./ringing
import ./row { Bell, rounds }
import ./stroke { Drawing }
import ./studio

pub type Request =
  | step(Int)
  | take_back
  | start_line(Bell)
  | ring
  | toll
  | weave_again
  | go_back
  | go_forward
  | stop

// These work only while the sheet has the focus, so that elsewhere they still scroll and press
// things.
pub const on_sheet: List<Command<Request>> = [
  Command { id: :step(-1), label: "Step left", keys: "left" },
  Command { id: :step(0), label: "Stay in place", keys: "down" },
  Command { id: :step(1), label: "Step right", keys: "right" },
  Command { id: :take_back, label: "Rub out the last row", keys: "up" },
  Command { id: :ring, label: "Ring or stop", keys: "space" },
]

pub const anywhere: List<Command<Request>> = [
  Command { id: :toll, label: "Hear your bell", keys: "h" },
  Command { id: :weave_again, label: "Weave again", keys: "w" },
  Command { id: :go_back, label: "Undo", keys: "mod+z" },
  Command { id: :go_forward, label: "Redo", keys: "mod+shift+z" },
  Command { id: :stop, label: "Drop the stroke, or stop ringing", keys: "escape" },
]

const bell_keys: List<Command<Request>> = rounds.bells.map(bell => Command<Request> {
  id: :start_line(bell),
  label: "Start bell {bell}’s line",
  keys: "{bell}",
})

var listener = shortcuts.Listener()

pub fn press_on_sheet(event: KeyEvent) {
  request = @listener.press(event, on_sheet) else return

  // Otherwise the Space that starts the bells would go on to stop the window from following them.
  event.stop_propagation()
  obey(request, event)
}

pub fn press_anywhere(event: KeyEvent) {
  ringing.stop_following()
  if @listener.press(event, anywhere + bell_keys) is some(request) { obey(request, event) }
}

fn obey(request: Request, event: KeyEvent) {
  if event.repeat and request is :ring | :toll { return }
  match request {
    :step(sideways) => redraw(studio.current.stepped(sideways))
    :take_back => redraw(studio.current.shortened())
    :start_line(bell) => redraw([bell - 1])
    :ring => ringing.start_or_stop()
    :toll => if studio.bell is some(bell) { ringing.toll(bell) }
    :weave_again => studio.weave_again()
    :go_back => studio.go_back()
    :go_forward => studio.go_forward()
    :stop => {
      pointer.forget_all()
      ringing.stop()
    }
  }
}

// Changes the line, and keeps its end in sight for the next key.
action redraw(drawing: Drawing) {
  restart if running

  studio.set_drawing(drawing)
  Window.focus("sheet")
  await next_draw()
  Window.scroll_into_view("row-{max(drawing.size - 1, 0)}")
}
