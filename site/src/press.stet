// What comes of pressing a pointer on the sheet. This file alone decides whether a press draws.
import ./design { Design }
import ./line { has_steps }
import ./row { Place }
import ./sheet
import ./stroke { Point, Stroke }

// A later finger is one that comes down while another is on the screen.
pub type Pointer = mouse_or_stylus | first_finger | later_finger

// A press is either drawing, or is a finger that rests where it can't draw. That may be about to
// scroll or zoom, so nothing comes of it unless it's lifted where it is, which is a tap.
type Press = drawing(Stroke) | resting(Point)

// The presses that something may come of, by the browser's id for each pointer.
pub type Presses { held: Map<Int, Press> }

pub fn Presses.new() -> Presses { Presses { held: Map() } }

// How far a finger can be from the line and draw, or slip and still tap, in places.
const finger_reach = 0.5

pub fn Presses.put_down(edit self, id: Int, pointer: Pointer, point: Point, design: Design) {
  // A finger that joins a resting one makes a pinch.
  if pointer != :mouse_or_stylus { @forget_resting() }

  // Only one pointer draws at a time, so a second finger or a palm is ignored.
  if pointer == :later_finger or @is_another_drawing(id) { return }

  if pointer == :first_finger and not lets_finger_draw(design.line(), point) {
    @held[id] = :resting(point)
  } else if takes_stroke_from(design, point) {
    @held[id] = :drawing(Stroke(point))
  }
}

// A swipe can look just like a stroke, so only where a finger comes down says whether it draws.
// It does from the bells, the first row or the line, and from anywhere until that has a step.
pub fn lets_finger_draw(line: [Place], start: Point) -> Bool {
  not has_steps(line) or start.row() == 0 or sheet.is_near_strand(line, start, finger_reach)
}

// Whatever the pointer, only a method's first lead is drawn on.
fn takes_stroke_from(design: Design, start: Point) -> Bool {
  claim result == not (design.is_method() and 2 <= design.drawing.size <= start.row())

  length = design.lead_length() else return true
  start.row() <= length
}

pub fn Presses.move(edit self, id: Int, point: Point) {
  if @held.get(id) is some(:resting(start)) and sheet.distance(start, point) > finger_reach {
    @forget(id)
  }

  if edit @held.get(id) is some(:drawing(stroke)) { stroke.move_to(point) }
}

// Gives the stroke that the press has made. A tap makes the same one that a click would.
pub fn Presses.lift(edit self, id: Int, design: Design) -> Stroke? {
  if @held.get(id) is some(:resting(point)) { @put_down(id, :mouse_or_stylus, point, design) }
  match try @held.swap_remove(id) {
    :drawing(stroke) => stroke
    :resting(_) => none
  }
}

pub fn Presses.forget(edit self, id: Int) { _ = @held.swap_remove(id) }

pub fn Presses.forget_resting(edit self) { @held.retain((_, press) => press is :drawing(_)) }

pub fn Presses.is_empty(self) -> Bool { @held.size == 0 }

// The stroke that's under way.
pub fn Presses.stroke(self) -> Stroke? {
  for _, press in @held {
    if press is :drawing(stroke) { return stroke }
  }

  none
}

fn Presses.is_another_drawing(self, id: Int) -> Bool {
  @held.any((other, press) => other != id and press is :drawing(_))
}
