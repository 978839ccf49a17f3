// The design that's being worked on, and what follows from it.
import extra/undo
import widgets/toasts
import ./design { Design, welcome }
import ./examples { Example }
import ./row { Bell }
import ./search { Options }
import ./sheet
import ./stroke { Drawing, Point, Stroke }
import ./texture { Texture }

// A stroke that's under way, and the pointer that's making it.
data Pen { pointer_id: Int, stroke: Stroke }

// A finger that came down where it can't draw. It may be about to scroll or zoom, so nothing comes
// of it unless it's lifted where it is.
data Tap { pointer_id: Int, point: Point }

pub var current: Design = welcome
var history = undo.History<Design>.new()
var pen: Pen? = none
var tap: Tap? = none

// How often "Weave again" has found nothing for a design. That's no part of its link or its Undo.
var misses = Map<Design, u16>()

pub live plait = @current.plait()
pub live can_undo = @history.can_undo()
pub live can_redo = @history.can_redo()

// The design as it would be if the pen were lifted now. Nothing is woven until it is.
pub live draft = if @pen is some(pen) {
  with_drawing(pen.stroke.drawn_over(@current.drawing))
} else {
  @current
}

pub live is_pen_down = @pen is not none
pub live is_pressed = @is_pen_down or @tap is not none
pub live is_redrawing = @draft != @current
pub live bell = @draft.bell()
pub live line = @draft.line()
pub live ink: List<Point> = @pen?.stroke.points else []

fn with_drawing(drawing: Drawing) -> Design { @current.revised(drawing, @current.options) }

// Makes one step that Undo can take back.
fn change_to(design: Design) {
  drop_pen()
  if design != @current { @history.record(replace(edit @current, design)) }
}

// Starts from a design, with nothing to undo.
pub fn open(design: Design) {
  @current = design
  @history.clear()
}

pub fn set_drawing(drawing: Drawing) { change_to(with_drawing(drawing)) }

pub fn pick(example: Example) {
  picked = example.applied_to(@current)
  if @current.options.is_tenor_behind and not picked.options.is_tenor_behind {
    toasts.show("{example.label} moves all six bells, so “Tenor behind” is now off.")
  }

  change_to(picked)
}

pub fn clear() { change_to(@current.restarted([])) }

pub fn set_texture(texture: Texture) { set_options(Options { ..@current.options, texture }) }

pub fn set_brings_home(brings_home: Bool) {
  set_options(Options { ..@current.options, brings_home })
}

pub fn set_is_tenor_behind(is_tenor_behind: Bool) {
  set_options(Options { ..@current.options, is_tenor_behind })
}

pub fn set_is_method(is_method: Bool) {
  change_to(Design { ..@current, form: if is_method { :searched_lead } else { :once } })
}

fn set_options(options: Options) { change_to(@current.revised(@current.drawing, options)) }

pub fn weave_again() {
  if @current.drawing.size <= 1 { return }
  miss_count = @misses.get(@current) else 0
  match @current.rewoven(misses: miss_count) {
    some(design) => change_to(design)
    none => {
      @misses[@current] = miss_count +% 1
      toasts.show("The search found no other weave as good as this one.")
    }
  }
}

// In the middle of a stroke, it's the stroke that's undone.
pub fn go_back() {
  if @pen is none { @history.undo(edit @current) }
  drop_pen()
}

pub fn go_forward() {
  drop_pen()
  @history.redo(edit @current)
}

// Only one pointer draws at a time, so a second finger or a resting palm is ignored.
pub fn put_pen_down(pointer_id: Int, point: Point) {
  if @pen is some(pen) and pen.pointer_id != pointer_id { return }
  if not @current.takes_stroke_from(point) { return }
  @pen = Pen { pointer_id, stroke: Stroke(point) }
}

// A finger that joins another makes a pinch, unless the first is drawing.
pub fn put_finger_down(pointer_id: Int, point: Point, is_first: Bool) {
  drop_tap()
  if not is_first { return }
  if sheet.lets_finger_draw(@line, point) {
    put_pen_down(pointer_id, point)
  } else if @pen is none {
    @tap = Tap { pointer_id, point }
  }
}

pub fn move_pen(pointer_id: Int, point: Point) {
  if @tap is some(tap) and tap.pointer_id == pointer_id and not sheet.are_near(tap.point, point) {
    drop_tap()
  }

  if edit @pen is some(pen) and pen.pointer_id == pointer_id { pen.stroke.move_to(point) }
}

pub type Gesture = drew | tapped(Bell) | nothing

pub fn lift_pen(pointer_id: Int) -> Gesture {
  if @tap is some(tap) and tap.pointer_id == pointer_id {
    put_pen_down(pointer_id, tap.point)
    drop_tap()
  }

  Pen { pointer_id: owner, stroke } = @pen else return :nothing
  if owner != pointer_id { return :nothing }
  is_changed = @is_redrawing
  change_to(@draft)
  if stroke.points.all(point => point.row() == 0) { return :tapped(stroke.tip().place() + 1) }
  if is_changed { :drew } else { :nothing }
}

// The browser has taken the pointer away, so its stroke is forgotten.
pub fn lose_pen(pointer_id: Int) {
  if @pen?.pointer_id == pointer_id { @pen = none }
  if @tap?.pointer_id == pointer_id { drop_tap() }
}

pub fn drop_pen() {
  @pen = none
  drop_tap()
}

pub fn drop_tap() { @tap = none }
