// The design that's being worked on, its Undo, and what follows from it.
import extra/undo
import widgets/toasts
import ./design { Design, welcome }
import ./examples { Example }
import ./options { Options }
import ./pointer
import ./stroke { Drawing, Stroke }
import ./texture { Texture }

pub var current: Design = welcome
var history = undo.History<Design>.new()

// How often "Weave again" has found nothing for a design. That's no part of its link or its Undo.
// The count wraps, as the weaves' numbers do.
var misses = Map<Design, u16>()

pub live plait = @current.plait()
pub live can_undo = @history.can_undo()
pub live can_redo = @history.can_redo()

// The design as it would be if the stroke that's under way ended now. Nothing is woven until it
// does.
pub live draft = if pointer.stroke is some(stroke) { with_stroke(stroke) } else { @current }

pub live is_redrawing = @draft != @current
pub live bell = @draft.bell()
pub live line = @draft.line()

fn with_drawing(drawing: Drawing) -> Design { @current.revised(drawing, @current.options) }

fn with_stroke(stroke: Stroke) -> Design { with_drawing(stroke.drawn_over(@current.drawing)) }

// Makes one step that Undo can take back. Any press began on the old design, so it's forgotten.
fn change_to(design: Design) {
  pointer.forget_all()
  if design != @current { @history.record(replace(edit @current, design)) }
}

// Starts from a design, with nothing to undo.
pub fn open(design: Design) {
  @current = design
  @history.clear()
}

pub fn set_drawing(drawing: Drawing) { change_to(with_drawing(drawing)) }

// Says whether the stroke changed anything.
pub fn draw(stroke: Stroke) -> Bool {
  drawn = with_stroke(stroke)
  is_changed = drawn != @current
  change_to(drawn)
  is_changed
}

pub fn pick(example: Example) {
  picked = example.applied_to(@current)
  if @current.options.is_tenor_behind and not picked.options.is_tenor_behind {
    toasts.show("{example.label} moves all six bells, so “Tenor behind” is now off.")
  }

  change_to(picked)
}

pub fn clear() { change_to(@current.restarted([])) }

pub fn set_texture(texture: Texture) { set_options(Options { ..@current.options, texture }) }

pub fn set_brings_home(brings_home: Bool) {
  set_options(Options { ..@current.options, brings_home })
}

pub fn set_is_tenor_behind(is_tenor_behind: Bool) {
  set_options(Options { ..@current.options, is_tenor_behind })
}

pub fn set_is_method(is_method: Bool) { change_to(@current.with_is_method(is_method)) }

fn set_options(options: Options) { change_to(@current.revised(@current.drawing, options)) }

pub fn weave_again() {
  if not @current.has_steps() { return }
  miss_count = @misses.get(@current) else 0
  match @current.rewoven(misses: miss_count) {
    some(design) => change_to(design)
    none => {
      @misses[@current] = miss_count +% 1
      toasts.show("The search found no other weave as good as this one.")
    }
  }
}

// In the middle of a stroke, it's the stroke that's undone.
pub fn go_back() {
  if pointer.stroke is none { @history.undo(edit @current) }
  pointer.forget_all()
}

pub fn go_forward() {
  pointer.forget_all()
  @history.redo(edit @current)
}
