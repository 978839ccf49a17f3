// The mouse, a stylus and fingers. This passes the browser's events on to press.stet, which has the
// rules, and holds the browser back where it would get in their way.
import browser
import ./design { Design }
import ./press { Pointer, Presses }
import ./sheet
import ./stroke { Point, Stroke }

var presses = Presses()

// The stroke that's under way.
pub live stroke = @presses.stroke()

// There's a stroke, or else a finger is resting on the sheet and may yet tap.
live is_pressed = not @presses.is_empty()

pub fn put_down(event: PointerEvent, design: Design) {
  if event.touch or event.button == 0 {
    @presses.put_down(event.id, pointer_of(event), point_of(event), design)
  }
}

pub fn move(event: PointerEvent) {
  if @is_pressed { @presses.move(event.id, point_of(event)) }
}

pub fn lift(event: PointerEvent, design: Design) -> Stroke? { @presses.lift(event.id, design) }

// The browser has taken the pointer away, as it does to scroll or zoom.
pub fn cancel(event: PointerEvent) { @presses.forget(event.id) }

// Nothing will come of the pointers that are down now.
pub fn forget_all() { @presses = Presses() }

// A touch can't be canceled if the page is still gliding after a swipe. It only stops the page.
pub fn ignore_end_of_glide(touch: browser.Event?) {
  if touch?.cancelable == false { @presses.forget_resting() }
}

// The browser scrolls and zooms with any finger or stylus, except during a stroke. The whole page
// has to call this, since a second finger can land anywhere.
pub fn hold_page_still(touch: BasicEvent) {
  if @stroke is not none { touch.prevent_default() }
}

// A long press or a Ctrl-click would open a menu, which swallows the end of the press.
pub fn keep_menu_shut(event: PointerEvent) {
  if @is_pressed { event.prevent_default() }
}

fn pointer_of(event: PointerEvent) -> Pointer {
  if not event.touch { return :mouse_or_stylus }
  is_first = browser.event_of(event.handle)?.as<browser.PointerEvent>()?.is_primary == true
  if is_first { :first_finger } else { :later_finger }
}

fn point_of(event: PointerEvent) -> Point {
  scale = F64(sheet.width) / event.width
  sheet.point_at(event.x * scale, event.y * scale)
}
