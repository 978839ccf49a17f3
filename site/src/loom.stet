// The sheet on which the line is drawn and the plait is shown.
import browser
import ./bells { Bells }
import ./figures { Figures }
import ./keys
import ./ringing
import ./score { Blow }
import ./sheet
import ./strands { Knots, LoneStrand, Slips, Strands }
import ./stroke { Point, max_drawn_rows }
import ./studio

// There's always room to go on below the line, until it's as long as it can be. The sheet doesn't
// shrink during a stroke, since that could scroll it away from under the pen.
live open_rows = (max(studio.line.size, studio.current.drawing.size) + 6).clamp(28, max_drawn_rows)
live row_count = max(@open_rows, studio.plait.rows.size)

fn point_of(event: PointerEvent) -> Point {
  scale = F64(sheet.width) / event.width
  sheet.point_at(event.x * scale, event.y * scale)
}

fn start_stroke(event: PointerEvent) {
  if event.touch {
    is_first = browser.event_of(event.handle)?.as<browser.PointerEvent>()?.is_primary == true
    studio.put_finger_down(event.id, point_of(event), is_first)
  } else if event.button == 0 {
    studio.put_pen_down(event.id, point_of(event))
  }
}

// A touch can't be canceled if the page is still gliding after a swipe. It only stops the page.
fn ignore_end_of_glide(touch: browser.Event?) {
  if touch?.cancelable == false { studio.drop_tap() }
}

fn finish_stroke(event: PointerEvent) {
  match studio.lift_pen(event.id) {
    // The window stays where it is, since the next stroke may go on from here.
    :drew => ringing.ring_new_line(should_follow: false)
    :tapped(bell) => ringing.toll(bell)
    :nothing => {}
  }
}

// A long press or a Ctrl-click would open a menu, which swallows the end of the stroke.
fn keep_menu_shut(event: PointerEvent) {
  if studio.is_pressed { event.prevent_default() }
}

pub view Loom() {
  <div class="loom" class.redrawing={studio.is_redrawing}>
    <Figures
      plait={studio.plait}
      own_bell={studio.current.bell()}
      drawn_count={studio.current.drawing.size}
      lead_length={studio.current.lead_length()}
      blow={ringing.blow}
    />
    <svg
      class="lanes"
      viewBox="0 0 {sheet.width} {sheet.height(@row_count)}"
      id="sheet"
      tabindex="0"
      role="application"
      aria-label="The sheet. Press 1 to 6 to start a bell’s line, and the arrow keys to draw it."
      on.keydown={keys.press_on_sheet(event)}
      on.pointerdown={start_stroke(event)}
      on.pointermove={studio.move_pen(event.id, point_of(event))}
      on.pointerup={finish_stroke(event)}
      on.pointercancel={studio.lose_pen(event.id)}
      on.touchstart={ignore_end_of_glide(browser.event_of(event.handle))}
      on.contextmenu={keep_menu_shut(event)}
    >
      for row in 1..@open_rows { <path class="pegs" d={sheet.pegs(row)}/> }
      <Picture/>
      <Bells own_bell={studio.bell} strike_counts={ringing.strike_counts}/>
      if ringing.blow is some(blow) { <Bead key={(blow.row, blow.place)} blow={blow}/> }
      <polyline class="ink" points={sheet.polyline(studio.ink)}/>
    </svg>
    if studio.current.lead_length() is some(length) {
      <div class="later-leads" style.--from={sheet.height(length + 1)}></div>
    }
    if studio.line.size <= 1 {
      <p class="invitation">"Take hold of a bell, and drag a zigzag down the page."</p>
    }
  </div>
}

// The plait, or while the pen is changing the line, that line alone.
view Picture() {
  bell = studio.bell else return

  if studio.is_redrawing {
    <LoneStrand line={studio.line} bell={bell}/>
  } else {
    // A new key plays the weaving's animation again.
    <Strands
      key={(studio.current.options, studio.current.is_method())}
      plait={studio.plait}
      own_bell={bell}
    />
  }
  <Slips design={studio.draft}/>
  <Knots line={studio.line} bell={bell}/>
}

// A light on the strand of the bell that has just been struck.
view Bead(blow: Blow) {
  <g
    class="bead bell-{blow.bell}"
    transform="translate({sheet.x_of(blow.place)} {sheet.y_of(blow.row)})"
  >
    <circle class="ripple" r="22"/>
    <circle class="light" r="8"/>
  </g>
}
