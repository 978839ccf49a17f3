// The sheet on which the line is drawn and the plait is shown.
import browser
import ./bells { Bells }
import ./figures { Figures }
import ./keys
import ./pointer
import ./ringing
import ./score { Blow }
import ./sheet
import ./strands { Knots, LoneStrand, Slips, Strands }
import ./stroke { max_drawn_rows }
import ./studio

// There's always room to go on below the line, until it's as long as it can be. The sheet doesn't
// shrink during a stroke, since that could scroll it away from under the pen.
live open_rows = (max(studio.line.size, studio.current.drawing.size) + 6).clamp(28, max_drawn_rows)
live row_count = max(@open_rows, studio.plait.rows.size)

fn finish_press(event: PointerEvent) {
  stroke = pointer.lift(event, studio.current) else return
  is_changed = studio.draw(stroke)
  if stroke.tapped_bell() is some(bell) {
    ringing.toll(bell)
  } else if is_changed {
    // The window stays where it is, since the next stroke may go on from here.
    ringing.ring_new_line(should_follow: false)
  }
}

pub view Loom() {
  <div class="loom" class.redrawing={studio.is_redrawing}>
    <Figures
      plait={studio.plait}
      own_bell={studio.current.bell()}
      drawn_count={studio.current.drawing.size}
      lead_length={studio.current.lead_length()}
      blow={ringing.blow}
    />
    <svg
      class="lanes"
      viewBox="0 0 {sheet.width} {sheet.height(@row_count)}"
      id="sheet"
      tabindex="0"
      role="application"
      aria-label="The sheet. Press 1 to 6 to start a bell’s line, and the arrow keys to draw it."
      on.keydown={keys.press_on_sheet(event)}
      on.pointerdown={pointer.put_down(event, studio.current)}
      on.pointermove={pointer.move(event)}
      on.pointerup={finish_press(event)}
      on.pointercancel={pointer.cancel(event)}
      on.touchstart={pointer.ignore_end_of_glide(browser.event_of(event.handle))}
      on.contextmenu={pointer.keep_menu_shut(event)}
    >
      for row in 1..@open_rows { <path class="pegs" d={sheet.pegs(row)}/> }
      <Picture/>
      <Bells own_bell={studio.bell} strike_counts={ringing.strike_counts}/>
      if ringing.blow is some(blow) { <Bead key={(blow.row, blow.place)} blow={blow}/> }
      <polyline class="ink" points={sheet.polyline(pointer.stroke?.points else [])}/>
    </svg>
    if studio.current.lead_length() is some(length) {
      <div class="later-leads" style.--from={sheet.height(length + 1)}></div>
    }
    if not studio.draft.has_steps() {
      <p class="invitation">"Take hold of a bell, and drag a zigzag down the page."</p>
    }
  </div>
}

// The plait, or while the pen is changing the line, that line alone.
view Picture() {
  bell = studio.bell else return

  if studio.is_redrawing {
    <LoneStrand line={studio.line} bell={bell}/>
  } else {
    // A new key plays the weaving's animation again.
    <Strands
      key={(studio.current.options, studio.current.is_method())}
      plait={studio.plait}
      own_bell={bell}
    />
  }
  <Slips design={studio.draft}/>
  <Knots line={studio.line} bell={bell}/>
}

// A light on the strand of the bell that has just been struck.
view Bead(blow: Blow) {
  <g
    class="bead bell-{blow.bell}"
    transform="translate({sheet.x_of(blow.place)} {sheet.y_of(blow.row)})"
  >
    <circle class="ripple" r="22"/>
    <circle class="light" r="8"/>
  </g>
}
