// The sheet on which the line is drawn and the plait is shown.
import ./bells { Bells }
import ./figures { Figures }
import ./sheet
import ./strands { Knots, Strands }
import ./stroke { max_drawn_rows }
import ./studio

// There's always some room to go on below the line, until it's as long as it can be.
live open_rows = (studio.line.size + 6).clamp(28, max_drawn_rows)
live row_count = max(@open_rows, studio.plait.rows.size)

pub view Loom() {
  <div class="loom">
    <Figures plait={studio.plait} own_bell={studio.bell} drawn_count={studio.line.size}/>
    <svg
      class="lanes"
      viewBox="0 0 {sheet.width} {sheet.height(@row_count)}"
      role="img"
      aria-label="The sheet"
    >
      <Pegs row_count={@open_rows}/>
      if studio.bell is some(bell) {
        <Strands plait={studio.plait} own_bell={bell}/>
        <Knots line={studio.line} bell={bell}/>
      }
      <Bells own_bell={studio.bell}/>
    </svg>
  </div>
}

// A dot at each place of each row that can be drawn in.
view Pegs(row_count: Int) {
  for row in 1..row_count {
    <path class="pegs" d={sheet.pegs(row)}/>
  }
}
