// The colored strands of a plait.
import ./design { Design }
import ./plait { Plait }
import ./row { Bell, Place, rounds }
import ./sheet

// Every strand is drawn whole, and then the pieces that pass over another are drawn again on top.
pub view Strands(plait: Plait, own_bell: Bell) {
  live last = plait.rows.size - 1

  for bell in rounds.bells {
    <g class="bell-{bell}" class.own={bell == own_bell} class.woven={bell != own_bell}>
      <path class="strand whole" d={sheet.strand(plait.path_of(bell), 0, @last)}/>
    </g>
  }
  for bell in rounds.bells {
    pieces = sheet.overpasses(plait.path_of(bell), 0, @last)
    <g class="bell-{bell}" class.own={bell == own_bell} class.woven={bell != own_bell}>
      <path class="shadow" d={pieces}/>
      <path class="strand" d={pieces}/>
    </g>
  }
}

// A knot for each row that was drawn. The rows that the page adds have none.
pub view Knots(line: [Place], bell: Bell) {
  <g class="bell-{bell}">
    for row, place in line key row {
      <circle
        class="knot"
        cx={sheet.x_of(place)}
        cy={sheet.y_of(row)}
        r={if row == line.size - 1 { 7.5 } else { 2.2 }}
        class.end-knot={row == line.size - 1}
      />
    }
  </g>
}

pub view LoneStrand(line: [Place], bell: Bell) {
  <g class="bell-{bell} own">
    <path class="strand whole" d={sheet.strand(line, 0, line.size - 1)}/>
  </g>
}

// Wherever snapping moved the line, a hollow dot shows where it was drawn.
pub view Slips(design: Design) {
  live line = design.line()

  for row in design.slips() {
    (x, y) = (sheet.x_of(design.drawing[row]), sheet.y_of(row))
    <path class="slip-trail" d="M {sheet.x_of(@line[row])} {y} H {x}"/>
    <circle class="slip" cx={x} cy={y} r="5"/>
  }
}
