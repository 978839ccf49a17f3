// The six bells that hang at the top of the sheet.
import ./row { Bell, rounds }
import ./sheet

const outline = "M -3 4 h 6 v 3 C 10 8 12 13 12.5 21 C 13 29 15 33 19 37 v 2.5 H -19 V 37"
  + " C -15 33 -13 29 -12.5 21 C -12 13 -10 8 -3 7 Z"

const beam_y = 14

pub view Bells(own_bell: Bell?, strike_counts: [Int]) {
  <rect class="beam" y={beam_y - 6} width={sheet.width} height="9" rx="3"/>
  for place, bell in rounds.bells key bell {
    // Deeper bells are larger.
    size = 0.92 + 0.05 * F64(place)
    strikes = strike_counts[place]
    x = sheet.x_of(place)
    <g class="bell bell-{bell}" class.own={bell == own_bell}>
      <path class="rope" d="M {x} {beam_y} V {sheet.y_of(0)}"/>
      <circle class="rope-end" cx={x} cy={sheet.y_of(0)} r="5"/>
      <g transform="translate({x} {beam_y}) scale({size})">
        <g
          class="body"
          class.swing-left={strikes % 2 == 1}
          class.swing-right={strikes % 2 == 0 and strikes > 0}
        >
          <circle class="clapper" cy="41" r="3.5"/>
          <path class="bronze" d={outline}/>
          <path class="lip" d="M -15.5 34.5 H 15.5"/>
          <text y="28">"{bell}"</text>
        </g>
      </g>
    </g>
  }
}
