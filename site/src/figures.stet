// The rows in figures, beside the strands.
import ./plait { Plait }
import ./row { Bell }
import ./score { Blow }

// The rows from `drawn_count` on were added by the page, unless they're a method's later leads.
pub view Figures(plait: Plait, own_bell: Bell?, drawn_count: Int, lead_length: Int?, blow: Blow?) {
  <ol class="rows" aria-label="The rows">
    for index, row in plait.rows key index {
      first_heard = plait.first_heard(index)
      is_finish = index == plait.rows.size - 1 and plait.comes_round()
      is_added = index >= drawn_count and index > 0 and lead_length is none
      is_sounding = blow?.row == index
      <li
        id="row-{index}"
        style.--index={index}
        aria-current={if is_sounding { "true" }}
        class.repeat={first_heard is not none}
        class.finish={is_finish}
        class.added={is_added}
      >
        <span class="row-number">"{index + 1}"</span>
        <span class="figures">
          for place, bell in row.bells key place {
            <span
              class="bell-{bell}"
              class.own={bell == own_bell}
              class.struck={is_sounding and blow?.place == place}
            >
              "{bell}"
            </span>
          }
        </span>
        <span class="note">
          if first_heard is some(first) {
            "repeats {first + 1}"
          } else if is_finish {
            "home"
          } else if is_added {
            "added"
          } else if index == 0 {
            "start"
          }
        </span>
        if lead_length is some(length) and index > 0 and index % length == 0 {
          <span class="lead-end">"lead {index / length}"</span>
        }
      </li>
    }
  </ol>
}
