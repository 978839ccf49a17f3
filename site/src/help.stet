// A short account of change ringing, and of how to use the page.
import icons { Icon }
import widgets/dialog
import widgets/shortcuts
import ./keys

pub view HelpButton() {
  var is_open = false

  <button on.click={@is_open = true}><Icon name={icons.book_open}/>"How it works"</button>
  if @is_open {
    <dialog.Dialog class="help" aria-label="How it works" on.close={@is_open = false}>
      <header>
        <h2>"How it works"</h2>
        <button class="ghost icon" aria-label="Close" on.click={@is_open = false}>
          <Icon name={icons.x}/>
        </button>
      </header>
      <Story/>
      <Leads/>
      <Instructions/>
    </dialog.Dialog>
  }
}

view Story() {
  <p>
    "A tower bell is too heavy to play a tune, and its ringer can only hurry it or hold it back a "
    "little. So in change ringing, all the bells sound once in every row, and from one row to the "
    "next, a bell moves one place at most."
  </p>
  <p>
    "The art is to set out from 1 2 3 4 5 6, never ring the same order twice, and arrive back where "
    "you began. Ringers don’t learn the rows. They learn the line that their own bell draws through them."
  </p>
  <p>
    "Turn on “Tenor behind”, and the deepest bell, the tenor, rings last in each row like a "
    "drumbeat, while the other five change in front of it. Your line still comes first, so the "
    "tenor gives way if you draw into the last place, or move bell 6 itself."
  </p>
}

view Leads() {
  <h3>"Leads and methods"</h3>
  <p>
    "Real ringing repeats a short pattern of swaps, called a lead. A lead leaves the bells in a new "
    "order, so when the same swaps are made again, the bells take over each other’s paths, like "
    "dancers trading places. After six leads at most, one ends in 1 2 3 4 5 6. The pattern is "
    "called a method, and the whole journey is its course."
  </p>
  <p>
    "Turn on “Repeat as a method”, and the rows that you draw are the first lead. Each lead’s end "
    "is ruled off and numbered. Pick “Plain Bob” to hear one that ringers have rung for centuries."
  </p>
  <p>
    "Ringers write a lead in place notation. Each step from one row to the next is a change, and "
    "it’s named for the places whose bells stay still, while the rest swap in pairs. So 16 holds "
    "the first and sixth places, and x swaps all three pairs."
  </p>
}

view Instructions() {
  <h3>"Drawing"</h3>
  <ul>
    <li>"Drag down from a bell to start a new line, or tap a bell to hear it."</li>
    <li>"Draw over any part of the line to reshape it."</li>
    <li>
      "Drag the circle at the end to make the line longer or shorter, or tap below it to add a straight run."
    </li>
    <li>
      "A finger draws only if it comes down on the bells, on the first row, or within half a place’s "
      "width of the line, its end circle included. Anywhere else, a drag scrolls, a pinch zooms, and "
      "a tap works as a click does. On an empty sheet, a finger draws anywhere."
    </li>
    <li>
      "In a method, only the first lead is drawn on. Below it, a tap adds nothing and a finger scrolls."
    </li>
  </ul>
  <h3>"Keys"</h3>
  <p>
    "Press 1 to 6 to start that bell’s line. The arrows and Space work while the sheet has the focus."
  </p>
  <shortcuts.Sheet commands={keys.on_sheet + keys.anywhere}/>
}
