// A short account of change ringing, and of how to use the page.
import icons { Icon }
import widgets/dialog
import widgets/shortcuts
import ./keys

pub view HelpButton() {
  var is_open = false

  <button on.click={@is_open = true}><Icon name={icons.book_open}/>"How it works"</button>
  if @is_open {
    <dialog.Dialog class="help" aria-label="How it works" on.close={@is_open = false}>
      <header>
        <h2>"How it works"</h2>
        <button class="ghost icon" aria-label="Close" on.click={@is_open = false}>
          <Icon name={icons.x}/>
        </button>
      </header>
      <Story/>
      <Instructions/>
    </dialog.Dialog>
  }
}

view Story() {
  <p>
    "A tower bell is too heavy to play a tune, and its ringer can only hurry it or hold it back a "
    "little. So in change ringing, all the bells sound once in every row, and from one row to the "
    "next, a bell moves one place at most."
  </p>
  <p>
    "The art is to set out from 1 2 3 4 5 6, never ring the same order twice, and arrive back where "
    "you began. Ringers don’t learn the rows. They learn the line that their own bell draws through them."
  </p>
}

view Instructions() {
  <h3>"Drawing"</h3>
  <ul>
    <li>"Drag down from a bell to start a new line, or tap a bell to hear it."</li>
    <li>"Draw over any part of the line to reshape it."</li>
    <li>
      "Drag the circle at the end to make the line longer or shorter, or tap below it to add a straight run."
    </li>
    <li>"On a touch screen, scroll by the figures at the side."</li>
  </ul>
  <h3>"Keys"</h3>
  <p>
    "Press 1 to 6 to start that bell’s line. The arrows and Space work while the sheet has the focus."
  </p>
  <shortcuts.Sheet commands={keys.on_sheet + keys.anywhere}/>
}
