import site
import widgets/toasts
import ./controls {
  DrawerPart, EditButtons, MethodSwitch, Outcome, RingButton, Settings, SettingsButton,
  SettingsDrawer, VerdictButton,
}
import ./keys
import ./loom { Loom }
import ./pointer
import ./ringing
import ./speaker { Speaker, WebAudio }
import ./studio

const config = site.Config { base: "./" }

with Speaker = WebAudio {}

view Page() {
  // The part that a phone's drawer was opened at, while it's open.
  var drawer: DrawerPart? = none

  fn close_drawer() {
    @drawer = none
    ringing.follow_again()
  }

  <main
    class="page dark"
    class.method={studio.current.is_method()}
    on.keydown={keys.press_anywhere(event)}
    on.touchmove={pointer.hold_page_still(event)}
  >
    <div class="desk">
      <header class="intro">
        <h1>"One Bell’s " <em>"Wandering Line"</em></h1>
        <p>
          "Drag down from any bell to draw its path. The page weaves the other five around it, and rings the result."
        </p>
      </header>
      <div class="toolbar">
        <RingButton/>
        <EditButtons/>
        <SettingsButton on.open={@drawer = :settings}/>
      </div>
      <div class="method-switch">
        <MethodSwitch/>
        if studio.current.is_method() { <VerdictButton on.open={@drawer = :verdict}/> }
      </div>
      <Outcome/>
    </div>
    <Loom/>
    <div class="settings"><Settings/></div>
    if @drawer is some(part) {
      <SettingsDrawer opens_at={part} on.close={close_drawer()}/>
    }
    <toasts.ToastList/>
  </main>
}
