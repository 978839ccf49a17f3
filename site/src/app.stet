import site
import widgets/toasts
import ./controls {
  EditButtons, MethodSwitch, RingButton, Settings, SettingsButton, SettingsDrawer, ShareButton,
  Verdict,
}
import ./help { HelpButton }
import ./keys
import ./loom { Loom }
import ./speaker { Speaker, WebAudio }
import ./studio

const config = site.Config { base: "./" }

with Speaker = WebAudio {}

view Page() {
  var is_drawer_open = false

  <main
    class="page dark"
    class.method={studio.current.is_method()}
    on.keydown={keys.press_anywhere(event)}
    // The browser scrolls and zooms with any finger or stylus, except during a stroke.
    on.touchmove={if studio.is_pen_down { event.prevent_default() }}
  >
    <div class="desk">
      <header class="intro">
        <h1>"One Bell’s " <em>"Wandering Line"</em></h1>
        <p>
          "Drag down from any bell to draw its path. The page weaves the other five around it, and rings the result."
        </p>
      </header>
      <div class="toolbar">
        <RingButton/>
        <EditButtons/>
        <SettingsButton on.open={@is_drawer_open = true}/>
      </div>
      <div class="method-switch"><MethodSwitch/></div>
      <div class="outcome">
        <Verdict/>
        <div class="extras"><ShareButton/><HelpButton/></div>
      </div>
    </div>
    <Loom/>
    <div class="settings"><Settings/></div>
    if @is_drawer_open { <SettingsDrawer on.close={@is_drawer_open = false}/> }
    <toasts.ToastList/>
  </main>
}
