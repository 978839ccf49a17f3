import site
import widgets/toasts
import ./controls {
  EditButtons, Examples, MethodSwitch, RingButton, ShareButton, SoundSettings, Verdict,
  WeaveSettings,
}
import ./help { HelpButton }
import ./keys
import ./loom { Loom }
import ./speaker { Speaker, WebAudio }
import ./studio

const config = site.Config { base: "./" }

with Speaker = WebAudio {}

view Page() {
  <main
    class="page dark"
    class.method={studio.current.is_method()}
    on.keydown={keys.press_anywhere(event)}
  >
    <div class="desk">
      <header class="intro">
        <h1>"One Bell’s " <em>"Wandering Line"</em></h1>
        <p>
          "Drag down from any bell to draw its path. The page weaves the other five around it, and rings the result."
        </p>
      </header>
      <div class="toolbar"><RingButton/><EditButtons/></div>
      <div class="method-switch"><MethodSwitch/></div>
      <div class="outcome">
        <Verdict/>
        <div class="extras"><ShareButton/><HelpButton/></div>
      </div>
    </div>
    <Loom/>
    <div class="settings">
      <Examples/>
      <WeaveSettings/>
      <SoundSettings/>
    </div>
    <toasts.ToastList/>
  </main>
}
