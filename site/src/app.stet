import widgets/toasts
import ./controls { EditButtons, Verdict, WeaveSettings }
import ./loom { Loom }

view Page() {
  <main class="page dark">
    <div class="desk">
      <header class="intro">
        <h1>"One Bell’s " <em>"Wandering Line"</em></h1>
        <p>
          "Drag down from any bell to draw its path. The page weaves the other five around it, and rings the result."
        </p>
      </header>
      <div class="toolbar"><EditButtons/></div>
      <Verdict/>
    </div>
    <Loom/>
    <div class="settings">
      <WeaveSettings/>
    </div>
    <toasts.ToastList/>
  </main>
}
