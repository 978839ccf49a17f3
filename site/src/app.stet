import ./loom { Loom }

view Page() {
  <main class="page dark">
    <header class="intro">
      <h1>"One Bell’s " <em>"Wandering Line"</em></h1>
      <p>
        "Draw the path of one bell through six. The page weaves the other five around it, and rings the result."
      </p>
    </header>
    <Loom/>
  </main>
}
