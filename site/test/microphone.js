// listen.py loads this ahead of the page. It works the controls, records what the page's real audio
// graph puts out, and posts that back.
//
// The page gets an audio context that renders to memory, and a clock that moves only in `wait`. So
// a recording is the same on a busy machine, and doesn't take as long as the ringing does.
const settings = new URLSearchParams(location.search)
const sampleRate = Number(settings.get("rate"))
const seconds = Number(settings.get("seconds"))

// How many milliseconds the sound takes to start, as it does with wireless headphones.
const warmUp = Number(settings.get("warm_up"))

const realTimeout = window.setTimeout.bind(window)
const settle = () => new Promise(done => realTimeout(done))

let now = 0, timerCount = 0
const timers = new Map()
performance.now = () => now
window.clearTimeout = id => timers.delete(id)

// Each timer is late by up to 60 ms, as on a busy page, and the beat mustn't show it.
window.setTimeout = (run, delay = 0) => {
  timerCount += 1
  timers.set(timerCount, { run, due: now + delay + (timerCount * 37) % 61 })
  return timerCount
}

async function wait(milliseconds) {
  const end = now + milliseconds
  for (;;) {
    await settle()
    const [next] = [...timers].sort(([, a], [, b]) => a.due - b.due)
    if (!next || next[1].due > end) break
    const [id, timer] = next
    timers.delete(id)
    now = Math.max(now, timer.due)
    timer.run()
  }
  now = end
}

// Like the strictest browsers' contexts, this stands still until the page resumes it.
let context = null
window.AudioContext = class extends OfflineAudioContext {
  resumedAt = null
  constructor() {
    super(2, seconds * sampleRate, sampleRate)
    context = this
  }
  get state() { return this.resumedAt === null || now < this.resumedAt ? "suspended" : "running" }
  get currentTime() { return this.state === "running" ? (now - this.resumedAt) / 1000 : 0 }
  async resume() { this.resumedAt ??= now + warmUp }
}

// When each strike is booked for, in seconds on the audio clock.
const bookings = []
const realStart = AudioBufferSourceNode.prototype.start
AudioBufferSourceNode.prototype.start = function (time) {
  bookings.push(time)
  realStart.call(this, time)
}

async function record() {
  while (!document.querySelector(".ring")) await wait(10)
  const pace = document.querySelector("[aria-label=Pace]")
  pace.value = settings.get("pace")
  pace.dispatchEvent(new Event("input", { bubbles: true }))
  for (const label of settings.getAll("press")) {
    await settle()
    const buttons = [...document.querySelectorAll("button")]
    buttons.find(button => button.textContent.trim() === label).click()
  }
  await wait(seconds * 1000)

  if (context?.state !== "running") throw new Error("the page never started its sound")
  const sound = await context.startRendering()
  return {
    rows: [...document.querySelectorAll(".figures")].map(row => row.textContent),
    bookings,
    left: [...sound.getChannelData(0)],
    right: [...sound.getChannelData(1)],
  }
}

addEventListener("load", async () => {
  const report = await record().catch(error => ({ error: String(error) }))
  await fetch("/recording", { method: "POST", body: JSON.stringify(report) })
})
