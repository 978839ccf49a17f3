#!/usr/bin/env python3
"""Listens to the built page in Chromium, and checks that it sounds the rows that it shows.

A page test stops at the Speaker port, so this is what checks the real speaker. It knows a bell only
by its note, as a listener would.
"""
import cmath
import json
import math
import queue
import sys
import urllib.parse
from pathlib import Path

import harness

MICROPHONE = Path(__file__).with_name("microphone.js")

# The strongest tone of each bell from 1 to 6, in hertz.
TOWER_NOTES = [1174.7, 1046.5, 932.3, 880.0, 784.0, 698.5]
HAND_NOTES = [880.0, 784.0, 698.5, 659.3, 587.3, 523.3]

# Bell 3's line. With the rows that are added, every bell is heard in several places.
PLAIT = "345654321-flowing-0-home"
OWN_BELL = 3

# A bell has been struck if this much of its note is new just after a beat.
WINDOW_SECONDS = 0.05
LEAST_RISE = 0.03

reports = queue.Queue()


class RecordingHost(harness.Host):
    """Serves the built site with the microphone in it, and takes the recording."""

    def do_GET(self):
        if self.path.startswith("/?"):
            page = (harness.SITE / "index.html").read_text(encoding="utf-8")
            self.reply("text/html", page.replace("<head>", '<head><script src="/microphone.js"></script>'))
        elif self.path == "/microphone.js":
            self.reply("text/javascript", MICROPHONE.read_text(encoding="utf-8"))
        else:
            super().do_GET()

    def do_POST(self):
        report = json.loads(self.rfile.read(int(self.headers["Content-Length"])))
        self.reply("text/plain", "")
        reports.put(report)

    def reply(self, content_type, text):
        self.send_response(200)
        self.send_header("Content-Type", f"{content_type}; charset=utf-8")
        self.end_headers()
        self.wfile.write(text.encode())


def record(site, **settings):
    query = urllib.parse.urlencode({"plait": PLAIT, **settings}, doseq=True)
    with harness.chromium() as browser:
        browser.open_tab(f"{site}?{query}")
        try:
            report = reports.get(timeout=120)
        except queue.Empty:
            sys.exit("no recording came from Chromium")
    if "error" in report:
        sys.exit(report["error"])
    return report


def tone(wave, start, hertz, rate):
    """A note's strength and phase, in the window that begins at this sample."""
    size = round(WINDOW_SECONDS * rate)
    total = sum(
        wave[i] * math.sin(math.pi * (i - start) / size) * cmath.exp(2j * math.pi * hertz * i / rate)
        for i in range(max(start, 0), start + size)
    )
    return total * math.pi / size


def rise(wave, at, hertz, rate):
    """How much of a note is new at this sample, or 0 if that's just the wavering of an earlier blow.

    Phase counts, since a blow can partly cancel what's left of the bell's last one.
    """
    before = tone(wave, at - round(WINDOW_SECONDS * rate), hertz, rate)
    new = abs(tone(wave, at, hertz, rate) - before)
    return new if new > abs(before) else 0


def expect(is_true, complaint):
    if not is_true:
        sys.exit(complaint)


def check(site, notes, press, pace, rate):
    # Two rows take thirteen beats, and the recording goes on for a few beats after the last row.
    beat = 120 / (pace * 13)
    beat_count = 80
    report = record(site, press=press, pace=pace, rate=rate, seconds=math.ceil(beat_count * beat) + 1)
    left, right = report["left"], report["right"]
    both = [(a + b) / 2 for a, b in zip(left, right)]
    case = f"{', '.join(press)} at {pace} rows a minute"

    peak = max(map(abs, left + right))
    expect(0.2 < peak < 1.0, f"{case}: it should be heard and not clip, but peaks at {peak:.2f}")

    # What's struck on each beat from the first sound on, with a dot for silence.
    first = next(i for i, sample in enumerate(both) if abs(sample) > 1e-4)
    heard = ""
    blows = {bell: [] for bell in range(1, 7)}
    for count in range(beat_count):
        at = first + round(count * beat * rate)
        height, bell = max((rise(both, at, hertz, rate), i + 1) for i, hertz in enumerate(notes))
        heard += str(bell) if height > LEAST_RISE else "."
        if height > LEAST_RISE:
            lean = abs(tone(right, at, notes[bell - 1], rate)) - abs(tone(left, at, notes[bell - 1], rate))
            blows[bell].append((height, lean))

    shown = "".join(row + "." * (i % 2) for i, row in enumerate(report["rows"]))
    expect(len(report["rows"]) == 11, f"{case}: the page shows {shown}")
    expect(heard == shown.ljust(beat_count, "."), f"{case}:\nshown {shown}\nheard {heard}")

    loudness = {bell: sum(height for height, _ in blows[bell]) for bell in blows}
    others = max(loudness[bell] for bell in blows if bell != OWN_BELL)
    expect(loudness[OWN_BELL] > 1.2 * others, f"{case}: the drawn bell doesn't stand out in {loudness}")
    expect(blows[1][0][1] < 0 < blows[6][0][1], f"{case}: bell 1 should be on the left, and 6 on the right")
    print(f"{case}: heard {heard}, peaking at {peak:.2f}")


def check_slow_start(site, warm_up, blow_counts):
    """Rings the whole plait on a sound card that takes this many milliseconds to start."""
    beat = 120 / (40 * 13)
    times = record(site, press="Ring it", pace=40, rate=8_000, seconds=18, warm_up=warm_up)["bookings"]
    closest = min(later - earlier for earlier, later in zip(times, times[1:]))
    case = f"after {warm_up} ms of warming up"
    expect(closest > 0.89 * beat, f"{case}: two bells clash, {closest * 1000:.0f} ms apart")
    expect(len(times) in blow_counts, f"{case}: {len(times)} blows were struck")
    print(f"{case}: {len(times)} blows, at least {closest * 1000:.0f} ms apart")


def main():
    site = harness.serve(RecordingHost)

    # Choosing a voice wakes it, so the later cases have the other voice's sounds at hand too.
    check(site, TOWER_NOTES, ["Ring it"], pace=40, rate=48_000)
    check(site, HAND_NOTES, ["Tower bells", "Handbells", "Ring it"], pace=40, rate=44_100)
    check(site, TOWER_NOTES, ["Handbells", "Tower bells", "Ring it"], pace=70, rate=44_100)

    # The plait has 66 blows. Those of the first three seconds can't all be made up.
    check_slow_start(site, 400, blow_counts=[66])
    check_slow_start(site, 3000, blow_counts=range(53, 66))


main()
