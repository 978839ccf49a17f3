# One Bell's Wandering Line

Draw the path of one bell through six. The page weaves the other five around it, and rings the result on bells that it synthesizes.

- **Drag down from a bell** to start its line. Draw over the line to reshape it, and drag its end to make it longer or shorter.
- **Or use the keys:** 1 to 6 start a line, the arrows draw it, and Space rings it.
- **Choose how the others move,** or ask for another weave. Pick tower bells or handbells, and a pace.
- **Copy the link** to share a plait. The address holds the line and its weave, so a reload keeps them too.

It's written in Stet, whose pages are experimental. It has been tried only in Chromium.

    stet run --watch    # serves it at http://127.0.0.1:8080
    stet prove          # proves the claims
    stet test           # runs the tests, some of them in Chromium
    stet release        # writes the site to site/dist

## Where the brief was open

- **What is "only where it breaks that rule"?** The bell follows the drawing from the top. A row is moved only if the bell can't reach it from the row above, and then the bell steps toward it. So one wide leap can move several rows while the bell catches up, and rows above the leap never move. A hollow dot shows where each moved row was drawn.
- **Whose line is it?** The first row is always 1 2 3 4 5 6, so a line belongs to the bell that it starts under.
- **What if a line doesn't end where it began?** It isn't bent. Up to eight rows, labeled "added", go after it to get home. A switch turns that off.
- **Is the finish a repeat?** The starting order isn't marked in the last row, and is marked if it comes back anywhere else.
- **Which matters more?** The search prefers fewer repeats to getting home, and then the fewest added rows.
- A line has at most 61 rows. As in a tower, there's a beat's rest after every second row. Any change to the plait stops the ringing.

## The rules, and how they're checked

These are **proved**, for every drawing and every setting:

| Rule | Where |
|-|-|
| Every row has each bell exactly once. | row.stet |
| A plait starts in 1 2 3 4 5 6, and no bell moves more than one place between rows. | plait.stet |
| Snapping moves a row only if the bell can't reach it from the row above. A legal drawing isn't changed at all. | line.stet |
| In the plait, the drawn bell is on its snapped line in every drawn row, whatever the search proposes. | plait.stet, design.stet |
| A row is found to be a repeat just when an earlier row has its order, apart from the finish. The count of them is exact. | plait.stet |
| The list of blows to ring is the plait's rows, in order. | score.stet |

The proofs are about the values that the page works out, and don't say that a call can't panic. The rest is **only tested**:

- Turning a pen's movements into a place for each row.
- How good the search is. It matched a search of every weave on 120 short lines, and brought 30 long ones home with no repeats. It's brief, though, and on a very cramped line it can leave a repeat that another weave would avoid. "Weave again" may then find that one.
- That the strands, figures, red marks and words on the page match the plait, and that the strikes sent to the speaker match it too, in order and in time.
- The bells' pitches and fading, the keyboard, touch, Undo and links.

No test listens to the browser's own audio output. Its level and timing were measured once by hand, and nobody has judged the tone by ear.

## The code

It's all in site/src.

| | |
|-|-|
| Rules | row, line, plait, design, score |
| The search | search, orders, texture |
| Other plain functions | stroke, sheet, tone, verdict, link, examples |
| State | studio, ringing, keys, sharing, speaker |
| Views | app, loom, strands, bells, figures, controls, help |

The page uses Stet's look, icons, dialog, toasts, shortcuts and extra/undo. It leaves extra/data_table, because the rows of figures are part of the picture: they have to stay level with the strands, and mustn't be sorted or paged. It leaves extra/gestures, which gives pans and zooms where a stroke needs every point, and tooltips, since each control's label says what it does.
