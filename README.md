# One Bell's Wandering Line

Draw the path of one bell through six. The page weaves the other five around it, and rings the result on bells that it synthesizes.

- **Drag down from a bell** to start its line. Draw over the line to reshape it, and drag its end to make it longer or shorter.
- **Or use the keys:** 1 to 6 start a line, the arrows draw it, and Space rings it. H sounds its bell alone.
- **Choose how the others move,** or ask for another weave. Pick tower bells or handbells, and a pace.
- **Repeat the line as a method,** with the bells swapping roles until they come home.
- **Keep the tenor behind,** so that the deepest bell marks the end of each row.
- **Copy the link** to share a plait. The address holds the line and its weave, so a reload keeps them too.

It's written in Stet, whose pages are experimental. It has been tried only in Chromium.

    stet run --watch       # serves it at http://127.0.0.1:8080
    stet prove             # proves the claims
    stet test              # runs the tests, some of them in Chromium
    stet test --scripts    # also listens to and touches the built page, which needs Python 3.10
    stet release           # writes the site to site/dist

## Weave again

- **The search is brief, so a press may find nothing,** and then says so. That changes neither the rows nor the link, and leaves nothing to undo.
- **Pressing again looks somewhere new,** and takes no longer. Each press tries the next six of a line's 65,536 numbered weaves, or twelve when the tenor is held too. The page remembers how far it got for each plait until it's reloaded.
- **Picking an example, or "Clear", goes back to the first weave,** in the same step for Undo. That's the one that follows the texture strictly, so in Flowing, "Plain Hunt" is the real one. The texture and the switches carry over. Drawing and the other settings don't go back to it.

## Tenor behind

The switch is off at first. With it on:

- **Bell 6 rings last in each row,** in added rows and through a method's whole course too, unless the line is in its way. The verdict says that the tenor is behind.
- **The search has the same preferences,** and so does "Weave again". Five bells have fewer orders, so repeats come sooner and some courses have fewer leads. Each try costs less, so the search makes more of them.
- **Flipping it is one step for Undo,** and stops the ringing. Drawing, a texture, "Repeat as a method", "Clear" and every example but "Plain Bob" leave it on.
- **Links, reloads, Undo and Redo** keep the switch and the rows. Links from before there was a switch open the same rows, with it off.
- **The line is never changed for the tenor's sake.** In just the rows where another bell's line is in sixth place, the tenor rings fifth. If the line is bell 6's own, the tenor follows it, and in any added rows goes straight back. The verdict then says in how many rows the tenor isn't last, and why.
- **"Plain Bob" needs all six bells,** so picking it turns "Tenor behind" off, in the same step for Undo, and says so. Turning it on again hands the weave back to the search.

Where the ticket was open:

- In a method, every lead makes the same changes, so the tenor gives way at the same rows of each. If the line ends with the tenor out of last place, the tenor takes over other bells' paths in the later leads.
- A link has `-tenor` before any `-method`, as in `?plait=123-calm-0-home-tenor-method`. One that also gives a lead is damaged.

## On a phone

Where the page has one column, "Settings" in the bar at the bottom opens the examples, the textures, "Tenor behind", "Weave again", "Add rows to get home" and the sound settings, from anywhere in a course. They have their own "Ring it", and stay open until they're closed or an example is picked. Closing them while the bells ring brings the row being rung into sight, however the ringing began, and the window then follows until the next scroll, tap or key.

**All six bells show when the page opens,** clear of the bar, for every link, on any phone of at least 320 by 568, upright or sideways. So in one column the verdict comes after the sheet. A method's is also at the end of the settings, with "Copy link" and "How it works", and the "Verdict" button beside its switch opens them there.

**A finger draws only if it comes down on the bells, on the first row, or within half a place's width of the line,** its end circle included. Anywhere else, a drag scrolls and a pinch zooms, and neither changes the plait or starts or stops the bells. A tap works as a click does. On an empty sheet a finger draws anywhere, as a mouse or a stylus always does.

Where the ticket was open:

- The distance is measured from the middle of the line as it's shown, after snapping. Added rows aren't part of the line.
- The sheet counts as empty for as long as it shows its invitation, which is until the line has two rows.
- The first finger decides. If it's drawing, a second is ignored. If it isn't, a second makes a pinch, even on the line.
- Away from the line, a finger that stops the page from gliding isn't a tap.

## Methods

With "Repeat as a method" on:

- **The drawn rows are one lead.** Every lead makes exactly its changes, and the course stops at the first lead that ends in 1 2 3 4 5 6. That takes at most six leads, or 361 rows. The starting order inside a lead is a repeat. A line of fewer than two rows has nothing to repeat.
- **No rows are added.** "Add rows to get home" is disabled, and keeps its setting.
- **The search judges the whole course:** fewest repeats, then most leads, then the texture. It finds the best for a line of up to five rows, and may miss it for a longer one. "Weave again" never gives more repeats or fewer leads.
- **The whole course is shown and rung.** Each lead's end is ruled off and numbered, and repeats are marked across leads. The verdict gives the number of leads and the lead's place notation.
- **Only the first lead is drawn on.** Once the line has two rows, a stroke that starts below its last row changes nothing, and a finger there scrolls.
- **"Plain Bob" is the real method.** It turns the switch on and sets its own changes. Changing the line, the texture, this switch or "Tenor behind", or a successful "Weave again", hands the weave back to the search.
- **Links, reloads, Undo and Redo** keep the switch and the rows. A link whose lead doesn't fit its line is damaged. Links from before there were methods open the same rows, with the switch off.

Where the ticket was open:

- The texture is judged over every pair of changes in the course, including those on either side of a lead's end. After "Weave again", chance has a say in it, as it does in any plait.
- Plain Bob outlasts anything that changes nothing, such as a click on the texture that's already chosen.
- A method's link ends in `-method`. It can go on to give the lead, with dots between the changes, as in `?plait=123-calm-0-home-method-x.16`. That has to fit the snapped line, and is then kept just as Plain Bob's is. Picking an example replaces it, even one with the same line.

## Where the brief was open

- **What is "only where it breaks that rule"?** The bell follows the drawing from the top. A row is moved only if the bell has no time to get there from the last row that it kept, and then it goes as near as it can without losing the next. So one wide leap can move several rows while the bell catches up, and rows above the leap never move. A hollow dot shows where each moved row was drawn.
- **Whose line is it?** The first row is always 1 2 3 4 5 6, so a line belongs to the bell that it starts under. A stroke from a bell starts that bell's line, however it slants. A reshaping that goes up through the first row redraws that row too, and so can hand the line to another bell.
- **What if a line doesn't end where it began?** It isn't bent. Up to eight rows, labeled "added", go after it to get home. They're also added if the bell is home and the other five can't be. A switch turns that off.
- **Is the finish a repeat?** The starting order isn't marked in the last row, and is marked if it comes back anywhere else.
- **Which matters more?** The search prefers fewer repeats to getting home, and then the fewest added rows. "Weave again" gives up none of the three.
- A stroke up from anywhere in the line's last row rubs rows out.
- A line has at most 61 rows. As in a tower, there's a beat's rest after every second row. Any change to the plait stops the ringing, and Undo doesn't start it again.
- The window follows the bells until the next scroll, click or key.
- If the sound falls behind, as when headphones are slow to wake, the beats shorten by a tenth until it catches up. A blow that would be over a second late is left out.
- The address is written at a change, but at most every 350 ms. A damaged link stays there until the plait is changed or its link is copied.

## The rules, and how they're checked

These are **proved**, for every drawing, stroke and setting. A method's whole course is a plait, so the rules for plaits cover it.

| Rule | Where |
|-|-|
| Every row has each bell exactly once. | row.stet |
| A plait starts in 1 2 3 4 5 6, and no bell moves more than one place between rows. | plait.stet |
| Snapping moves a row only if no legal line could keep it along with the rows that were kept above it. A legal drawing isn't changed at all. | line.stet |
| The rows that are counted as snapped are just those that were moved. | design.stet |
| The drawn bell is on its snapped line in every drawn row, whatever the search proposes. | plait.stet, design.stet |
| Outside a method, at most eight rows are added, none with "Add rows to get home" off, and any that are end in 1 2 3 4 5 6. | search.stet, design.stet |
| If "Weave again" finds a weave, it's a different one around the same line, with the same switches and no more repeats. In a method, its course is no shorter. Otherwise, if the old one got home, so does the new one, in no more rows. | design.stet |
| A method's course is a whole number of leads, each as long as the line. Every lead makes the same changes as the one before, and the course stops at the first lead that ends in 1 2 3 4 5 6. With fewer than two drawn rows, it's one row. | plait.stet, design.stet |
| With "Tenor behind" on, every row ends in 6, unless the snapped line puts another bell in sixth place or takes bell 6 out of it. That includes added rows and a method's whole course. | plait.stet, design.stet |
| With "Tenor behind" on, bell 6 is fifth where another bell's line is sixth, and last in that plait's other rows. In a method, this covers just the first lead. If the line ends in sixth place, the tenor can be anywhere in the later ones. | plait.stet, design.stet |
| Changing the drawing or the weave's settings leaves "Repeat as a method" as it is, and hands a given lead, such as Plain Bob's, back to the search. An edit that changes nothing keeps that lead. | design.stet |
| An example, or a cleared sheet, goes back to the first weave and keeps the texture and the switches, except that "Plain Bob" turns "Repeat as a method" on and "Tenor behind" off. | examples.stet, design.stet |
| A stroke can start anywhere, except below the first lead of a method whose line has two or more rows. A finger has a further rule, which is only tested. | design.stet |
| A row counts as a repeat just when an earlier row has its order, except for 1 2 3 4 5 6 in the last row. The count of repeats is exact. | plait.stet |
| A stroke moves only the drawn rows that it reaches, to the nearest row. It may rub out others, as the next rule says. | stroke.stet |
| Only a stroke from a bell or from the line's last row can rub rows out, and the line then ends where the pen is lifted. | stroke.stet |
| A line that's pulled down from a bell starts in that bell's place. A stroke that starts and ends at the bells leaves a line of two or more rows as it was. | stroke.stet |
| An arrow key adds or removes one drawn row at the end, if there's room, and leaves the rest. A row that it adds is one step the way it points from the snapped line's end, or straight down at the edge. | design.stet |
| A row that an arrow key adds is never snapped, and the snapped line above it doesn't move. | line.stet, design.stet |
| The list of blows to ring is the plait's rows, in order. | score.stet |
| Within one ringing, the time between two blows is never cut by more than a tenth, whatever the audio clock does. No blow is booked more than a second ahead, and one is left out only if keeping time would need that. | speaker.stet |

Where the proofs stop:

- They're about the values that the page works out, and not about what it shows or sounds, or which handler calls what. They don't say that a call can't panic.
- The search itself isn't proved. Its answer is **checked on every weave**: a change that would pull the bell off its line, or the tenor from behind, is replaced, and added rows that break their rule are left off. It's proved that added rows which keep the rule are kept. That the search finds a way home, avoids repeats and never needs correcting is only tested, and so is that "Weave again" finds anything.
- That a given lead fits its line, and has "Tenor behind" off, is **checked whenever a design is made**.
- That the beat is even is only tested. The rule for blows doesn't space a tapped bell, or a ringing's first blow, from what came before. So if the sound is behind, a new ringing can overlap one that was just stopped.
- The rules for strokes are about the rows as they were drawn. Snapping comes afterward, so a reshaping can still shift the snapped line below it, and any edit can shift rows above it that were already snapped.

The rest is **only tested**:

- **Which place a stroke gives each row that it crosses,** against a model on generated scribbles. Turning the pointer's position into a point on the sheet, and filling the gap below a line's end, have hand-picked cases.
- **Whether a finger draws or scrolls,** from random points of three plaits, and against a model on generated lines. site/test/fingers.py checks on the built page that a pinch zooms, and that a stylus draws. All of it is emulated, and no real phone or stylus has been tried.
- **That the bells show on a phone,** for generated links at 14 sizes each, from 320 by 568 up.
- **How good the search is.** With "Add rows to get home" on, it gets every line of up to seven rows home with no repeat, in as few rows as any weave could, in each texture's first weave. With it off, it matched a search of every weave on 120 short lines. It also brought 30 long lines home with no repeats. It's brief, though. On a very cramped line it can leave a repeat that another weave would avoid, and on a longer line it can add a row too many, as it does on one of the 22,326 first weaves of eight rows. "Weave again" may then do better.
- **How good the search for a lead is.** For every line of up to five rows, in each texture, it matches a model that rings every possible lead. Of 30 wandering lines of 61 rows, none gets a repeat and 26 get six leads, where a far longer search gives 29 of them six. On a long line that lingers it can fall several leads short, and "Weave again" may then do better. Its speed was only measured by hand, at about a tenth of a second in Chromium for 61 rows. "Weave again" runs it up to eight times.
- **How good both searches are with the tenor behind.** Every line of up to seven rows that can get home with no repeat does, in as few rows as any weave could, and every line of up to five rows gets its best lead. On 150 lines of 6 to 61 rows, tried once by hand, a far longer search found a better lead for about a dozen. The page's search can fall a lead short on a line of just 12 rows, and leave needless repeats on one of 15 (see REVIEWS.md). At 61 rows in Chromium, flipping the switch took at most 0.15 s with drawing. "Weave again" runs the search up to 14 times, and took at most a quarter of a second.
- **That pressing "Weave again" once more looks somewhere new.** On generated lines whose nearest equal is 13 to 60 weaves on, ten presses find one.
- **That the tenor goes straight back** after a line of its own, against a model on generated lines.
- **That a course has at most six leads,** for each of the 720 rows that a lead can end in, and that a given lead is rung as it's given.
- **That links go on opening the same rows,** for 300 from before there were methods, 300 to methods, and 600 with the tenor behind.
- **That the page matches the plait.** The figures, the strands, the red marks, the "added" labels and the verdict on repeats and getting home are read back for generated drawings, and so are a method's lead numbers and place notation. What the verdict says of the tenor has hand-picked cases.
- **That the strikes sent to the speaker are the plait's,** in order and in time, and that a change stops them, under generated runs of button and key presses.
- **That the real speaker sounds them.** site/test/listen.py records one plait from the built page's audio graph in Chromium, in both voices. It checks by pitch that each beat has the right bell and each rest has none, that the drawn bell is louder, and that nothing clips. It also checks that no bells clash when the sound is slow to start. It renders to memory on a stand-in clock, so it doesn't try a sound card, or a browser's rules about when a page may start to play.
- **That the window follows the bells,** for each way of starting them and of closing a phone's settings.
- **That the address keeps up,** under generated timings of keys.
- The bells' pitches and fading, the keyboard, Undo, links, Plain Bob, and the layout and the settings on a phone.

Nobody has judged the tone by ear.

## The code

It's all in site/src, apart from the scripts in site/test.

| | |
|-|-|
| Rules | row, line, plait, design, score |
| The search | search, method, orders, texture |
| Other plain functions | stroke, sheet, tone, verdict, link, examples |
| State | studio, ringing, keys, sharing, speaker |
| Views | app, loom, strands, bells, figures, controls, help |

The page uses Stet's look, icons, dialog (for the help, and a phone's settings and verdict), toasts, shortcuts and extra/undo. It leaves extra/data_table, because the rows of figures are part of the picture: they have to stay level with the strands, and mustn't be sorted or paged. It leaves extra/gestures, which gives pans and zooms where a stroke needs every point, and tooltips, since each control's label says what it does.
