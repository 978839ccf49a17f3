# One Bell's Wandering Line

This web page lets you play with change ringing, the way that English church bells are rung. You draw the path of one bell, and the page weaves five more around it and rings the result on bells that it synthesizes.

The six bells sound one after another, and each such order is a **row**. Bell 1 is the highest, and bell 6, the **tenor**, is the deepest. A bell's position in a row is its **place**, and one sounding of a bell is a **blow**. Ringing starts in the order 123456, which is called **rounds**. Between one row and the next, some neighbors swap places, and that is a **change**. The art is to get **home** to rounds without a **repeat**, which is an order that has already been rung.

A bell's path through the rows is its **line**. You draw one on the page's **sheet**. The paths that the page finds for the other five are a **weave**, all six together are the **plait**, and the **verdict** says in words how it turned out.

## Ring a first line

The page is written in Stet, whose pages are experimental. To serve it, run this in the project's folder:

    stet run --watch

Open <http://127.0.0.1:8080/?plait=1234566543211-flowing-0-home>, and press "Ring it". The digits in that link are bell 1's place in each row, so it goes out to the back and comes home. Ringers call this Plain Hunt, and you'll see and hear these 13 rows:

    123456 214365 241635 426153 462513 645231 654321 563412 536142 351624 315264 132546 123456

Now drag a zigzag down from any bell, and the page rings your line when you let go. Draw over the line to reshape it, or drag its end to make it longer or shorter. You can use the keys too. Press 1 to start bell 1's line, the Right arrow three times to draw it, and Space to ring it. The page adds three rows to your four to get home. "How it works" lists the other keys.

## The rules

A rule that ends by naming a file is **proved** there, for every drawing, stroke and setting. All the others are only tested.

### Rows

- Every row has each bell exactly once. (row.stet)
- A plait starts in rounds, and no bell moves more than one place between rows. (plait.stet)
- A row counts as a repeat just when an earlier row has its order, except for rounds in the last row. The count of repeats is exact. (plait.stet)
- Each repeat is marked in red.

### Drawing

- A line has at most 61 rows. It belongs to the bell that it starts under, so redrawing the first row can hand it to another bell.
- A stroke that's pulled down from a bell starts that bell's line, however it slants. One that starts and ends at the bells leaves a line of two or more rows as it was. (stroke.stet)
- A stroke moves only the drawn rows that it reaches, to the nearest row. Only a stroke from a bell or from anywhere in the line's last row can rub rows out, and the line then ends where the stroke does. (stroke.stet)
- An arrow key adds or removes one drawn row at the end, if there's room, and leaves the rest. A new row is one step the way that the key points from where the line is seen to end, or straight down at the edge. (design.stet)
- Until the line has two rows, the sheet shows an invitation to draw, and there's nothing to weave.

### Snapping

A drawing may leap further than a bell can, so the page **snaps** it to legal steps.

- The bell follows the drawing from the top. A row is moved only if no legal line could keep it along with the rows that were kept above it, so a legal drawing isn't changed at all. (line.stet)
- A moved row goes as near to the drawing as it can without losing a later row. One wide leap can move several rows while the bell catches up, but never those above the leap.
- A row that an arrow key adds is never snapped, and the line above it doesn't move. (line.stet, design.stet)
- The rows that count as snapped are just those that were moved. (design.stet)
- A hollow dot shows where each of those was drawn.

### Fingers

- A mouse or a stylus draws wherever a stroke can start, and so does a finger while the invitation shows.
- After that, a finger draws only if it comes down on the bells, on the first row, or within half a place's width of the line, its end circle included. That's measured from the middle of the snapped line, which doesn't take in any rows that the page added.
- Anywhere else, a drag scrolls and a pinch zooms, and neither changes the plait or starts or stops the bells. A tap works as a click does, unless it's stopping the page from gliding.
- The first finger decides. If it's drawing, a second is ignored. If it isn't, a second makes a pinch, even on the line.

### The weave

- The drawn bell is on its snapped line in every drawn row. That line is never bent to suit the weave. (plait.stet, design.stet)
- Three **switches** shape the plait. They are "Add rows to get home", "Repeat as a method" and "Tenor behind".
- At most eight rows are added after the line, and any that are end in rounds. None is added with "Add rows to get home" off. (search.stet, design.stet)
- Those rows are labeled "added". They're used if your bell doesn't end where it began, or if it does and the other five can't.
- A brief search looks for the fewest repeats, then for getting home, and then for the fewest added rows. After those comes the **texture** that you chose for how the others move, which is Flowing, Dodging or Calm.
- A line has 65,536 numbered weaves. The first is number 0, which follows the texture strictly, and chance has a say in the others.

### Methods

A **method** is a pattern of changes, called a **lead**, that's rung over and over while the bells take over each other's paths. The whole journey is its **course**. With "Repeat as a method" on, the rows that you draw are the first lead.

- Every lead is as long as the line and makes the same changes, and the course stops at the first lead that ends in rounds. With fewer than two drawn rows, it's one row. (plait.stet, design.stet)
- That takes at most six leads, or 361 rows. The whole course is the plait, and each lead's end is ruled off and numbered. Since it needs no added rows, "Add rows to get home" is disabled, and keeps its setting.
- The search judges the whole course. It looks for the fewest repeats, then the most leads, and then the texture, which it judges across the ends of leads too.
- A stroke can start anywhere, except below the first lead of a method whose line has two or more rows. (press.stet)
- The verdict gives the number of leads, and the lead in **place notation**. That names each change for the places that hold still, so 16 holds the first and sixth, and x holds none.
- A lead can be **given** instead of searched for, by a link or by the example "Plain Bob", which is a real method. It's then rung just as it's given.
- Changing the line, the texture, the weave's number or a switch drops a given lead, and the search takes over. Setting the line or the texture to what it already is keeps the lead. (design.stet)

### The tenor behind

Ringers say that the tenor is **behind** when it rings last in each row, like a drumbeat. "Tenor behind" is off at first, and these rules hold when it's on. Five bells have fewer orders than six, so repeats come sooner, and some courses have fewer leads.

- Every row ends in 6, including added rows and a whole course, unless the snapped line puts another bell in sixth place or takes bell 6 out of it. (plait.stet, design.stet)
- The tenor rings fifth where another bell's line is sixth, and last in that plait's other rows. In a method, this covers the first lead. (plait.stet, design.stet)
- In later leads it gives way at the same rows, so long as the line ends with the tenor last.
- If the line is bell 6's own, the tenor follows it, and goes straight back in any added rows.
- The verdict says that the tenor is behind, or else in how many rows it isn't, and why.

### Weaving again

- A press of "Weave again" tries the next six weaves, or twelve when the tenor is held as well as your bell. After 65,535 comes 0.
- If it finds one, that's a different weave around the same line, with the same texture and switches and no more repeats. In a method, its course is no shorter. Otherwise, if the old one got home, so does the new one, in no more rows. (design.stet)
- If it finds none, it says so, changes nothing and leaves nothing to undo. The next press goes on from there and takes no longer. The page remembers how far it got for each plait until it's reloaded.

### Examples, "Clear" and Undo

- An example or "Clear" goes back to the first weave, and keeps the texture and the switches. "Plain Bob" is the exception, in that it turns "Repeat as a method" on and "Tenor behind" off. (examples.stet, design.stet)
- The page says so when it turns "Tenor behind" off. An example also replaces a given lead, even one on the same line.
- Drawing or changing a setting keeps the weave's number and the other settings.
- "Clear" is disabled on an empty sheet, where not even one row is drawn.
- Whatever changes the line, the texture, a switch or the weave is an **edit**, and is one step for Undo, however much it changed. Undo and Redo bring back the same rows and switches.

### Ringing

- The blows to ring are the plait's rows, in order. (score.stet)
- You can choose tower bells or handbells, and the pace. As in a tower, there's a beat's rest after every second row.
- While the bells are silent, a tap on one sounds it alone, and H sounds the drawn one.
- Any edit stops the ringing, and Undo doesn't start it again.
- If the sound falls behind, as when headphones are slow to wake, the beats shorten until it catches up.
- Within one ringing, the time between two blows is never cut by more than a tenth. No blow is booked more than a second ahead, and one is left out only if keeping time would need that. (speaker.stet)
- The window follows the bells until the next scroll, click, tap or key.

### On a phone

- All six bells show when the page opens, clear of the bar at the bottom. That holds for every link, on any phone of at least 320 by 568, upright or sideways.
- Where the page has one column, the verdict comes after the sheet, and "Settings" in the bar opens the examples and the settings from anywhere. They have their own "Ring it", and stay open until they're closed or an example is picked.
- A method's verdict is also at the end of the settings, with "Copy link" and "How it works". The "Verdict" button beside "Repeat as a method" opens them there.
- Closing the settings while the bells ring makes the window follow them again, however the ringing began.

### Links

The address holds everything that decides the rows, so "Copy link" shares a plait and a reload keeps it. A link always opens the same rows. Its parts come in this order, with hyphens between them, as in `?plait=123-calm-0-home-tenor-method` or `?plait=123-calm-0-home-method-x.16`.

| Part | What it is |
|-|-|
| `123` | This is the place that was drawn in each row, before snapping. |
| `calm` | The texture is `flowing`, `dodging` or `calm`. |
| `0` | This is the weave's number. |
| `home` | This is `open` if "Add rows to get home" is off. |
| `tenor` | This is there only if "Tenor behind" is on. |
| `method` | This is there only if "Repeat as a method" is on. |
| `x.16` | A method may go on to give its lead, with dots between the changes. The lead has to fit the snapped line, and can't go with `tenor`. |

- A link that breaks this form is damaged. The page says so and shows its opening plait, and the link stays in the address until the next edit, or until "Copy link" is pressed.
- The address is written at each edit, but at most every 350 ms.

## Known limits

- The search is brief, so on a long or cramped line it can leave a needless repeat, add a row too many, or fall several leads short. "Weave again" may do better.
- With the tenor behind, even a line of 12 rows can fall a lead short, and `?plait=545454345455334-flowing-0-home-tenor-method` has four repeats where Calm has none.
- If a method's line ends with the tenor out of last place, the tenor takes over other bells' paths, so it isn't last in 20 of the 25 rows of `?plait=23456-flowing-0-home-tenor-method`.
- The opening line and three of the four examples go to sixth place, so the tenor can't stay last in them, and on a phone the verdict that explains this is below the first screen.
- Moving one row can shift several below it, as when row 2 of the line 12345654321 is slid to first place and the line becomes 11234554321.
- A double tap on an example in a phone's settings can draw on it, since the second tap lands on the sheet.
- If two edits come within 350 ms, reloading at once can lose the second.
- A reload empties Undo, and the browser's history keeps no earlier plait, so a line that has been replaced is then gone for good.
- Holding W, the key for "Weave again", on a long method keeps the page busy for seconds after it's let go.
- "Stop" doesn't take back blows that are already booked, so if the sound is behind, a new ringing can overlap the old one.
- Plain Bob's rests fall a row away from where a tower has them, so its leads end in the middle of a pair of rows.

## What is proved, and what is only tested

    stet prove             # proves the claims
    stet test              # runs the tests, some of them in Chromium
    stet test --scripts    # also listens to and touches the built page, which needs Python 3.10

The rules above that name a file are **proved**. The proofs stop at these points:

- They're about the values that the page works out, and not about what it shows or sounds, or which handler calls what. They don't say that a call can't panic.
- The search isn't proved. Its answer is **checked on every weave**: a change that would pull the bell off its line, or the tenor from behind, is replaced, and added rows that break their rule are left off. It's proved that added rows which keep the rule are kept.
- That a given lead fits its line, and has "Tenor behind" off, is **checked whenever one is made**.
- The rule for where a stroke can start is proved of the check that each press goes through. That presses go through it is only tested.
- The other rules for strokes are about the rows as they were drawn. Snapping comes afterward, so any edit can shift rows that it didn't touch.
- The rule for the time between blows doesn't cover a tapped bell, or a ringing's first blow.

Everything else is **only tested**. These are the main tests:

- **The search** is compared with trying every weave, with and without the tenor behind. In each texture's first weave, every line of up to seven rows that can get home with no repeat does so, in as few rows as any weave could, and a method of up to five rows gets its best lead. Longer lines are sampled. Thirty wandering lines of 61 rows all get home with no repeat, and as methods, 26 of 30 get six leads.
- **"Weave again"** finds a weave within ten presses, on generated lines whose nearest equal is 13 to 60 weaves on.
- **Strokes and fingers** are compared with models on generated scribbles and lines. A script tries a pinch, a stylus and a page that's gliding.
- **The page** is read back against the rules for generated drawings and methods, and generated links are opened at 14 sizes of phone.
- **Links** go on opening the same rows, for a fixed sample of 1,200. A script presses "Copy link" in a browser that refuses to copy.
- **The blows** that are sent to the speaker are checked under generated runs of button and key presses. A script records the built page's sound, and checks by pitch that each beat has the right bell, that the drawn bell is louder, and that nothing clips. It renders to memory, so it doesn't try a sound card, or a browser's rules about when a page may start to play.

Speed was only measured by hand. Weaving a method of 61 rows takes about a tenth of a second, and "Weave again" may do that up to 8 times, or 14 cheaper times with the tenor behind. The page has been tried only in Chromium, with no real phone or stylus, and nobody has judged its tone by ear.

## The code

It's all in site/src, apart from the scripts in site/test. `stet release` writes the site to site/dist.

| Part | Files |
|-|-|
| The rules of ringing | row, line, plait, design, score |
| The two searches | search, method, options, layers, orders, texture |
| Other plain functions | stroke, press, sheet, tone, verdict, link, examples |
| State | studio, pointer, keys, ringing, speaker, sharing |
| Views | app, loom, strands, bells, figures, controls, help |

Each file of tests is named for the file or the subject that it tests, and they share helpers.tests, samples.tests and listener.tests. The claims, the slow models and the tests' own arithmetic for the sheet are kept apart from the code on purpose, so that one slip can't change both.

The page uses Stet's look, icons, dialog, toasts, shortcuts and extra/undo. It leaves extra/data_table, because the rows of figures have to stay level with the strands, and mustn't be sorted or paged. It leaves extra/gestures, which gives pans and zooms where a stroke needs every point, and tooltips, since each control's label says what it does.
