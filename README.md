# Zigzag to the Mine

This is a web page on which railway fans draw a mountain railway on a contour map, from a valley
station to a high mine. Like some in the Andes, the line climbs by running into a dead end and
backing up the next stretch. The page fits a gradient to your line and prices its earthworks. A
little train then makes the climb, with as many wagons as the line allows.

It's written in Stet, whose pages are experimental, and it has only been tried in Chromium.

## Draw a first line

You need Stet, and Node 22.15 or later. Run this in the project's folder, and then open
<http://127.0.0.1:8080>.

    stet run --watch

The page starts with a blank map of Santa Rosa. Three clicks make a line:

1. Click low on the right, below the mine and about two thirds of the way down the map. That sets a
   peg, and lays track to it from the station.
2. Click on the left, above the station and about halfway up. The turn is sharp, so the first peg
   gets a dead end.
3. Click the mine. If the line is refused as too short, drag the pegs further apart.

Your figures depend on just where you clicked. To get exactly the ones below, open this link, which
has those three clicks in it. If you've already drawn a line, choose "Open it".

    http://127.0.0.1:8080/?line=santa_rosa.40.joined.850-400-60.170-270-60

The page says "Accepted: 2,196 m of track, with 2 zigzags." The bill comes to $146,178, and the line
earns one star of three. Press "Run the train", and the engine Vicuña takes 3 wagons to the mine,
since that's all that a dead end of 60 m has room for.

Now slide both dead ends to 88 m, and tick "Ease the gradient on curves". The train has 6 wagons,
which earns a second star, and the bill is $158,642. For the third, bend the line to follow the
ground until it costs no more than $90,000.

## What else you can do

- **Draw in one stroke** instead of clicking. The blue dots show where track could go with little
  digging.
- **Drag** a peg to move it, a leg to bend it, or a dead end or its buffer stop to lengthen it.
- **Post another gradient.** A steeper line can be shorter, but the engine pulls less up it.
- **Point at the side chart,** by mouse, touch or the arrow keys, to find a piece of track on the
  map and read its section, climb, curve and effort. That never changes the line.
- **Press Share** to copy a link to your line, or **Help** for a list of the keys.

## What is proved, and what is only tested

Stet's prover shows that a claim holds for every line that could be drawn, while a test tries only
some. These two commands do all of the checking, and many of the tests need Chromium.

    stet prove --thorough
    stet test --thorough --scripts

Track is laid in straight **spans** of about 10 m, and a **leg** runs from the station or a dead end
to the next dead end or the mine. Other terms are defined under [The rules](#the-rules).

The three rules of the brief, SPEC.md, are proved:

1. **No track exceeds the posted gradient.** No span rises or falls by more than is posted for its
   length on the map, give or take two micrometers of that length, and dead ends are level. Every
   eased line also keeps to easing's limit, whether it's accepted or not.
2. **The train takes the most wagons that it can.** It fits the level track in every dead end, and
   the engine can pull it on the level and over every span. One more wagon wouldn't fit, or couldn't
   be pulled. The ruling gradient and the ruling span are as the rules define them.
3. **The itemized costs add up to the bill,** both by kind of work and by section. Each span is
   charged once, for the work that its depth and length call for, and that length is the one on the
   map, rounded down to a meter. Each kind's cost is its quantity times its rate, and is never
   negative.

These are proved too:

- **The track is unbroken.** Its spans join up, starting on the ground at the station, and an
  accepted line ends on the ground at the mine.
- **The line reverses at each sharp turn, and at no other peg.** A dead end is the only way from one
  leg to the next. It has just as much track as its length says, and is no longer than was asked
  for.
- **A line buys just the earth that its cuttings can't supply.** Its total is never more than the
  same rails would cost if all of their earth were bought, which makes an embankment $2 a cubic
  meter.
- **The verdict is fair.** A line is accepted just when it's joined to the mine, is long enough for
  the climb after any easing, passes the checks for kinks and stacked track, and has no collision
  that was found. Otherwise it's given the first reason that applies. One that's too short is told
  the fewest meters of straight track that would do.
- **Only an accepted line runs a train or meets a term of the contract.** It meets the term for
  wagons just when it has enough, and the term for the budget just when it keeps to it.

Everything else is only tested. These are the gaps that matter most:

- **The proofs take the program's own figures and measurements on trust.** The figures are the
  rates, the contracts, and the lengths, weights and pulls of engines and wagons. The measurements
  are the height of the ground, a span's curve, whether a turn is sharp or is a kink, and whether
  one span is stacked on another.
- **Finding collisions is only tested,** and so is that one that's reported is real. The check for
  stacked track covers just two legs that share a switch, so nothing else keeps other tracks apart.
- **The track's shape is only tested.** That includes that it follows the pegs, that a leg never
  doubles back, that a dead end is straight and as long as was asked for if the map has room, and
  that the rails keep close to the ground. It also includes that easing moves nothing on the map,
  and that using the spoil changes no line's rails, verdict or wagons.
- **What the page shows and does is only tested.** That includes its figures, quotes, advice, marks
  and count of stars, as well as saving, links and canceling a drag. It also includes that the
  moving train stops wholly inside each dead end, that it's taken off when its line is changed, and
  that every contract can be met.
- **The proofs don't rule out a panic.** The page checks as it runs that a span is 1 to 10 m long,
  that a dead end starts on the map and has a direction, and that a line keeps the limits on its
  pegs, gradient and dead ends, even if it comes from a link or from storage.

## The rules

### Contracts and trains

Each mountain gives a star for reaching the mine, one for bringing enough wagons, and one for
keeping to the budget.

| Mountain | Wagons wanted | Budget | Engine | Length | Weight | Pull |
|-|-:|-:|-|-:|-:|-:|
| Santa Rosa | 6 | $90,000 | Vicuña | 16 m | 60 t | 9,000 kg |
| Infiernillo | 8 | $210,000 | Puma | 20 m | 80 t | 11,500 kg |
| El Nevado | 10 | $320,000 | Cóndor | 24 m | 120 t | 16,000 kg |

A wagon is 12 m long and weighs 20 t. The engine counts toward the train's length and its weight.
Each tonne takes 5 kg of pull on the level, and 1 kg more for each 0.1% of effort.

### Laying track

- The map is 1,000 m wide and 580 m high. A line has up to 80 pegs, which stay at least 30 m from
  the map's edge. Each is at least 40 m from the peg, station or mine on either side of it.
- A turn of more than 60° at a peg becomes a zigzag. Its dead end is 30 to 200 m long, and stops at
  the map's edge.
- A curve is measured in straight steps of 10 m, as with dividers, and that's the track that's drawn
  and billed.
- The posted gradient is from 2% to 6%. Within it, the rails' heights minimize their distance from
  the ground, with anything past 3 m counted twice. That's cheap, but not always the very cheapest.

### Curves and easing

- A span's **curve** is the angle on the map between it and the next span of the same leg, left or
  right. It's rounded to the nearest degree, halves upward, and counts as 60° at most. Dead ends and
  each leg's last span have none. Each degree **drags** like 0.1% more climb.
- A span's **effort** is its climb, rounded up to 0.1% and negative downhill, plus its drag.
- The **ruling gradient** is the greatest effort on the line, and is never below zero. The engine's
  pull is judged on it, as if the whole train were there. Drag alone refuses no line, even if the
  engine must go up without wagons.
- The **ruling span** has that greatest effort, and is the first from the station if several tie.
  Every line that has track has one, even if it's downhill all the way. A pink arrow marks it on the
  map and the side chart.
- With **easing** on, a span may climb only by the posted gradient less its drag, and not at all if
  its drag reaches the posted gradient. Any span of a leg may still fall by the whole posted
  gradient. The rails are fitted within these limits, so a line may become too short.
- Easing belongs to each mountain's line, is saved with it, and starts off. Changing it is one step
  of Undo, and takes a running train off. Clear keeps it. An example comes with its own gradient,
  and with easing off.

### Why a line isn't accepted

The page gives the first of these reasons that applies.

1. **It has a collision,** where it crosses itself or comes within 6 m of itself away from a switch.
   Two legs that share a switch have 200 m of track between them in which to draw apart, though not
   to cross.
2. **It has a kink,** where a span turns more than 60° from the one before it, as the train meets
   them. That includes running into a dead end and backing out onto the next leg. There's no other
   least radius.
3. **It's unfinished, or too short** for its climb.
4. **It has stacked track,** where one of two legs that share a switch lies on top of the other.
   Take each end of each span of one, and the nearest point on the map of each span of the other.
   Where the two are less than 2 m apart, their rails may differ in height by 4 m at most. This
   comes last because heights aren't final until a line reaches the mine.

The first two show as soon as they're drawn, and the preview of the next stretch warns of them. For
a collision, a kink or stacked track, a red ring marks one place to mend. A refused line stays on
the map to be mended.

### The bill

| Work | Rate |
|-|-|
| Cuttings | $3 a cubic meter |
| Embankments | $1 a cubic meter |
| Bought earth | $1 a cubic meter, on top of the embankment's own rate |
| Tunnels | $700 a meter |
| Viaducts | $500 a meter |
| Rails | $20 a meter |

- A cutting deeper than 12 m becomes a tunnel, and an embankment higher than 10 m a viaduct. Volumes
  take the ground as level across the track.
- The cuttings' spoil builds the embankments. A line buys its cubic meters of embankment less its
  cubic meters of cutting, or none if the cuttings give enough.
- Spoil is carried free, in either direction, to anywhere on the line. Tunnels give none, and
  viaducts need none. What's left over is dumped, and neither costs nor earns anything.
- By work, the bill always has a row for bought earth, under the embankments. It isn't drawn on the
  map or the side chart, so it has no color.
- Earth is bought for the line as a whole, and not for any one leg or dead end. So by section, it
  has a row of its own after theirs, if any is bought.
- Unfinished and refused lines are priced in the same way. The price that's quoted for the next
  stretch is the change in the whole bill, so it allows for the bought earth that its spoil
  replaces.
- From 320 px up, every figure of the bill shows whole. On a narrow phone, each kind of work has its
  quantity and rate under its name.

### Advice

- If an unfinished line's rails end half a meter or more above the mine, the advice says how far, to
  the nearest meter.
- If the train arrives short of wagons and the engine could pull more, the advice is to lengthen the
  shortest dead end. But if the map's edge leaves any dead end no room for one more wagon, it's to
  move the first such one away from the edge.
- If it arrives short of wagons and the engine can pull no more, the advice is to post a gentler
  gradient. But if the ruling gradient exceeds the posted one, it's to ease the gradient, or to
  widen the marked curve if easing is already on.

### The pointer and the keys

- A drag that's interrupted changes nothing, on the map or on a slider. Escape, Undo, Redo, R, Enter
  at the crosshair and any key that moves or removes a selected peg each cancel it until the pointer
  is let go, and then act on the line as it was before. A slider's own keys, such as Home, just
  cancel its drag.
- A double click or tap on a button that closes a dialog or a toast does just what one does. For
  half a second, the page ignores presses at that spot, and takes them as usual anywhere else.
- On the side chart, the keyboard starts at the ruling span. Left and Right go one span, or ten with
  Shift, and Home and End go to the line's ends. A finger's span stays marked when it's lifted.
  Changing the line or running the train lets go of it. A zoomed map doesn't move to show it.
- A mountain's Undo lasts until the page is reloaded, or another tab changes that mountain.

### Links

A link ends in `?line=` and then these parts, with a dot between each and the next, as in
`?line=nevado.45e.open.520-440-80.144-376-60`.

1. The mountain is `santa_rosa`, `infiernillo` or `nevado`.
2. The posted gradient is in tenths of a percent, and has an `e` after it if the line is eased.
3. The next word is `joined` if the line goes on from its last peg to the mine, and otherwise
   `open`.
4. Each peg follows, in order from the station, as three whole numbers of meters with hyphens
   between them. The first two are how far east and south it is of the map's top left corner. The
   third is the length that's asked for its dead end, which only matters if the line reverses there.

The page asks before a link replaces a different line of your own. If a link is damaged, or breaks
the limits on pegs, dead ends or the gradient, the page says so and changes nothing.

### Saving

Each mountain's line is saved in the browser under its own key, such as `zigzag.plan.nevado`, so a
tab that's at work on one never disturbs another's line or Undo. The page starts on the mountain
that was last changed. Saved lines and links are judged and priced afresh whenever they're opened.

Saves and links in the older forms still open. One that says nothing of easing has it off. The older
form of save has all the lines together under `zigzag.plans`, and each moves to its own key when
it's changed.

Saving has these limits:

- If two tabs change the same mountain at nearly the same moment, the later save may win. Opening a
  link is a change, and for a tab that's still loading, that moment can be a second or more.
- A browser that's killed can lose its last minute of changes.
- If there's no room to save a line, the page says so, and tries again at that tab's next change.
- A mountain whose saved line can't be read opens blank. If it's `zigzag.plans` that can't be read,
  so does every mountain that has no line under its own key. The page says so until you dismiss that
  or change a line, and for this, opening a link doesn't count as a change.
- Unreadable text is set aside at that mountain's next save, under a key such as
  `zigzag.plan.nevado.unread`. The older form's is set aside at any save, under
  `zigzag.plans.unread`. Until then, a reload brings the notice back.
- A tab that's running a page which knows only the older form can't see the newer saves, and its own
  count only on mountains that have no line under their own key.

## The code

In site/src, rules/ has the rules and their claims, and survey.stet is the place to start there.
drawing/ works out shapes and the train's motion, and views/ has the markup. state/ has the vars and
handlers: every change to a line goes through desk.stet, and drawer.stet saves it.

Tests are beside the code that they check. What they share is in acting.tests, reading.tests,
storing.tests and rules/samples.tests. `stet release` writes the finished site to site/dist.

The page uses Stet's look, tabs, dialogs, toasts, shortcuts, list keys, icons, data table, undo and
gestures. It leaves these parts:

- **The `Zoomable` frame,** since its drags, double clicks and arrow keys are needed for drawing.
  The map uses that package's zoom rules and buttons instead.
- **Tooltips,** since the page's buttons have words on them wherever there's room. The side chart's
  readout follows a place in one element, and has to answer a finger too.
- **The data table's cards** on a phone, since they'd give each kind of work four lines of the bill.
- **Panes,** since the map keeps one shape, and so there's nothing to resize.
