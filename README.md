# Zigzag to the Mine

Draw a mountain railway on a contour map, from a valley station to a high mine. Like some in the
Andes, it climbs by running into a dead end and backing up the next stretch. The page fits a
gradient to your line and prices its earthworks, and then a little train makes the climb.

It's written in Stet, whose pages are experimental. It has only been tried in Chromium.

    stet run --watch                  # serves it on port 8080, and needs Node 22.15 or later
    stet prove --thorough             # proves the claims
    stet test --thorough --scripts    # runs the tests, many of them in Chromium
    stet release                      # writes the site to site/dist

## How to use it

- **Click the map** to set pegs, or draw in one stroke, and end at the mine. A turn of more than 60°
  becomes a zigzag. The blue dots show where track could go with little digging.
- **Drag** a peg to move it, a leg to bend it, or a dead end or its buffer stop to lengthen it.
- **Post a gradient** from 2% to 6%. A steeper line can be shorter, but the engine pulls less up it.
- **Ease the gradient on curves,** since they drag on the engine. A pink arrow on the map and the
  side chart marks where it works hardest.
- **Point at the side chart,** by mouse, touch or the arrow keys, to find a span on the map and read
  its section, climb, curve and effort. That never changes the line.
- **Balance cut and fill.** The cuttings' spoil builds the embankments, and any more earth is bought.
- **Run the train.** Each of the three mountains gives a star for reaching the mine, one for
  bringing enough wagons, and one for keeping to the budget.

Lines are saved in the browser, Share copies a link to one, and Help lists the keys. A mountain's
Undo lasts until the page is reloaded, or another tab changes that mountain.

A drag that's interrupted changes nothing, on the map or on a slider. Escape, Undo, Redo, R, Enter at
the crosshair and any key that moves or removes a selected peg each cancel it until the pointer is
let go, and then act on the line as it was before. A slider's own keys, such as Home, just cancel its
drag.

A double click or tap on a button that closes a dialog or a toast does just what one does. For half
a second, the page ignores presses at that spot, and takes them as usual anywhere else.

Each mountain's line is saved by itself, so a tab that's at work on one never disturbs another's
line or Undo. The page starts on the mountain that was last changed. Lines that an earlier version
saved together, under `zigzag.plans`, still open, and each moves to its own key when it's changed.

Saving has these limits:

- If two tabs change the same mountain at nearly the same moment, the later save may win. Opening a
  link is a change, and for a tab that's still loading, that moment can be a second or more.
- A browser that's killed can lose its last minute of changes.
- If there's no room to save a line, the page says so, and tries again at that tab's next change.
- A mountain whose saved line can't be read opens blank. If it's an earlier version's text that can't
  be read, so does every mountain that hasn't been changed since. The page says so until you dismiss
  that or change a line, and opening a link doesn't count as a change.
- Unreadable text is set aside at that mountain's next save, under a key such as
  `zigzag.plan.nevado.unread`. An earlier version's is set aside at any save, under
  `zigzag.plans.unread`. Until then, a reload brings the notice back.
- A tab that's still running an earlier version can't see newer saves, and its own count only on
  mountains that this version hasn't changed.

## The rules

Track is laid in straight **spans** of about 10 m, and a **leg** runs from the station or a dead end
to the next dead end or the mine. A span's **effort** is its climb plus the drag of its curve.

| Rule | What's proved | What's only tested |
|-|-|-|
| No accepted track exceeds the posted gradient, eased or not. | No span rises or falls by more than is posted for its length on the map, give or take two micrometers of that length. Dead ends are level. The spans join up, starting on the ground at the station, and an accepted line ends on the ground at the mine. | That the track follows the pegs in between, and the shape of the ground itself. |
| With easing on, no span's effort exceeds the posted gradient, unless its drag alone does, and then it doesn't climb. | That holds on every eased line, accepted or not. | That easing moves nothing on the map. |
| The train takes the most wagons that fit every dead end and that the engine can pull over every span. | The train that sets out fits the level track in every dead end, and the engine can pull it on the level and over every span. One more wagon wouldn't fit, or couldn't be pulled. The ruling gradient and the ruling span are as defined below. | That the moving train stops wholly inside each dead end. |
| The line reverses in a dead end at each sharp turn. | There's a dead end at each sharp turn and at no other peg, and it's the only way from one leg to the next. It has just as much track as its length says, and is no longer than was asked for. | That a dead end is straight, and as long as was asked for if the map has room. That a leg never doubles back. |
| The itemized costs add up to the bill. | They add up both by kind of work and by section. Each span is charged once, for the work that its depth and length call for, and that length is the one on the map, rounded down to a meter. Each kind's cost is its quantity times its rate, and is never negative. | Just the common gaps below. |
| A line buys just the earth that its own cuttings can't supply, and using the spoil makes no line dearer. | Every line, accepted or not, buys its embankment less its cutting, or else nothing. Its total is never more than the same rails would cost with every embankment at $2 a cubic meter. | That using the spoil changes no line's rails, verdict or wagons. |
| No accepted line has a kink, runs into itself, or has one track on top of another. | On an accepted line, every span has passed the check for a kink, and every leg the check for lying on top of the next. That check lets one track be right above the other, by up to 4 m. No line is accepted if a collision was found. | Finding collisions, which is all that keeps any other two tracks apart. |
| A line is refused only if it's too short, runs into itself, has a kink or lies on top of itself. | A line is accepted just when it's joined to the mine, is long enough for the climb after any easing, and passes the checks in the row above. Otherwise it's given the first reason that applies, in the order below. One that's too short is told the fewest meters of straight track that would do. | That a collision that's reported is a real one. |
| Only an accepted line earns stars or runs a train. | No train sets out on any other, and it meets no term of the contract. An accepted line meets the term for wagons just when it has enough, and the term for the budget just when it keeps to it. | Counting the stars, and taking the train off when its line is changed. |

Three gaps are common to these rules:

- **The proofs take the program's own figures and measurements on trust,** so those are only tested.
  The figures are the rates, and the lengths, weights and pulls of engines and wagons. The
  measurements are a span's curve, whether a turn is sharp or is a kink, and whether one span lies on
  top of another.
- **What the page shows is only tested.** That includes its figures, quotes and advice, and the
  marks on the map.
- **The proofs don't rule out a panic.** These are checked as the page runs: that a span is 1 to 10 m
  long, that a dead end starts on the map and has a direction, and that a line keeps the limits below
  on its pegs, gradient and dead ends, even if it comes from a link or from storage.

Everything else is only tested too, such as saving, links, canceling a drag, that the rails keep close
to the ground, and that every contract can be met.

The brief left these open:

- A curve is measured in straight steps of 10 m, as with dividers, and that's the track that's drawn
  and billed.
- The engine counts toward the train's length.
- The rails' heights minimize their distance from the ground, with anything past 3 m counted twice.
  That's cheap, but not always the very cheapest.
- A cutting deeper than 12 m becomes a tunnel, and an embankment higher than 10 m a viaduct. Volumes
  take the ground as level across the track. The bill includes the rails.
- A dead end is 30 to 200 m long, and stops at the map's edge. A line has up to 80 pegs, each at
  least 40 m from the next.
- A line is refused if it's too short for its climb, crosses itself, or comes within 6 m of itself
  away from a switch. Two legs that share a switch have 200 m of track between them in which to
  draw apart, though not to cross.
- Nor may one of those two legs lie on top of the other. Take each end of each span of one, and the
  nearest point on the map of each span of the other. Where the two are less than 2 m apart, their
  rails may differ in height by 4 m at most. Heights aren't final until a line reaches the mine, so
  this is judged only on a line that would otherwise be accepted.
- A line is refused if any span turns more than 60° from the one before it, as the train meets them.
  That includes running into a dead end and backing out onto the next leg. There's no other least
  radius.
- A collision is reported first, then a kink, then a line that's unfinished or too short, and last
  one track on top of another. The first two show as soon as they're drawn, and the preview of the
  next stretch warns of them. A red ring marks one place to mend.
- If an unfinished line's rails end half a meter or more above the mine, the advice says how far, to
  the nearest meter.
- If the mine is left short of wagons, and the engine could pull more, the advice on arrival is to
  lengthen the shortest dead end. But if the map's edge leaves any dead end no room for one more
  wagon, it's to move the first such one away from the edge.
- From 320 px up, every figure of the bill shows whole. On a narrow phone, each kind of work has its
  quantity and rate under its name.
- A refused line stays on the map to be mended, but no train runs on it and it earns no star. Saved
  lines and links are judged afresh whenever they're opened.

### Spoil and bought earth

- **Embankments** cost $1 a cubic meter to build, and **bought earth** costs $1 a cubic meter more.
  A line buys its cubic meters of embankment less its cubic meters of cutting, or none if the
  cuttings give enough.
- Spoil is carried free, in either direction, to anywhere on the line. Tunnels give none, and
  viaducts need none. What's left over is dumped, and neither costs nor earns anything.
- By work, the bill always has a row for bought earth, under the embankments. It isn't drawn on the
  map or the side chart, so it has no color.
- Earth is bought for the line as a whole, and not for any one leg or dead end. So by section, it has
  a row of its own after theirs, if any is bought, and the rows still add up to the total.
- Unfinished and refused lines are priced in the same way. The price that's quoted for the next
  stretch is the change in the whole bill, so it allows for the bought earth that its spoil replaces.
- Saved lines and links are priced afresh whenever they're opened. None costs more than it did when
  every embankment was $2 a cubic meter, and some gain a star.

### Curves and easing

- A span's **curve** is the angle on the map between it and the next span of the same leg, left or
  right. It's rounded to the nearest degree, halves upward, and counts as 60° at most. Dead ends and
  each leg's last span have none. Each degree **drags** like 0.1% more climb.
- A span's **effort** is its climb, rounded up to 0.1% and negative downhill, plus its drag.
- The **ruling gradient** is the greatest effort on the line, and is never below zero. The engine's
  pull is judged on it, as if the whole train were there. Drag alone refuses no line, even if the
  engine must go up without wagons.
- The **ruling span** has that greatest effort, and is the first from the station if several tie.
  Every line that has track has one, even if it's downhill all the way.
- On the side chart, the keyboard starts at the ruling span. Left and Right go one span, or ten with
  Shift, and Home and End go to the line's ends. A finger's span stays marked when it's lifted.
  Changing the line or running the train lets go of it. A zoomed map doesn't move to show it.
- With **easing** on, a span may climb only by the posted gradient less its drag, and not at all if
  its drag reaches the posted gradient. Any span of a leg may still fall by the whole posted
  gradient. Nothing moves on the map, but the rails are fitted within these limits, so a line may
  become too short. It's then told the fewest meters of straight track that would do.
- Easing belongs to each mountain's line, and starts off. Changing it is one step of Undo, and takes
  a running train off. Clear keeps it. An example comes with its own gradient, and with easing off.
- It's saved, and an eased line's link has an `e` after its gradient, as in `santa_rosa.45e.joined…`.
  Older links and saved lines open with easing off, and with the rails and verdict that they had.
- If the mine is left short of wagons, and the dead ends would fit all that the engine pulls, the
  advice on arrival names the engine's remedy. If the ruling gradient exceeds the posted one, that's
  easing, or widening the marked curve if easing is on. Otherwise it's a gentler gradient.

### Engines and wagons

| Mountain | Engine | Length | Weight | Pull |
|-|-|-:|-:|-:|
| Santa Rosa | Vicuña | 16 m | 60 t | 9,000 kg |
| Infiernillo | Puma | 20 m | 80 t | 11,500 kg |
| El Nevado | Cóndor | 24 m | 120 t | 16,000 kg |

A wagon is 12 m long and weighs 20 t. Each tonne of the train, the engine's included, takes 5 kg of
pull on the level, and 1 kg more for each 0.1% of effort.

## The code

In site/src, rules/ has the rules and their claims, and survey.stet is the place to start there.
drawing/ works out shapes and the train's motion, state/ has the vars and handlers, and views/ has
the markup.

The page uses Stet's look, tabs, dialogs, toasts, shortcuts, list keys, icons, data table, undo and
gestures. It leaves these parts:

- **The `Zoomable` frame,** since its drags, double clicks and arrow keys are needed for drawing.
  The map uses that package's zoom rules and buttons instead.
- **Tooltips,** since the page's buttons have words on them wherever there's room. The side chart's
  readout follows a place in one element, and has to answer a finger too.
- **The data table's cards** on a phone, since they'd give each kind of work four lines of the bill.
- **Panes,** since the map keeps one shape, and so there's nothing to resize.
