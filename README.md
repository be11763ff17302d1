# Zigzag to the Mine

Draw a mountain railway on a contour map, from a valley station to a high mine. Like some in the
Andes, it climbs by running into a dead end and backing up the next stretch. The page fits a
gradient to your line and prices its earthworks, and then a little train makes the climb.

It's written in Stet, whose pages are experimental. It has only been tried in Chromium.

    stet run --watch                  # serves it on port 8080, and needs Node 22.15 or later
    stet prove --thorough             # proves the claims
    stet test --thorough --scripts    # runs the tests, many of them in Chromium
    stet release                      # writes the site to site/dist

## How to use it

- **Click the map** to set pegs, or draw in one stroke, and end at the mine. A turn of more than 60°
  becomes a zigzag. The blue dots show where track could go with little digging.
- **Drag** a peg to move it, the track to bend it, or a yellow buffer stop to lengthen a dead end.
- **Post a gradient** from 2% to 6%. A steeper line can be shorter, but the engine pulls less up it.
- **Run the train.** Each of the three mountains gives a star for reaching the mine, one for
  bringing enough wagons, and one for keeping to the budget.

Lines are saved in the browser, Share copies a link to one, and Help lists the keys.

## The rules

| Rule | What's proved | What's only tested |
|-|-|-|
| No accepted track exceeds the posted gradient. | Track is measured in spans of up to 10 m. No span rises or falls by more than is posted, and those in a dead end are level. An accepted line's rails end at exactly the height that was surveyed for the mine, and rails that aim at a height get there whenever there's enough track. | Turning pegs into spans and dead ends of the right lengths, and finding the height of the ground. |
| The train takes the most wagons that fit every dead end and that the engine can pull. | The engine and its wagons fit each dead end's length, the engine can pull them up the line's steepest climb, and one more wagon would break one of those. | That each dead end has as much level track as its length says, and that the moving train stops wholly inside it. |
| The itemized costs add up to the bill. | The items add up to the total, both by kind of work and by section. Each kind's cost is its quantity times its rate, and is never negative. The total is the sum of every span's cost. | The depths and volumes behind those costs, and that each is filed under the right kind and section. |

Everything else is only tested. That includes what the page draws and prints, that a line which runs
into itself is refused, that the rails keep close to the ground, and that every contract can be met.

The brief left these open:

- The engine counts toward the train's length. Its pull is judged on the steepest climb that the
  line really has, rounded up to 0.1%, as if the whole train were on it.
- The rails' heights minimize their distance from the ground, with anything past 3 m counted twice.
  That's cheap, but not always the very cheapest.
- A cutting deeper than 12 m becomes a tunnel, and an embankment higher than 10 m a viaduct. Volumes
  take the ground as level across the track. The bill includes the rails.
- A dead end is 30 to 200 m long, and stops at the map's edge. A line has up to 80 pegs, each at
  least 40 m from the next.
- A line is refused if it's too short for its climb, crosses itself, or comes within 6 m of itself
  away from a switch. It stays on the map to be mended, but no train runs on it.

## The code

In site/src, rules/ has the rules and their claims, and survey.stet is the place to start there.
drawing/ works out shapes and the train's motion, state/ has the vars and handlers, and views/ has
the markup.

The page uses Stet's look, tabs, dialogs, toasts, shortcuts, icons, data table, undo and gestures.
It leaves these parts:

- **The `Zoomable` frame,** since its drags, double clicks and arrow keys are needed for drawing.
  The map uses that package's zoom rules and buttons instead.
- **Tooltips,** since the page's buttons have words on them wherever there's room.
- **Panes,** since the map keeps one shape, and so there's nothing to resize.
