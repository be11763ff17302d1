import widgets/dialog
import widgets/shortcuts
import ../rules/alignment { sharpest_turn }
import ../rules/earthworks { Work, deepest_cutting, highest_embankment }
import ../rules/stacking { highest_step, shared_bed }
import ../rules/track { longest_span, sharpest_curve }
import ../rules/train { Engine, wagon_length, wagon_tonnes }
import ../state/keyboard
import ../words

pub view Help(engine: Engine, on.close) {
  <dialog.Dialog class="help" aria-label="How it works" on.close={on.close()}>
    <h2 tabindex="-1" autofocus>"How it works"</h2>
    <p>
      "Where a mountain is too steep to climb and too narrow to turn on, Andean railways run into "
      "a dead end and back up the next stretch. Draw such a line from the station to the mine."
    </p>
    <Topic title="Lay track.">
      "Click to set pegs, or draw in one stroke, and end at the mine. Any turn sharper than "
      "{sharpest_turn.to_fixed(0)}° becomes a zigzag. Drag a peg to move it, or the track to bend it."
    </Topic>
    <Topic title="Keep it buildable.">
      "A line is refused if it runs into itself, or if the track that's laid bends more than "
      "{sharpest_turn.to_fixed(0)}° at once, as it can beside a switch. Nor may one track lie on top "
      "of another: where two legs leave a switch less than {shared_bed.to_fixed(0)} m apart, their "
      "rails may differ in height by {words.height(highest_step)} at most. A red ring marks the place."
    </Topic>
    <Topic title="Stay near the ground.">
      "The rails never exceed the posted gradient, so you pay for wherever the ground disagrees. "
      "A cutting deeper than {words.height(deepest_cutting)} becomes a tunnel, and an embankment "
      "higher than {words.height(highest_embankment)} a viaduct. The blue dots show a cheap way on."
    </Topic>
    <Topic title="Balance cut and fill.">
      "An embankment costs {words.dollars(Work.embankment.rate)} a cubic meter to build, from the "
      "cuttings' spoil, which is carried free to anywhere on the line. Whatever they can't supply "
      "is bought earth, at {words.dollars(Work.bought_earth.rate)} a cubic meter more. Tunnels give "
      "no spoil, and viaducts need none. What's left over is dumped, and neither costs nor earns."
    </Topic>
    <Topic title="Make room for the train.">
      "All of it has to fit in every dead end, so drag the yellow buffer stops outward. "
      "{engine.title} is {engine.length} m long, and each wagon adds {wagon_length} m and "
      "{wagon_tonnes} tonnes. A steeper line is shorter, but the engine pulls fewer wagons up it."
    </Topic>
    <Topic title="Mind the curves.">
      "Track is laid in spans of about {longest_span} m. A span's curve is its turn into the next "
      "one of its leg, to the nearest degree and {sharpest_curve}° at most, so dead ends and each "
      "leg's last span have none. Each degree drags like 0.1% more climb. A span's effort is its "
      "climb, rounded up to 0.1% and negative downhill, plus that drag. The greatest effort is the "
      "ruling gradient, which is never below zero. The engine takes only what it can pull there, "
      "even if that's no wagons at all. A pink arrow marks the first span where it works that hard."
    </Topic>
    <Topic title="Ease the gradient on curves,">
      "and a span may climb only by the posted gradient less its drag, or not at all if that leaves "
      "nothing. It may still fall by the whole gradient. Nothing moves on the map, but the line may "
      "cost more, or become too short. Easing is saved and shared with each mountain's line."
    </Topic>
    <Topic title="Point at the side chart">
      "to find a span on the map, and read its section, climb, curve and effort."
    </Topic>
    <Topic title="Without a pointer,">
      "go to the map and move its crosshair with the arrow keys, holding Shift for long strides. "
      "Enter clicks there. While a peg is selected, the arrows move the peg. On the side chart, "
      "Left and Right go from span to span, and Home and End to the ends of the line."
    </Topic>
    <shortcuts.Sheet commands={keyboard.commands}/>
    <footer><button class="primary" on.click={on.close()}>"Back to the map"</button></footer>
  </dialog.Dialog>
}

view Topic(title: Str, children: view()) {
  <p><strong>"{title} "</strong> children()</p>
}
