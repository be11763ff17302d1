// The bar above the map, which says where the line stands and offers the next step.
import icons { Icon }
import ../rules/examples { example_for }
import ../state/desk
import ../state/ride
import ../state/selection
import ../words

live leg = ride.snapshot?.leg

live message = match @leg {
  some(_) if ride.has_arrived => words.arrival(desk.line)
  some(number) => words.under_way(desk.line, number)
  none => words.advice(desk.line)
}

pub view AdviceBar() {
  (headline, detail) = @message

  <div class="advice" tabindex="-1">
    <p role="status">
      <strong
        class.success={desk.line.verdict is :accepted}
        class.danger={desk.line.verdict is not :accepted | :unfinished}
      >
        {headline}
      </strong>
      <span class="muted">{detail}</span>
    </p>
    <div class="buttons">
      if ride.is_on { <RideButtons/> } else { <DrawingButtons/> }
    </div>
  </div>
}

view DrawingButtons() {
  if selection.peg is some(peg) {
    <button on.click={desk.apply(:remove(peg))}>"Remove peg"</button>
  } else if desk.current.is_joined {
    <button on.click={desk.apply(:set_joined(false))}>"Keep drawing"</button>
  } else if desk.current.is_blank() {
    <button on.click={desk.replace_plan(example_for(desk.mountain))}>"Show an example"</button>
  } else {
    <button on.click={desk.apply(:set_joined(true))}>"Join to the mine"</button>
  }
  if desk.line.verdict is :accepted {
    <button class="primary" on.click={ride.start()}>
      <Icon name={icons.play}/>"Run the train"
    </button>
  }
}

view RideButtons() {
  <button on.click={ride.stop()}>"Edit the line"</button>
  if ride.has_arrived {
    <button class="primary" on.click={ride.start()}><Icon name={icons.play}/>"Run it again"</button>
  } else {
    <button aria-pressed={ride.is_hurrying} on.click={ride.toggle_hurry()}>"Full steam"</button>
    <button class="pause" on.click={ride.toggle_pause()}>
      if ride.is_paused { "Go on" } else { "Pause" }
    </button>
  }
}
