// The train that the line can take, and the things that limit it.
import ../rules/alignment { Stub }
import ../rules/plan { Change }
import ../rules/survey { Survey }
import ../rules/track {
  Gradient, gentlest_gradient, longest_stub, shortest_stub, steepest_gradient,
}
import ../rules/train { Engine, train_length, wagon_length, wagons_pulled, wagons_that_fit }
import ../state/desk
import ../state/slider
import ../words
import ./rolling_stock { Locomotive, Wagon }
import ./span_marks { RulingArrow }

pub view TrainPanel(line: Survey) {
  engine = line.plan.mountain.engine
  wagons = if line.plan.is_blank() { 0 } else { line.wagons }

  <section class="consist" aria-label="The train">
    <header>
      <h2>"The train"</h2>
      <strong>{words.consist(engine, wagons)}</strong>
    </header>
    <TrainPicture engine={engine} wagons={wagons}/>
    <GradientLimit line={line}/>
    for i, stub in line.stubs key i {
      <StubLimit number={i + 1} stub={stub} engine={engine} wagons={wagons}/>
    }
  </section>
}

view TrainPicture(engine: Engine, wagons: Int) {
  width = max(train_length(engine, wagons), 110)

  <svg viewBox="0 -10 {width} 11" preserveAspectRatio="xMinYMax" aria-hidden="true">
    <path class="rail" d="M0 .4H{width}"/>
    <g transform="translate({engine.length / 2} 0) scale(-1 1)"><Locomotive engine={engine}/></g>
    for i in 0..wagons {
      <g transform="translate({train_length(engine, i) + wagon_length / 2} 0)"><Wagon/></g>
    }
  </svg>
}

view GradientLimit(line: Survey) {
  // Until there's some track, the posted gradient is the best guide to how steep it will be.
  ruling = if line.plan.is_blank() { Int(line.plan.gradient) } else { line.rails.ruling_gradient() }
  engine = line.plan.mountain.engine
  pulled = wagons_pulled(engine, ruling)

  <Limit
    label="Posted gradient"
    reading={words.percent(line.plan.gradient)}
    allows="pulls {pulled}"
    is_binding={pulled == line.wagons}
    setting={line.plan.gradient}
    min={gentlest_gradient}
    max={steepest_gradient}
    change_to={value => Gradient.of(value).map(gradient => Change.set_gradient(gradient))}
  />
  <label>
    <input
      type="checkbox"
      checked={line.plan.is_eased}
      on.change={desk.apply(:set_eased(checked))}
    />
    "Ease the gradient on curves"
  </label>
  if line.rails.ruling_span() is some(span) {
    (climb, drag) = (line.rails.climb(span), line.rails.curve(span))
    <p class="ruling">
      <strong>
        <svg viewBox="-8 -21 16 15" aria-hidden="true"><RulingArrow/></svg>
        "Ruling gradient {words.percent(ruling)}"
      </strong>
      <small class="muted">"Climb {words.percent(climb)}, drag {words.percent(drag)}"</small>
      <small class="muted">"{engine.title} pulls {pulled.with_noun("wagon")} there."</small>
    </p>
  }
}

view StubLimit(number: Int, stub: Stub, engine: Engine, wagons: Int) {
  room = wagons_that_fit(engine, stub.length)

  <Limit
    label="Dead end {number}"
    reading={words.meters(stub.length)}
    allows="fits {room}"
    is_binding={room == wagons}
    setting={stub.length}
    min={shortest_stub}
    max={longest_stub}
    change_to={value => Change.set_stub(stub.peg, stub.length_near(value))}
  />
}

// A slider, and how many wagons it allows. A limit is binding if the train is as long as it allows.
view Limit(
  label: Str,
  reading: Str,
  allows: Str,
  is_binding: Bool,
  setting: Int,
  change_to: fn(Int) -> Change?,
  ...input,
) {
  live grip = slider.grip()

  <div class="limit">
    <span>{label}</span>
    <input
      type="range"
      ...
      aria-label={label}
      aria-valuetext={reading}
      value={setting}
      on.input={if change_to(value) is some(change) { @grip.slide(change) }}
      on.keydown={@grip.press(event)}
      on.pointerdown={@grip.down(event)}
      on.pointerup={@grip.up()}
      on.pointercancel={@grip.cancel()}
    />
    <span class="reading">{reading}</span>
    <span class="badge" class.warning={is_binding}>{allows}</span>
  </div>
}
