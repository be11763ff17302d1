// A close view from beside the line, which follows the train.
import ../drawing/journey { Journey, Snapshot, Vehicle }
import ../drawing/stretches { stretches_of }
import ../rules/survey { Survey }
import ../rules/train { Engine, train_length }
import ./hillside { Hillside }
import ./rolling_stock { Locomotive, Wagon }

pub view Lineside(line: Survey, trip: Journey, seconds: F64) {
  live pieces = stretches_of(line.rails)
  live now = trip.snapshot(seconds)
  live current_leg = @now.leg

  // The view is mirrored if the line sets off westward, so that it agrees with the map.
  live mirror = if trip.snapshot(0.0).engine.facing.x < 0.0 { -1 } else { 1 }

  width = train_length(line.plan.mountain.engine, line.wagons) + 20

  <svg
    class="lineside"
    viewBox="{-width / 2} -25 {width} 38"
    role="img"
    aria-label="The train, seen from beside the line"
  >
    <g transform="scale({@mirror} 1)">
      <Peaks traveled={@now.middle.across}/>
      <g transform="translate({-@now.middle.across} {@now.middle.altitude})">
        for leg in max(@current_leg - 1, 1)..=min(@current_leg + 1, line.stubs.size + 1) {
          <Hillside pieces={@pieces} leg={leg} is_current={leg == @current_leg}/>
        }
        <Smoke trip={trip} seconds={seconds} engine={line.plan.mountain.engine}/>
        <Train now={@now} engine={line.plan.mountain.engine}/>
      </g>
    </g>
  </svg>
}

const range_width = 240

// The far range repeats, and drifts by slowly.
view Peaks(traveled: F64) {
  <g transform="translate({(-traveled * 0.06).floor_mod(F64(range_width))} 0)">
    for tile in -2..=1 {
      <g transform="translate({tile * range_width} 0)">
        <path
          class="far"
          d="M0 -6l14 -5l8 3l18 -13l16 11l9 -3l17 9l22 -14l12 8l10 -2l16 7l26 -17l19 13l12 -4l20 9l22 -2V60H0z"
        />
        <path
          class="snow"
          d="M32 -15.2l8 -5.8l8 5.5l-5 -1l-3 2l-3 -2zM98 -14.2l6 -3.8l6 4l-4 -.8l-2 1.5l-2 -1.5zM158 -15.5l10 -6.5l10 6.8l-6 -1.3l-4 2.5l-3 -2.8z"
        />
        <path class="near" d="M0 0q20 -9 45 -3t50 -1t55 2t50 -3t41 5V60H0z"/>
      </g>
    }
  </g>
}

view Train(now: Snapshot, engine: Engine) {
  // At their true speed, the wheels would only flicker.
  rolled = now.middle.across / 4.0

  for i, wagon in now.wagons key i {
    <g transform={on_rails(wagon)}><Wagon rolled={rolled}/></g>
  }
  <g class="leader" transform={on_rails(now.engine)}>
    <Locomotive engine={engine} rolled={rolled}/>
  </g>
}

fn on_rails(vehicle: Vehicle) -> Text {
  "translate({vehicle.across} {-vehicle.altitude}) rotate({-vehicle.slope.atan().to_degrees()})"
}

const puff_count = 14
const seconds_a_puff = 0.06

// Each puff rises from where the chimney was when it left.
view Smoke(trip: Journey, seconds: F64, engine: Engine) {
  for i in 0..puff_count {
    age = seconds.floor_mod(seconds_a_puff) + F64(i) * seconds_a_puff
    source = trip.snapshot(seconds - age).engine
    <circle
      class="puff"
      cx={source.across + F64(engine.length) / 2.0 - 2.5}
      cy={-source.altitude - 10.0 - 8.0 * age.sqrt()}
      r={1.2 + 3.5 * age}
      opacity={0.9 - age}
    />
  }
}
