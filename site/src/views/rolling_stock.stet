// The engine and its wagons, seen from the side. Each is drawn in meters, facing right, with the
// origin on the rails under its middle.
import ../rules/train { Engine }

// `rolled` is how far the wheels have gone forward.
pub view Locomotive(engine: Engine, rolled: F64 = 0.0) {
  length = F64(engine.length)

  <g class="locomotive {engine.name}" transform="translate({length / 2.0} 0)">
    <path class="iron" d="M{0.8 - length} -5.2q{(length - 14.0) / 2.0} -2 {length - 14.0} 0z"/>
    <rect class="paint" x={0.4 - length} y="-5.3" width={length - 13.4} height="3"/>
    <path class="brass" d="M-7.6 -6.2v-1a1 1 0 0 1 2 0v1z"/>
    <rect class="paint" x="-9.5" y="-6.4" width="7" height="3.9"/>
    <path class="brass" d="M-5 -6.4h.45v3.9h-.45zM-8.4 -6.4h.45v3.9h-.45zM-1.5 -6.9h1v1.1h-1z"/>
    <path class="iron" d="M-3.6 -2.5v-4h.5v-1.7l-.7 -1.4h2.6l-.7 1.4v1.7h.4q1 2 0 4z"/>
    <rect class="paint" x="-13.2" y="-8.2" width="4" height="5.8"/>
    <rect class="window" x="-12.3" y="-7.3" width="2.2" height="2" rx="0.4"/>
    <path
      class="iron"
      d="M-13.8 -8q2.6 -1.6 5.2 0zM{-length} -2.7H-1.2l1.2 2.4h-2v-1.5H{-length}z"
    />
    for x in [-4, -7, -10] {
      <Wheel x={F64(x) * 1.1} radius={1.55} rolled={rolled}/>
    }
    for back in 15..engine.length - 1 by 3 { <Wheel x={-F64(back)} radius={1.0} rolled={rolled}/> }
    crank = rolled / 1.55
    <path class="rod" d="M{0.8 * crank.cos() - 11.0} {0.8 * crank.sin() - 1.55}h6.6"/>
  </g>
}

pub view Wagon(rolled: F64 = 0.0) {
  <g class="wagon">
    <path class="iron" d="M-6 -2.4h12v.6h-12z"/>
    <path class="planks" d="M-5.4 -6h10.8l-.6 3.6h-9.6z"/>
    <path class="straps" d="M-5.1 -4.2h10.2M-2.6 -6v3.6M0 -6v3.6M2.6 -6v3.6"/>
    <Wheel x={-3.2} radius={1.1} rolled={rolled}/>
    <Wheel x={3.2} radius={1.1} rolled={rolled}/>
  </g>
}

view Wheel(x: F64, radius: F64, rolled: F64) {
  <g class="wheel" transform="translate({x} {-radius}) rotate({(rolled / radius).to_degrees()})">
    <circle r={radius}/>
    <path d="M{-radius} 0H{radius}M0 {-radius}V{radius}"/>
  </g>
}
