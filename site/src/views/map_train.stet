// The train as it's seen from above. Its length is to scale, and its width is exaggerated.
import ../drawing/journey { Snapshot }
import ../drawing/svg
import ../rules/train { Engine }

pub view MapTrain(now: Snapshot, engine: Engine) {
  for i, wagon in now.wagons key i {
    <g class="car" transform={svg.placed(wagon.at, wagon.facing)}>
      <rect class="body" x="-5.2" y="-5" width="10.4" height="10" rx="1.2"/>
      <rect class="hold" x="-3" y="-2.8" width="6" height="5.6"/>
    </g>
  }

  nose = engine.length / 2

  <g class="engine {engine.name}" transform={svg.placed(now.engine.at, now.engine.facing)}>
    <path class="body" d="M{1 - nose} -5.5H{nose - 5}a5 5.5 0 0 1 0 11H{1 - nose}z"/>
    <rect class="cab" x={nose - 14} y="-6.2" width="4.5" height="12.4" rx="1"/>
    <circle cx={nose - 4} r="2"/>
  </g>
}
