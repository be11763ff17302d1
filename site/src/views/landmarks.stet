// The two ends of the line.
import ../drawing/svg
import ../rules/mountains { Mountain }
import ../words

pub view Landmarks(mountain: Mountain) {
  terrain = mountain.terrain()

  <g class="station" transform="translate({svg.pair(mountain.station())})">
    <g transform="translate(-8 -7)"><StationHouse/></g>
    <circle r="6"/>
    <text y="24">"Station, {words.height(terrain.ground(mountain.station()))}"</text>
  </g>
  <g class="mine" transform="translate({svg.pair(mountain.mine())})">
    <g transform="translate(0 -7)"><Headframe/></g>
    <circle r="6"/>
    <text y="-48">"Mine, {words.height(terrain.ground(mountain.mine()))}"</text>
  </g>
}

// Both buildings stand on the origin.
pub view StationHouse() {
  <path class="wall" d="M-16 0v-13h32v13z"/>
  <path class="roof" d="M-20 -13l6 -9h19v-4h4v4h5l6 9z"/>
  <path class="opening" d="M-3 0v-9h6v9zM-12 -4v-5h5v5zM7 -4v-5h5v5z"/>
}

pub view Headframe() {
  <path class="wall" d="M6 0v-11h19v11z"/>
  <path class="roof" d="M4 -11l11.5 -8l11.5 8z"/>
  <path class="timber" d="M-15 0l6 -28l6 28M-9 -28l17 17M-13 -9h8l-6.5 -9h5zM-18 0h24"/>
  <path class="wheel" d="M-14.5 -29a5.5 5.5 0 1 0 11 0a5.5 5.5 0 1 0 -11 0h11M-9 -34.5v11"/>
}
