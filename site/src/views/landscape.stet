// The contour map, which only changes when another mountain is chosen.
import ../drawing/relief { contour_interval, relief_of }
import ../drawing/scenery
import ../drawing/svg
import ../rules/mountains { Mountain }
import ../rules/terrain { Terrain }

pub view Landscape(mountain: Mountain) {
  live shapes = relief_of(mountain.terrain())

  for layer in @shapes.layers {
    <path
      class="layer"
      class.index={layer.is_index}
      data-altitude={layer.altitude}
      d={layer.outline}
      fill="rgb({layer.tint.red} {layer.tint.green} {layer.tint.blue})"
    />
  }
  for i, outline in @shapes.shadows key i { <path class="shadow" d={outline}/> }
  <Valley land={mountain.terrain()}/>
  for i, label in @shapes.labels key i {
    <text transform={label.transform}>{label.altitude}</text>
  }
  <ScaleBar/>
}

view Valley(land: Terrain) {
  for i, course in scenery.streams(land) key i { <path class="water" d={svg.line(course)}/> }
  <path class="water river" d={svg.line(scenery.river())}/>
  for i, tree in scenery.trees(land) key i {
    <circle class="tree" cx={tree.x} cy={tree.y} r={3 + i % 2}/>
  }
}

view ScaleBar() {
  <g class="scale" transform="translate(925 26)">
    <rect x="-66" y="-18" width="132" height="38" rx="4"/>
    <path d="M-50 -4v4h100v-4"/>
    <text y="-8">"100 m"</text>
    <text y="10">"Contours every {contour_interval} m"</text>
  </g>
}
