// The contour map, which only changes when another mountain is chosen.
import ../drawing/relief { relief_of }
import ../rules/mountains { Mountain }

pub view Landscape(mountain: Mountain) {
  live shapes = relief_of(mountain.terrain())

  for layer in @shapes.layers {
    <path
      class="layer"
      class.index={layer.is_index}
      data-altitude={layer.altitude}
      d={layer.outline}
      fill="rgb({layer.tint.red} {layer.tint.green} {layer.tint.blue})"
    />
  }
  for i, outline in @shapes.shadows key i { <path class="shadow" d={outline}/> }
  for i, label in @shapes.labels key i {
    <text transform={label.transform}>{label.altitude}</text>
  }
}
