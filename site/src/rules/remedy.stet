// What limits a line's train, and so what to change for it to take more wagons.
import ./survey { Survey }
import ./train { train_length, wagons_pulled }

// Dead ends are numbered from 1, as they are on the map.
pub type Remedy =
  | lengthen_shortest_stub
  | move_stub_from_edge(number: Int)
  | post_gentler_gradient
  | ease_on_curves
  | widen_ruling_curve

pub fn remedy_for(line: Survey) -> Remedy {
  engine = line.plan.mountain.engine
  ruling = line.rails.ruling_gradient()

  // If the engine could pull more, it's a dead end that holds the train back.
  if wagons_pulled(engine, ruling) > line.wagons {
    needed = train_length(engine, line.wagons + 1)
    cramped = line.stubs.find_where(stub => stub.length_near(needed) < needed)
      else return :lengthen_shortest_stub
    return :move_stub_from_edge(cramped + 1)
  }

  // Only a curve's drag can take the ruling gradient past the posted one.
  if ruling <= line.plan.gradient { return :post_gentler_gradient }
  if line.plan.is_eased { :widen_ruling_curve } else { :ease_on_curves }
}
