// A line for each mountain that's accepted, and leaves the rest of the contract to be won.
import ./mountains { Mountain }
import ./plan { Peg, Plan }

pub fn example_for(mountain: Mountain) -> Plan {
  places: List<(Int, Int)> = match mountain {
    :santa_rosa => [(480, 450), (850, 400), (520, 335), (190, 270), (500, 225)]
    :infiernillo => [(480, 440), (884, 380), (520, 325), (150, 255), (500, 205)]
    :nevado => [
      (520, 440), (144, 376), (540, 350), (855, 289), (664, 239), (540, 270), (323, 206),
      (155, 226), (323, 175), (666, 206),
    ]
  }

  pegs = places.map(((x, y)) => Peg { x, y, stub: 80 })
  Plan { mountain, pegs, is_joined: true, gradient: if mountain == :nevado { 50 } else { 42 } }
}
