// A plan as text that's short enough for a link, such as "nevado.45.joined.144-376-80.855-289-60".
// An eased plan has an "e" after its gradient.
import ./mountains { Mountain }
import ./plan { Easting, Peg, Plan, Southing, refusal_of }
import ./track { Gradient, StubLength }

pub fn encode(plan: Plan) -> Text {
  pegs = plan.pegs.map(peg => ".{peg.x}-{peg.y}-{peg.stub}").join("")
  posted = "{plan.gradient}{if plan.is_eased { "e" } else { "" }}"
  "{plan.mountain.name}.{posted}.{if plan.is_joined { "joined" } else { "open" }}{pegs}"
}

pub fn decode(text: Str) -> Plan? {
  parts = text.split('.').list()
  [name, posted, ending, ..] = parts else return none
  if ending is not "joined" | "open" { return none }

  mountain = try Mountain.from_name(name)
  is_eased = posted.ends_with("e")
  gradient = try Gradient.of(try (posted.strip_suffix("e") else posted).to_int())
  is_joined = ending == "joined"
  var pegs = List<Peg>()
  for part in parts[3..] { pegs.push(try decode_peg(part)) }

  if refusal_of(mountain, pegs, is_joined) is not none { return none }
  Plan { mountain, pegs, is_joined, gradient, is_eased }
}

fn decode_peg(text: Str) -> Peg? {
  [x, y, stub] = text.split('-').list() else return none
  Peg {
    x: try Easting.of(try x.to_int()),
    y: try Southing.of(try y.to_int()),
    stub: try StubLength.of(try stub.to_int()),
  }
}
