// What someone has picked out on the line. The desk clears it whenever the line changes, since the
// peg may have gone, and the spot may be on other track.

pub var peg: Int? = none

// The place that's pointed at on the side chart, in meters from the station.
pub var spot: Size? = none

pub fn choose_peg(peg: Int) { @peg = peg }
pub fn choose_spot(spot: Size?) { @spot = spot }

pub fn clear() {
  @peg = none
  @spot = none
}
