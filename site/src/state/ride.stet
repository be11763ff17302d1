// The train's climb.
import ../drawing/journey { Journey }
import ../rules/plan { Plan }
import ./desk

const hurry_factor = 4.0

pub var trip: Journey? = none
var ridden: Plan? = none
pub var seconds = 0.0
pub var is_paused = false
pub var is_hurrying = false

pub live is_on = @trip is not none
pub live has_arrived = @trip is some(trip) and @seconds >= trip.seconds()
pub live snapshot = @trip?.snapshot(@seconds)

pub fn start() {
  desk.let_go_of_everything()
  line = desk.line
  if line.verdict is not :accepted { return }
  @trip = Journey(line)
  @ridden = line.plan
  @seconds = 0.0
  @is_paused = false
}

pub fn stop() { @trip = none }
pub fn toggle_pause() { @is_paused = not @is_paused }
pub fn toggle_hurry() { @is_hurrying = not @is_hurrying }

task drive {
  run while @is_on and not @is_paused and not @has_arrived

  var last_frame = await Window.next_frame()
  loop {
    now = await Window.next_frame()

    // A hidden tab gets no frames, so a long gap counts as a short one.
    elapsed = min(now - last_frame, 250.0) / 1000.0
    @seconds += if @is_hurrying { elapsed * hurry_factor } else { elapsed }
    last_frame = now
  }
}

// The train can't run on track that has been moved since it set out.
task stop_at_a_change {
  restart on desk.current

  if @ridden != desk.current { stop() }
}
