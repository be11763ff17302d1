// The plans on the drawing board, one for each mountain.
import widgets/toasts
import ../rules/mountains { Mountain }
import ../rules/plan { Change, Plan }
import ../rules/survey { Survey }
import ../words

pub var mountain = Mountain.santa_rosa
var plans = Map<Mountain, Plan>()

// What's shown during a drag. It replaces the kept plan only when the drag ends.
var draft: Plan? = none

pub var selected: Int? = none

// This goes up each time the desk is settled, so a gesture can tell that it has been interrupted.
pub var edition = 0

live kept = @plans.get(@mountain) else Plan { mountain: @mountain }
pub live current = @draft else @kept
pub live line = Survey(@current)

pub fn open(chosen: Mountain) {
  settle()
  @mountain = chosen
}

pub fn make(change: Change) {
  changed = @current.after(change) catch refusal {
    toasts.show(words.refusal(refusal), kind: :warning)
    return
  }

  keep(changed)
}

// A change that's refused leaves the draft where it was last allowed, and returns false.
pub fn try_out(change: Change) -> ignorable Bool {
  @draft = @current.after(change) catch _ { return false }
  true
}

pub fn keep_draft() { keep(@current) }

pub fn select(peg: Int) { @selected = peg }

// Drops whatever is half done.
pub fn settle() {
  @draft = none
  @selected = none
  @edition += 1
}

fn keep(changed: Plan) {
  @plans[@mountain] = changed
  settle()
}
