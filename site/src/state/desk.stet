// The plans on the drawing board, one for each mountain.
import widgets/toasts
import ../rules/mountains { Mountain }
import ../rules/plan { Change, Plan }
import ../rules/survey { Survey }
import ../words

pub var mountain = Mountain.santa_rosa
var plans = Map<Mountain, Plan>()

pub live current = @plans.get(@mountain) else Plan { mountain: @mountain }
pub live line = Survey(@current)

pub fn open(chosen: Mountain) { @mountain = chosen }

pub fn make(change: Change) {
  changed = @current.after(change) catch refusal {
    toasts.show(words.refusal(refusal), kind: :warning)
    return
  }

  @plans[@mountain] = changed
}
