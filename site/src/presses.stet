// Once a row has been decided, the next one slides into its place. So for a second, another tap or
// click on that spot decides nothing else. Stet's own guard against that lasts only half as long.

// `x` and `y` are in the window, since the page may scroll between two presses.
data Press { x: F64, y: F64, at: MonotonicTime }

const pause = 1s
const fingertip = 44.0  // in pixels

var latest: Press? = none
var last_to_decide: (Text, Press)? = none

// The layout calls this whenever a pointer goes down.
pub fn note(event: PointerEvent) {
  @latest = Press { x: event.client_x, y: event.client_y, at: Clock.monotonic() }
}

// Whether the press that's being handled repeats one that was meant for another button. `button` is
// any text that tells them apart. The same one can be pressed again, as after a refusal.
pub fn is_stray(button: Str) -> Bool {
  (some((meant, first)), some(second)) = (@last_to_decide, @latest) else return false
  if button == meant { return false }

  // An older press isn't the one that's being handled, which may be a key.
  Clock.monotonic() - second.at <= pause
    and second.at - first.at <= pause
    and max((second.x - first.x).abs(), (second.y - first.y).abs()) <= fingertip
}

// Call this just before sending a decision, and send it only if this returns true.
pub fn may_decide(button: Str) -> Bool {
  if is_stray(button) { return false }

  @last_to_decide = @latest.take().map(it => (Text(button), Press { ..it, at: Clock.monotonic() }))
  true
}
