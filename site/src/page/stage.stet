// The sky as something to handle, by pointer or by keys.
import extra/gestures
import ./canvas { SkyCanvas }
import ./gaze

var pointers = gestures.Pointers.new()

fn press(event: PointerEvent) {
  if event.button == 0 { @pointers.press(event) }
}

fn move(event: PointerEvent) {
  if @pointers.move(event) is some(motion) { gaze.follow(motion) }
}

fn lift(event: PointerEvent) { @pointers.lift(event) }

fn press_key(event: KeyEvent) {
  motion = gestures.key(event, gaze.width, gaze.height) else return
  event.prevent_default()
  gaze.nudge(motion)
}

pub view Stage() {
  <div
    id="stage"
    role="application"
    aria-label="The sky"
    tabindex="0"
    on.pointerdown={press(event)}
    on.pointermove={move(event)}
    on.pointerup={lift(event)}
    on.pointercancel={@pointers.cancel(event)}
    on.wheel.prevent={gaze.follow(gestures.wheel(event, always_zooms: true))}
    on.keydown={press_key(event)}
  >
    <SkyCanvas/>
  </div>
}
