// The buttons that turn and magnify the view.
import icons { Icon }
import extra/gestures { Motion }
import extra/zoomable/buttons { Buttons }
import ../scene/camera { Camera, narrowest, widest }
import ./gaze
import ./stage

const overhead = Camera(0.0, 85.0, 90.0)
const behind = Camera(180.0, 26.0, 104.0)

// Aiming short of the zenith lifts the dome clear of the controls.
const whole_sky = Camera(0.0, 78.0, widest)

pub view Compass() {
  <div class="compass glass" role="group" aria-label="Look">
    <Look label="Sunward" icon={icons.sun} on.click={gaze.look_sunward()}/>
    <Look label="Overhead" icon={icons.arrow_up} on.click={gaze.glide_to(overhead)}/>
    <Look label="Behind" icon={icons.undo_2} on.click={gaze.glide_to(behind)}/>
    <Look label="Whole sky" icon={icons.circle_dot} on.click={gaze.glide_to(whole_sky)}/>
    <Look
      label="Names"
      icon={icons.tag}
      aria-pressed={stage.shows_names}
      on.click={stage.toggle_names()}
    />
  </div>
  <div class="magnifier">
    <Buttons
      can_zoom_in={gaze.camera.field > narrowest}
      can_zoom_out={gaze.camera.field < widest}
      on.zoom={stage.nudge(Motion { x: 0.0, y: 0.0, scale: value })}
    />
  </div>
}

view Look(label: Str, icon: icons.Drawing, ...button) {
  <button class="ghost" ...><Icon name={icon}/>{label}</button>
}
