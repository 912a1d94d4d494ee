// The buttons that turn and magnify the view.
import icons { Icon }
import extra/gestures { Motion }
import extra/zoomable/buttons { Buttons }
import ../scene/camera { Camera, narrowest, widest }
import ./day
import ./gaze
import ./stage

pub view Compass() {
  <div class="compass glass" role="group" aria-label="Look">
    <Look
      label="Sunward"
      icon={icons.sun}
      goal={Camera(0.0, max(day.weather.sun_height, 26.0), 104.0)}
    />
    <Look label="Overhead" icon={icons.arrow_up} goal={Camera(0.0, 85.0, 90.0)}/>
    <Look label="Behind" icon={icons.undo_2} goal={Camera(180.0, 26.0, 104.0)}/>
    <Look label="Whole sky" icon={icons.circle_dot} goal={Camera(0.0, 90.0, widest)}/>
  </div>
  <div class="magnifier">
    <Buttons
      can_zoom_in={gaze.camera.field > narrowest}
      can_zoom_out={gaze.camera.field < widest}
      on.zoom={stage.nudge(Motion { x: 0.0, y: 0.0, scale: value })}
    />
  </div>
}

view Look(label: Str, icon: icons.Drawing, goal: Camera) {
  <button class="ghost" on.click={gaze.glide_to(goal)}><Icon name={icon}/>{label}</button>
}
