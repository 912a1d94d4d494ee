// Where the viewer is looking.
import ../scene/camera { Camera }

pub var camera = Camera(0.0, 27.0, 96.0)
pub var window_size = Window.size()

task follow_window {
  loop {
    await Window.wait_for(["resize"])
    @window_size = Window.size()
  }
}
