// Puts the viewer's sky in a link, and opens the sky that the page's address holds.
import ../guide/link { Link }
import ../guide/link_find { Find }
import ./alone
import ./awaited_find
import ./day
import ./dock
import ./gaze
import ./masthead
import ./selection

const usual_sky = Link { weather: day.usual_weather, sun_bearing: 0.0, camera: gaze.opening_view }

pub var is_unreadable = false

pub fn dismiss_unreadable() { @is_unreadable = false }

pub fn this_sky() -> Link {
  Link {
    weather: day.weather,
    sun_bearing: day.sun_bearing,
    camera: gaze.camera,
    find: chosen_find(),
  }
}

fn chosen_find() -> Find? {
  shown = try selection.current
  Find(shown.spot, shown.strands[try shown.chosen])
}

// The browser reports a pasted link in this way even if the address already had it.
task follow_address {
  loop {
    open(Window.address().cut('#').1 else "")
    await Window.wait_for(["popstate"])
  }
}

fn open(fragment: Str) {
  sent = link.from_fragment(fragment)
  @is_unreadable = sent is none and not fragment.is_empty()

  // The message goes where the mixer would be.
  if @is_unreadable { dock.close_mixer() }
  show(sent else usual_sky)
}

fn show(sky: Link) {
  masthead.close_book()
  alone.show_all()
  day.choose(sky.weather)
  day.set_sun_bearing(sky.sun_bearing)
  gaze.jump_to(sky.camera)
  awaited_find.begin(sky.find)
}
