// Helps the viewer to find the arcs that she hasn't got yet.
import ../guide/hunting { best_weather }
import ../light/arcs { Arc }
import ../light/vector { Vector }
import ../light/weather { Weather }
import ../scene/camera { Camera }
import ./alone
import ./day
import ./exposure
import ./field_book
import ./gaze
import ./selection

// A hint comes from the survey, and goes if more rays show that its arc is too faint after all.
pub data Quarry { arc: Arc, weather: Weather, is_hint: Bool = false, is_pointed_out: Bool = false }

pub var quarry: Quarry? = none

// The view that "Show me" last turned to.
var shown_view: Camera? = none

// She's sent after an arc only where it can be named, or on the day that's known to bring it.
tested claim if @quarry is some(it) {
  exposure.spots.has(it.arc) or day.weather == best_weather(it.arc)
}

pub live missing = exposure.spots.keys().filter(arc => not field_book.pages.has(arc))

pub live pointed_out: Vector? = if @quarry is some(it) and it.is_pointed_out {
  exposure.spots.get(it.arc)
} else {
  none
}

task call_off {
  run while @quarry is some(it)
    and (it.weather != day.weather
      or field_book.pages.has(it.arc)
      or (it.is_hint and not exposure.spots.has(it.arc)))

  @quarry = none
}

// Brings on the right weather, and leaves the finding to the viewer.
pub fn begin(arc: Arc) {
  selection.clear()
  alone.show_all()
  day.choose(best_weather(arc))
  gaze.look_sunward()
  @quarry = Quarry { arc, weather: day.weather }
}

pub fn give_hint(arc: Arc) {
  @quarry = Quarry { arc, weather: day.weather, is_hint: true }
}

pub fn point_out() {
  selection.clear()
  alone.show_all()
  if edit @quarry is some(it) { it.is_pointed_out = true }
  turn_to_ring()
}

action turn_to_ring() {
  restart if running

  // The dock may first have to make room.
  await next_draw()
  goal = gaze.view_of_beacon(@pointed_out else return)
  gaze.glide_to(goal)
  @shown_view = goal
}

// A later survey can move the ring. The view goes with it, unless the viewer has moved on.
task follow_ring {
  restart on @pointed_out, gaze.window_size

  if @shown_view == gaze.destination and selection.current is none { turn_to_ring() }
}
