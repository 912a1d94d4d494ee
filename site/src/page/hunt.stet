// Helps the viewer to find the arcs that she hasn't got yet.
import icons { Icon }
import ../guide/hunting { best_weather, where_to_look }
import ../light/arcs { Arc }
import ../light/vector { Vector }
import ../light/weather { Weather }
import ../scene/camera { Camera }
import ./alone
import ./day
import ./exposure
import ./field_book
import ./gaze
import ./selection
import ./sharing

// A hint comes from the survey, and goes if more rays show that its arc is too faint after all.
data Quarry { arc: Arc, weather: Weather, is_hint: Bool = false, is_pointed_out: Bool = false }

var quarry: Quarry? = none

// The view that "Show me" last turned to.
var shown_view: Camera? = none

// She's sent after an arc only where it can be named, or on the day that's known to bring it.
tested claim if @quarry is some(it) {
  exposure.spots.has(it.arc) or day.weather == best_weather(it.arc)
}

live missing = exposure.spots.keys().filter(arc => not field_book.pages.has(arc))

pub live found_spots =
  exposure.spots.map((arc, spot) => (arc, spot)).filter(((arc, _)) => field_book.pages.has(arc))

pub live pointed_out: Vector? = if @quarry is some(it) and it.is_pointed_out {
  exposure.spots.get(it.arc)
} else {
  none
}

task call_off {
  run while @quarry is some(it)
    and (it.weather != day.weather
      or field_book.pages.has(it.arc)
      or (it.is_hint and not exposure.spots.has(it.arc)))

  @quarry = none
}

// Brings on the right weather, and leaves the finding to the viewer.
pub fn begin(arc: Arc) {
  selection.clear()
  alone.show_all()
  day.choose(best_weather(arc))
  gaze.look_sunward()
  @quarry = Quarry { arc, weather: day.weather }
}

fn give_hint(arc: Arc) {
  @quarry = Quarry { arc, weather: day.weather, is_hint: true }
  Window.focus("show-me")
}

fn point_out() {
  selection.clear()
  alone.show_all()
  if edit @quarry is some(it) { it.is_pointed_out = true }
  turn_to_ring()
}

action turn_to_ring() {
  restart if running

  // The dock may first have to make room.
  await next_draw()
  goal = gaze.view_of_beacon(@pointed_out else return)
  gaze.glide_to(goal)
  @shown_view = goal
}

// A later survey can move the ring. The view goes with it, unless the viewer has moved on.
task follow_ring {
  restart on @pointed_out, gaze.window_size

  if @shown_view == gaze.destination and selection.current is none { turn_to_ring() }
}

fn advice() -> Text {
  if exposure.has_failed {
    return "The ray tracer couldn't be loaded. Try reloading the page."
  }

  if day.weather.is_clear() {
    return "With no ice or rain to bend the light, there are no halos."
  }

  if @quarry is some(it) { return "{it.arc.title}: look {where_to_look(it.arc)}." }
  if selection.is_awaiting_find { return "Gathering rays for the find in this link…" }
  if field_book.pages.size == Arc.all.size {
    return "Your field book is full. Now go outside, and look up."
  }

  if @found_spots.is_empty() {
    return day.preset?.tip else "This day is your own. Look overhead and behind you, too."
  }

  if @missing.size > 0 {
    return "This sky has {@missing.size.with_noun("more arc", "more arcs")} for your book."
  }

  // A survey misses low or marginal arcs, so it can't say that she has them all.
  if exposure.is_complete {
    "There are no more hints for this sky. Move the sun, or try another day."
  } else {
    "Fainter arcs may still appear."
  }
}

pub view Advice() {
  if field_book.has_warning {
    <Warning
      text="Some of your field book couldn't be confirmed, and is set aside."
      on.dismiss={field_book.dismiss_warning()}
    />
  }

  if sharing.is_unreadable {
    <Warning text="This link couldn't be read." on.dismiss={sharing.dismiss_unreadable()}/>
  }

  // This also gets the focus from "Show me", if its hint is taken back.
  <p id="advice" class="advice glass" tabindex="-1">
    <span>{advice()}</span>
    if @quarry is some(it) {
      if exposure.spots.has(it.arc) {
        <button id="show-me" class="ghost small" on.click={point_out()}>
          <Icon name={icons.locate_fixed}/>"Show me"
        </button>
      }
    } else if @missing.first() is some(arc) {
      <button class="ghost small" on.click={give_hint(arc)}>
        <Icon name={icons.lightbulb}/>"Hint"
      </button>
    }
  </p>
}

view Warning(text: Str, on.dismiss) {
  fn dismiss() {
    on.dismiss()
    Window.focus("advice")
  }

  <p class="advice glass">
    <span role="alert">{text}</span>
    <button class="ghost small" on.click={dismiss()}>"OK"</button>
  </p>
}
