// What's said above the weather controls: any warnings, and then one line of advice.
import icons { Icon }
import ../guide/hunting { where_to_look }
import ../light/arcs { Arc }
import ./awaited_find
import ./day
import ./exposure
import ./field_book
import ./hunt
import ./sharing

fn advice() -> Text {
  if exposure.has_failed {
    return "The ray tracer couldn't be loaded. Try reloading the page."
  }

  if day.weather.is_clear() {
    return "With no ice or rain to bend the light, there are no halos."
  }

  if hunt.quarry is some(it) { return "{it.arc.title}: look {where_to_look(it.arc)}." }
  if awaited_find.spot is not none { return "Gathering rays for the find in this link…" }
  if field_book.pages.size == Arc.all.size {
    return "Your field book is full. Now go outside, and look up."
  }

  if not exposure.spots.any((arc, _) => field_book.pages.has(arc)) {
    return day.preset?.tip else "This day is your own. Look overhead and behind you, too."
  }

  if hunt.missing.size > 0 {
    return "This sky has {hunt.missing.size.with_noun("more arc", "more arcs")} for your book."
  }

  // A survey misses low or marginal arcs, so it can't say that she has them all.
  if exposure.is_complete {
    "There are no more hints for this sky. Move the sun, or try another day."
  } else {
    "Fainter arcs may still appear."
  }
}

pub view Messages() {
  if field_book.has_warning {
    <Warning
      text="Some of your field book couldn't be confirmed, and is set aside."
      on.dismiss={field_book.dismiss_warning()}
    />
  }

  if sharing.is_unreadable {
    <Warning text="This link couldn't be read." on.dismiss={sharing.dismiss_unreadable()}/>
  }

  <Advice/>
}

view Advice() {
  fn give_hint(arc: Arc) {
    hunt.give_hint(arc)
    Window.focus("show-me")
  }

  // This also gets the focus from "Show me", if its hint is taken back.
  <p id="advice" class="advice glass" tabindex="-1">
    <span>{advice()}</span>
    if hunt.quarry is some(it) {
      if exposure.spots.has(it.arc) {
        <button id="show-me" class="ghost small" on.click={hunt.point_out()}>
          <Icon name={icons.locate_fixed}/>"Show me"
        </button>
      }
    } else if hunt.missing.first() is some(arc) {
      <button class="ghost small" on.click={give_hint(arc)}>
        <Icon name={icons.lightbulb}/>"Hint"
      </button>
    }
  </p>
}

view Warning(text: Str, on.dismiss) {
  fn dismiss() {
    on.dismiss()
    Window.focus("advice")
  }

  <p class="advice glass">
    <span role="alert">{text}</span>
    <button class="ghost small" on.click={dismiss()}>"OK"</button>
  </p>
}
