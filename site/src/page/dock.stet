// The controls for the sun and the clouds.
import browser
import icons { Icon }
import ../guide/days { Day }
import ../light/weather { Cloud, gustiest, highest_sun, lowest_sun, thickest }
import ./alone
import ./day
import ./gaze
import ./hunt
import ./messages { Messages }
import ./selection

var is_mixing = false

// All that decides where the sliders are.
data Layout { is_mixing: Bool, is_crowded: Bool, is_captioned: Bool, is_pointing: Bool }

// The layout waits while any pointer is on a slider, since one that moved would take another value.
data SliderHold { layout: Layout, pointers: List<Int> }

var slider_hold: SliderHold? = none

live layout = @slider_hold?.layout else Layout {
  is_mixing: @is_mixing,
  is_crowded: selection.current is not none,
  is_captioned: alone.filter is not none,
  is_pointing: hunt.pointed_out is not none and not @is_mixing,
}

fn take_hold(event: PointerEvent) {
  if event.button != 0 { return }
  @slider_hold = SliderHold {
    layout: @layout,
    pointers: (@slider_hold?.pointers else []) + [event.id],
  }
}

fn let_go(pointer: Int) {
  held = @slider_hold else return
  pointers = held.pointers.filter(other => other != pointer)
  @slider_hold = if pointers.is_empty() { none } else { SliderHold { ..held, pointers } }
}

// A pointer may be anywhere by the time that it's lifted.
fn watch_pointers() {
  window.on_pointerup(event => let_go(event.pointer_id))
  window.on_pointercancel(event => let_go(event.pointer_id))
}

pub fn close_mixer() { @is_mixing = false }

// Someone who was facing the sun goes on facing it, wherever the new day puts it.
fn choose(preset: Day) {
  was_sunward = gaze.lens.axes.z.angle_to(day.sun) < 40.0 and gaze.camera.field < 150.0
  day.choose(preset.weather())
  if was_sunward { gaze.look_sunward() }
}

pub view Dock() {
  <section
    class="dock"
    class.mixing={@layout.is_mixing}
    class.crowded={@layout.is_crowded}
    class.captioned={@layout.is_captioned}
    class.pointing={@layout.is_pointing}
    aria-label="Weather"
    on.mount={watch_pointers()}
  >
    if not @layout.is_mixing { <div class="messages"><Messages/></div> }
    <div class="glass">
      if @layout.is_mixing { <Mixer/> }
      <div class="days" role="group" aria-label="Days">
        for preset in Day.all {
          <button class="ghost small" aria-pressed={day.preset == preset} on.click={choose(preset)}>
            {preset.title}
          </button>
        }
      </div>
      <div class="sun">
        <Icon name={icons.sun}/>
        <input
          type="range"
          aria-label="Sun height"
          min={lowest_sun}
          max={highest_sun}
          step="0.5"
          value={day.weather.sun_height}
          on.pointerdown={take_hold(event)}
          on.input={day.set_sun_height(value)}
        />
        <span class="height">"{day.weather.sun_height}°"</span>
        <button class="small" aria-expanded={@is_mixing} on.click={@is_mixing = not @is_mixing}>
          <Icon name={if @is_mixing { icons.chevron_down } else { icons.cloud }}/>"Mix clouds"
        </button>
      </div>
    </div>
  </section>
}

view Mixer() {
  <div class="mixer">
    for cloud in Cloud.all {
      <label>
        <span>{cloud.title}<small>{cloud.habit}</small></span>
        <input
          type="range"
          aria-label={cloud.title}
          min="0"
          max={thickest}
          value={day.weather.amount(cloud)}
          on.pointerdown={take_hold(event)}
          on.input={day.set_amount(cloud, value)}
        />
      </label>
    }
    <label>
      <span>"Gusts"<small>"Tip crystals and blur arcs"</small></span>
      <input
        type="range"
        aria-label="Gusts"
        min="1"
        max={gustiest}
        value={day.weather.wobble}
        on.pointerdown={take_hold(event)}
        on.input={day.set_wobble(value)}
      />
    </label>
  </div>
}
