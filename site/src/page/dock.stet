// The controls for the sun and the clouds.
import icons { Icon }
import ../guide/days { Day }
import ../light/weather { Cloud, gustiest, highest_sun, lowest_sun, thickest }
import ./alone
import ./day
import ./gaze
import ./hunt { Advice }
import ./selection

var is_mixing = false

pub fn close_mixer() { @is_mixing = false }

// Someone who was facing the sun goes on facing it, wherever the new day puts it.
fn choose(preset: Day) {
  was_sunward = gaze.lens.axes.z.angle_to(day.sun) < 40.0 and gaze.camera.field < 150.0
  day.choose(preset.weather())
  if was_sunward { gaze.look_sunward() }
}

pub view Dock() {
  <section
    class="dock"
    class.mixing={@is_mixing}
    class.crowded={selection.current is not none}
    class.captioned={alone.filter is not none}
    aria-label="Weather"
  >
    if not @is_mixing { <Advice/> }
    <div class="glass">
      if @is_mixing { <Mixer/> }
      <div class="days" role="group" aria-label="Days">
        for preset in Day.all {
          <button class="ghost small" aria-pressed={day.preset == preset} on.click={choose(preset)}>
            {preset.title}
          </button>
        }
      </div>
      <div class="sun">
        <Icon name={icons.sun}/>
        <input
          type="range"
          aria-label="Sun height"
          min={lowest_sun}
          max={highest_sun}
          step="0.5"
          value={day.weather.sun_height}
          on.input={day.set_sun_height(value)}
        />
        <span class="height">"{day.weather.sun_height}°"</span>
        <button class="small" aria-expanded={@is_mixing} on.click={@is_mixing = not @is_mixing}>
          <Icon name={if @is_mixing { icons.chevron_down } else { icons.cloud }}/>"Mix clouds"
        </button>
      </div>
    </div>
  </section>
}

view Mixer() {
  <div class="mixer">
    for cloud in Cloud.all {
      <label>
        <span>{cloud.title}<small>{cloud.habit}</small></span>
        <input
          type="range"
          aria-label={cloud.title}
          min="0"
          max={thickest}
          value={day.weather.amount(cloud)}
          on.input={day.set_amount(cloud, value)}
        />
      </label>
    }
    <label>
      <span>"Gusts"<small>"Tip crystals and blur arcs"</small></span>
      <input
        type="range"
        aria-label="Gusts"
        min="1"
        max={gustiest}
        value={day.weather.wobble}
        on.input={day.set_wobble(value)}
      />
    </label>
  </div>
}
