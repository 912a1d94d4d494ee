// The light that's shown alone, if any. It has a worker of its own, so the full sky goes on as if
// it weren't there.
import worker
import ../dome/progress { Progress, full_exposure }
import ../dome/solo { Portrait, Solo }
import ../light/filter { Filter }
import ../light/ray { Ray }
import ../light/weather { Weather }
import ./day
import ./lone_search

// The viewer started from this ray, in this weather.
pub data Showing { filter: Filter, ray: Ray, weather: Weather }

pub var showing: Showing? = none
pub live filter = @showing.map(it => it.filter)

pub var portrait: Portrait? = none
pub var is_missing = false
pub var has_failed = false

// This counts the portraits, which are too large to compare at every frame.
pub var edition = 0

var traced = day.weather
var so_far = Progress()

pub live is_complete = @traced == day.weather and @so_far.rays >= full_exposure

pub fn show(chosen: Filter, ray: Ray) {
  @showing = Showing { filter: chosen, ray, weather: day.weather }
}

pub fn show_all() { @showing = none }

task trace_light {
  run while @filter is not none
  restart on @filter

  (chosen, first) = (@filter else return, day.weather)
  (@traced, @so_far, @has_failed) = (first, Progress(), false)
  hang(none, is_missing: false)
  var kept = await worker.keep(() => Solo(first, chosen)) else {
    @has_failed = true
    return
  }

  loop {
    await until not @is_complete or lone_search.lacking_ray is not none
    if @traced != day.weather { await start_over(edit kept) }
    await find_ray(edit kept)
    await trace_batch(edit kept)
  }
}

fn find_ray(edit kept: worker.Kept<Solo>) {
  spot = lone_search.lacking_ray else return
  if day.weather != @traced { return }
  ray = await kept.run(solo => solo.ray_at(spot.direction, spot.radius))
  lone_search.receive_ray(@traced, spot, ray, @so_far.rays)
}

fn start_over(edit kept: worker.Kept<Solo>) {
  weather = day.weather
  (@traced, @so_far) = (weather, Progress())
  await kept.run((edit solo) => solo.start_over(weather))
}

fn trace_batch(edit kept: worker.Kept<Solo>) {
  next = @so_far.after_batch() else return
  (count, is_due) = (next.rays - @so_far.rays, next.is_developed())
  latest = await kept.run((edit solo) => {
    solo.gather(count)
    if is_due { solo.portrait() } else { none }
  })

  @so_far = next
  if not is_due { return }

  // The sky that the viewer started from has her ray, even if the tracing hasn't come to it again.
  is_expected = @showing?.weather == @traced and next.rays < full_exposure
  hang(latest, is_missing: latest is none and not is_expected)
}

fn hang(latest: Portrait?, is_missing: Bool) {
  (@portrait, @is_missing) = (latest, is_missing)
  @edition += 1
}
