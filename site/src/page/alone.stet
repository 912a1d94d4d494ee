// The light that's shown alone, if any. It has a worker of its own, so the full sky goes on as if
// it weren't there.
import worker
import ../dome/progress { full_exposure }
import ../dome/solo { Portrait, Solo }
import ../light/filter { Filter }
import ../light/ray { Ray }
import ../light/weather { Weather }
import ./day
import ./lone_search
import ./tracing { tracing }

// The viewer started from this ray, in this weather.
pub data Showing { filter: Filter, ray: Ray, weather: Weather }

pub var showing: Showing? = none
pub live filter = @showing.map(it => it.filter)

pub var portrait: Portrait? = none
pub var is_missing = false
pub var has_failed = false

live traced = tracing()
pub live edition = @traced.edition
pub live is_complete = @traced.is_complete

pub fn show(chosen: Filter, ray: Ray) {
  @showing = Showing { filter: chosen, ray, weather: day.weather }
}

pub fn show_all() { @showing = none }

task trace_light {
  run while @filter is not none
  restart on @filter

  (chosen, first) = (@filter else return, @traced.start_over())
  @has_failed = false
  hang(none, is_missing: false)
  var kept = await worker.keep(() => Solo(first, chosen)) else {
    @has_failed = true
    return
  }

  loop {
    await until not @is_complete or lone_search.lacking_ray is not none
    if @traced.is_stale {
      weather = @traced.start_over()
      await kept.run((edit solo) => solo.start_over(weather))
    }

    await find_ray(edit kept)
    await expose(edit kept)
  }
}

fn find_ray(edit kept: worker.Kept<Solo>) {
  spot = lone_search.lacking_ray else return
  if @traced.is_stale { return }
  ray = await kept.run(solo => solo.ray_at(spot.direction, spot.radius))
  lone_search.receive_ray(@traced.weather, spot, ray, @traced.rays)
}

fn expose(edit kept: worker.Kept<Solo>) {
  (is_due, latest) = await @traced.trace_batch(edit kept, (edit solo, batch) => {
    solo.gather(batch.count)
    (batch.is_due, if batch.is_due { solo.portrait() } else { none })
  }) else return

  if not is_due { return }

  // The sky that the viewer started from has her ray, even if the tracing hasn't come to it again.
  is_expected = @showing?.weather == @traced.weather and @traced.rays < full_exposure
  hang(latest, is_missing: latest is none and not is_expected)
}

fn hang(latest: Portrait?, is_missing: Bool) {
  (@portrait, @is_missing) = (latest, is_missing)
  @traced.count_picture()
}
