// Keeps a worker tracing the day's sky, and holds its latest picture.
import worker
import ../dome/picture { Picture, dark }
import ../dome/sky { Sky }
import ../light/arcs { Arc }
import ../light/vector { Vector }
import ./day
import ./selection

pub const full_exposure = 20_000_000

// After this many rays, a spot is judged as it stands, however few of them have reached it.
const fair_exposure = 3_000_000

// The first batch is small, so that the sky follows a moving sun. None is so large that the viewer
// has to wait for it.
const least_batch = 60_000
const most_batch = 200_000

pub var picture: Picture = dark
pub var rays = 0
pub var has_failed = false

// This counts the pictures, which are too large to compare at every frame.
pub var edition = 0

var traced = day.weather
var rays_in_picture = 0
var surveyed = Map<Arc, Vector>()

pub live is_complete = @traced == day.weather and @rays >= full_exposure

// The arcs that can be named in the day's sky so far, and where.
pub live spots = if @traced == day.weather { @surveyed } else { Map<Arc, Vector>() }
pub live is_fair = @traced == day.weather and @rays >= fair_exposure

task trace_sky {
  first = @traced
  var kept = await worker.keep(() => Sky(first)) else {
    @has_failed = true
    return
  }

  loop {
    await until not @is_complete or selection.unread is not none
    if @traced != day.weather { await start_over(edit kept) }
    await read_selection(edit kept)
    if @rays < full_exposure { await trace_batch(edit kept) }
  }
}

fn read_selection(edit kept: worker.Kept<Sky>) {
  spot = selection.unread else return
  if spot.weather != @traced { return }
  strands = await kept.run(sky => sky.strands_at(spot.direction, spot.radius))
  selection.receive(spot, strands, @rays >= fair_exposure)
}

fn start_over(edit kept: worker.Kept<Sky>) {
  weather = day.weather
  (@traced, @rays, @rays_in_picture) = (weather, 0, 0)
  @surveyed = Map()
  await kept.run((edit sky) => sky.start_over(weather))
}

fn trace_batch(edit kept: worker.Kept<Sky>) {
  count = min(@rays.clamp(least_batch, most_batch), full_exposure - @rays)
  total = @rays + count

  // Developing takes time, and a few more rays make no difference that anyone would see.
  is_due = 5 * total >= 6 * @rays_in_picture or total == full_exposure
  developed = await kept.run((edit sky) => {
    sky.gather(count)
    if is_due { some((sky.picture(), sky.survey())) } else { none }
  })

  @rays = total
  (latest, survey) = developed else return
  (@picture, @surveyed, @rays_in_picture) = (latest, survey, total)
  @edition += 1
}
