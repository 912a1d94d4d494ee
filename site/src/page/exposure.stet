// Keeps a worker tracing the day's sky, and holds its latest picture.
import worker
import ../dome/picture { Picture, dark }
import ../dome/progress { Progress, full_exposure }
import ../dome/sky { Sky }
import ../guide/reading { Reading }
import ../light/arcs { Arc }
import ../light/strand { fair_exposure }
import ../light/vector { Vector }
import ./awaited_find
import ./day
import ./lone_search
import ./selection

pub var picture: Picture = dark
pub var has_failed = false

// This counts the pictures, which are too large to compare at every frame.
pub var edition = 0

var traced = day.weather
var so_far = Progress()
var surveyed = Map<Arc, Vector>()

pub live rays = @so_far.rays
pub live is_complete = @traced == day.weather and @rays >= full_exposure

// The arcs that the latest survey of the day's sky could name, and where.
pub live spots = if @traced == day.weather { @surveyed } else { Map<Arc, Vector>() }

// The spot that's to be read next. At most one is wanted at a time.
live unread = selection.unsettled else lone_search.lacking_row else awaited_find.spot

task trace_sky {
  first = @traced
  var kept = await worker.keep(() => Sky(first)) else {
    @has_failed = true
    return
  }

  loop {
    await until not @is_complete or @unread is not none
    if @traced != day.weather { await start_over(edit kept) }
    await read_spot(edit kept)
    await trace_batch(edit kept)
  }
}

fn read_spot(edit kept: worker.Kept<Sky>) {
  spot = @unread else return
  if day.weather != @traced { return }
  strands = await kept.run(sky => sky.strands_at(spot.direction, spot.radius))
  reading = Reading { weather: @traced, spot, strands, rays: @rays }
  selection.receive(reading)
  lone_search.receive(reading)
  awaited_find.receive(reading)
}

fn start_over(edit kept: worker.Kept<Sky>) {
  weather = day.weather
  (@traced, @so_far) = (weather, Progress())
  @surveyed = Map()
  await kept.run((edit sky) => sky.start_over(weather))
}

fn trace_batch(edit kept: worker.Kept<Sky>) {
  next = @so_far.after_batch() else return
  (count, is_due) = (next.rays - @rays, next.is_developed())

  // When the early limits end, labels and hints don't wait for the next picture.
  needs_survey = is_due or @rays < fair_exposure <= next.rays
  (developed, survey) = await kept.run((edit sky) => {
    sky.gather(count)
    latest = if is_due { some(sky.picture()) } else { none }
    (latest, if needs_survey { some(sky.survey(is_extra: not is_due)) } else { none })
  })

  @so_far = next
  if survey is some(found) { @surveyed = found }
  @picture = developed else return
  @edition += 1
}
