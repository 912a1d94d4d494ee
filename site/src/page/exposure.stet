// Keeps a worker tracing the day's sky, and holds its latest picture.
import worker
import ../dome/picture { Picture, dark }
import ../dome/sky { Sky }
import ../guide/reading { Reading }
import ../light/arcs { Arc }
import ../light/strand { fair_exposure }
import ../light/vector { Vector }
import ./awaited_find
import ./lone_search
import ./selection
import ./tracing { tracing }

pub var picture: Picture = dark
pub var has_failed = false
var surveyed = Map<Arc, Vector>()

live traced = tracing()
pub live edition = @traced.edition
pub live rays = @traced.rays
pub live is_complete = @traced.is_complete

// The arcs that the latest survey of the day's sky could name, and where.
pub live spots = if @traced.is_stale { Map<Arc, Vector>() } else { @surveyed }

// The spot that's to be read next. At most one is wanted at a time.
live unread = selection.unsettled else lone_search.lacking_row else awaited_find.spot

task trace_sky {
  first = @traced.weather
  var kept = await worker.keep(() => Sky(first)) else {
    @has_failed = true
    return
  }

  loop {
    await until not @is_complete or @unread is not none
    if @traced.is_stale {
      weather = @traced.start_over()
      @surveyed = Map()
      await kept.run((edit sky) => sky.start_over(weather))
    }

    await read_spot(edit kept)
    await expose(edit kept)
  }
}

fn read_spot(edit kept: worker.Kept<Sky>) {
  spot = @unread else return
  if @traced.is_stale { return }
  strands = await kept.run(sky => sky.strands_at(spot.direction, spot.radius))
  reading = Reading { weather: @traced.weather, spot, strands, rays: @rays }
  selection.receive(reading)
  lone_search.receive(reading)
  awaited_find.receive(reading)
}

fn expose(edit kept: worker.Kept<Sky>) {
  (developed, survey) = await @traced.trace_batch(edit kept, (edit sky, batch) => {
    sky.gather(batch.count)
    latest = if batch.is_due { some(sky.picture()) } else { none }

    // When the early limits end, labels and hints don't wait for the next picture.
    needs_survey = batch.is_due or batch.rays - batch.count < fair_exposure <= batch.rays
    (latest, if needs_survey { some(sky.survey(is_extra: not batch.is_due)) } else { none })
  }) else return

  if survey is some(found) { @surveyed = found }
  @picture = developed else return
  @traced.count_picture()
}
