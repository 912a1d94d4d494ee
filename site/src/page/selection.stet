// The spot that the viewer has selected, and what its light turned out to be.
import ../dome/sky { least_radius, most_radius }
import ../guide/book { Sighting }
import ../light/strand { Strand, least_rays, least_share }
import ../light/vector { Vector }
import ../light/weather { Weather }
import ../scene/camera { Point }
import ../scene/painter { in_sky }
import ./alone
import ./day
import ./finds
import ./gaze

// A spot reaches this many pixels from the pointer, as nearly as its limits allow.
const reach = 7.0

pub data Spot { weather: Weather, direction: Vector, radius: F64 }

// It's settled once there's no use in reading the spot again.
pub data Selection {
  spot: Spot,
  strands: List<Strand> = [],
  chosen: Int = 0,
  is_settled: Bool = false,
  is_new_find: Bool = false,
}

var latest: Selection? = none

// A selection means nothing under another sky.
pub live current: Selection? = if @latest?.spot.weather == day.weather { @latest } else { none }
pub live unread: Spot? = if @current is some(it) and not it.is_settled { it.spot } else { none }

task forget_stale {
  run while @latest is not none and @current is none

  clear()
}

// `marks` are the points of labels and hints. One that's within reach is read just as the survey
// read it, since in a wider spot its arc might be drowned.
pub fn select_at(point: Point, marks: [Point]) {
  nearest = marks.min_by(mark => mark.distance_to(point))
  if nearest is some(mark) and mark.distance_to(point) <= reach {
    select(mark, least_radius)
  } else {
    select(point, (reach / gaze.lens.pixels_per_degree()).clamp(least_radius, most_radius))
  }
}

fn select(point: Point, radius: F64) {
  spot = Spot { weather: day.weather, direction: in_sky(gaze.lens.direction(point)), radius }
  @latest = Selection { spot }
}

pub fn clear() { @latest = none }

// Takes the worker's answer, unless the viewer has moved on, or more rays could still change it.
// One that `is_final` is judged as it stands, however few rays have reached the spot.
pub fn receive(spot: Spot, strands: List<Strand>, is_final: Bool) {
  if @unread != spot { return }
  if @current is some(shown) and not shown.strands.is_empty() { return reconsider(shown, strands) }
  is_in_doubt = strands.is_empty()
    or strands.any(strand => strand.share >= least_share and strand.rays < least_rays)
  if is_in_doubt and not is_final { return }
  @latest = Selection { spot, strands, is_settled: not strands.any(is_waiting) }
  choose(0)
}

// Each row stays in its place, even if the later reading ranks them differently.
fn reconsider(shown: Selection, later: [Strand]) {
  strands = shown.strands.map(strand => strand.reconsidered(later))
  @latest = Selection { ..shown, strands, is_settled: not strands.any(is_waiting) }
  if is_waiting(shown.strands[shown.chosen]) { choose(shown.chosen) }
}

fn is_waiting(strand: Strand) -> Bool { strand.verdict() == :waiting }

pub fn choose(index: Int) {
  shown = @current else return
  strand = shown.strands.get(index) else return
  is_new_find = finds.record(Sighting { weather: shown.spot.weather, strand })
  @latest = Selection { ..shown, chosen: index, is_new_find }
}

// Goes back to the day and the place of a sighting, and shows the same ray.
pub fn revisit(sighting: Sighting) {
  spot = Spot {
    weather: sighting.weather,
    direction: sighting.strand.ray.seen_at(),
    radius: least_radius,
  }

  alone.show_all()
  day.choose(spot.weather)
  gaze.inspect(spot.direction)
  @latest = Selection { spot, strands: [sighting.strand], is_settled: true }
}
