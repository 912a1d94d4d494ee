// The spot that the viewer has selected, and what its light turned out to be.
import ../dome/progress { full_exposure }
import ../dome/spot { Spot, least_radius, most_radius }
import ../guide/book { Sighting }
import ../guide/link_find { Find }
import ../light/filter { Filter, with_ray }
import ../light/ray { Ray }
import ../light/strand { Strand, fair_exposure, least_rays, least_share }
import ../light/weather { Weather }
import ../scene/camera { Point }
import ../scene/painter { in_sky }
import ./alone
import ./day
import ./field_book
import ./gaze

// A spot reaches this many pixels from the pointer, as nearly as its limits allow.
const reach = 7.0

// It's settled once no row is waiting for its verdict. The sky had `rays` rays when it was first
// read. If no row is chosen, none of the first `searched` rays has brought the lone light here.
pub data Selection {
  weather: Weather,
  spot: Spot,
  strands: List<Strand> = [],
  chosen: Int? = none,
  rays: Int = 0,
  searched: Int = 0,
  is_settled: Bool = false,
  is_new_page: Bool = false,
}

var latest: Selection? = none

// A selection means nothing under another sky.
pub live current: Selection? = if @latest?.weather == day.weather { @latest } else { none }

// A link's find that hasn't appeared yet.
data Awaited { weather: Weather, find: Find }

var sent: Awaited? = none
live awaited: Awaited? = if @sent?.weather == day.weather { @sent } else { none }
pub live is_awaiting_find = @awaited is not none

// A find never takes the place of something that the viewer has selected.
tested claim if @is_awaiting_find { @current is none and alone.filter is none }

// While a light is shown alone, the ray in the inspector is one of its own.
tested claim if alone.filter is some(filter) and @current is some(it) and it.chosen is some(row) {
  filter.shows(it.strands[row].ray)
}

// What a spot needs before the lone light's row can be chosen, while more rays could still bring
// it. The full sky has the rows, but keeps only one ray for each, which may be of another route.
type Lack = row | ray

live lack: Lack? = if alone.filter is some(filter)
    and @current is some(it)
    and it.chosen is none
    and not it.strands.is_empty()
    and it.searched < full_exposure {
  if it.strands.any(strand => filter.is_part_of(strand)) { :ray } else { :row }
} else {
  none
}

pub live unread: Spot? = if @current?.is_settled == false or @lack == :row {
  @current?.spot
} else {
  @awaited?.find.spot()
}

pub live lacking_ray: Spot? = if @lack == :ray { @current?.spot } else { none }

task forget_stale {
  run while @latest is not none and @current is none

  clear()
}

task drop_stale_find {
  run while @sent is not none and @awaited is none

  @sent = none
}

// Ends the selection. If there's a find, it's selected once the day's sky shows it.
pub fn await_find(find: Find?) {
  clear()
  @sent = find.map(it => Awaited { weather: day.weather, find: it })
}

pub fn chosen_find() -> Find? {
  shown = try @current
  Find(shown.spot, shown.strands[try shown.chosen])
}

// `marks` are the points of labels and hints. One that's within reach is read just as the survey
// read it, since in a wider spot its arc might be drowned.
pub fn select_at(point: Point, marks: [Point]) {
  nearest = marks.min_by(mark => mark.distance_to(point))
  if nearest is some(mark) and mark.distance_to(point) <= reach {
    select(mark, least_radius)
  } else {
    select(point, (reach / gaze.lens.pixels_per_degree()).clamp(least_radius, most_radius))
  }
}

fn select(point: Point, radius: F64) {
  spot = Spot { direction: in_sky(gaze.lens.direction(point)), radius }
  (@latest, @sent) = (Selection { weather: day.weather, spot }, none)
}

pub fn clear() { @latest = none }

// Takes the worker's answer, unless the viewer has moved on, or more rays could still change it.
// After a fair exposure it's judged as it stands, however few rays have reached the spot.
pub fn receive(weather: Weather, spot: Spot, strands: List<Strand>, rays: Int) {
  if weather != day.weather or @unread != spot { return }
  if @current is some(shown) and not shown.strands.is_empty() {
    return reconsider(shown, strands, rays)
  }

  is_in_doubt = strands.is_empty()
    or strands.any(strand => strand.share >= least_share and strand.rays < least_rays)
  if is_in_doubt and rays < fair_exposure { return }
  first = Selection { weather, spot, strands, rays, is_settled: not strands.any(is_waiting) }
  if @awaited is some(it) { return show_find(it.find, first) }
  @latest = first
  if alone.filter is none { take_row(0) } else { seek_row(rays) }
}

// A find waits for the sender's verdict, but has to make do with that of the finished sky.
fn show_find(find: Find, reading: Selection) {
  if not find.is_seen_in(reading.strands) and reading.rays < full_exposure { return }
  (@latest, @sent) = (reading, none)
  if find.row_in(reading.strands) is some(row) { take_row(row) }
  gaze.keep_in_view(reading.spot)
}

// Each row stays in its place, even if the later reading ranks them differently.
fn reconsider(shown: Selection, later: [Strand], rays: Int) {
  var strands = shown.strands.map(strand => strand.reconsidered(later))
  if @lack == :row and alone.filter is some(filter) {
    strands += later.filter(strand => filter.is_part_of(strand))
  }

  @latest = Selection { ..shown, strands, is_settled: not strands.any(is_waiting) }
  row = shown.chosen else return seek_row(rays)
  if is_waiting(shown.strands[row]) { take_row(row) }
}

fn is_waiting(strand: Strand) -> Bool { strand.verdict() == :waiting }

// Chooses the lone light's row, if the full sky's first `rays` rays have given it one of its own.
fn seek_row(rays: Int) {
  (filter, shown) = (alone.filter else return, @current else return)
  if shown.strands.find_where(strand => filter.shows(strand.ray)) is some(row) {
    take_row(row)
  } else if @lack == :row {
    @latest = Selection { ..shown, searched: rays }
  }
}

// Takes what the lone light's worker has found at a spot, among its first `rays` rays.
pub fn receive_ray(weather: Weather, spot: Spot, found: Ray?, rays: Int) {
  shown = @current else return
  if weather != day.weather or @lacking_ray != spot { return }
  if found is some(ray) {
    @latest = Selection { ..shown, strands: with_ray(shown.strands, ray) }
    seek_row(rays)
  } else {
    @latest = Selection { ..shown, searched: max(shown.searched, rays) }
  }
}

// If a light is shown alone, another row's takes its place.
pub fn choose(index: Int) {
  shown = @current else return
  strand = shown.strands.get(index) else return
  if alone.filter is not none and shown.chosen != index {
    alone.show(Filter.for_source_of(strand.ray), strand.ray)
  }

  take_row(index)
}

fn take_row(index: Int) {
  shown = @current else return
  strand = shown.strands.get(index) else return
  is_new_page = field_book.record(Sighting { weather: shown.weather, strand, spot: shown.spot })
  @latest = Selection { ..shown, chosen: index, is_new_page }
}

// Goes back to the day and the place of a sighting, and shows the same ray.
pub fn revisit(sighting: Sighting) {
  spot = sighting.spot else Spot { direction: sighting.strand.ray.seen_at(), radius: least_radius }

  alone.show_all()
  day.choose(sighting.weather)
  gaze.inspect(spot)
  @latest = Selection {
    weather: sighting.weather,
    spot,
    strands: [sighting.strand],
    chosen: 0,
    is_settled: true,
  }

  @sent = none
}
