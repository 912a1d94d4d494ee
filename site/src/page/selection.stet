// The spot that the viewer has selected, and what its light turned out to be.
import ../dome/spot { Spot, least_radius, most_radius }
import ../guide/book { Sighting }
import ../guide/reading { Reading, Selection, State }
import ../light/filter { Filter }
import ../scene/camera { Point }
import ../scene/painter { in_sky }
import ./alone
import ./awaited_find
import ./day
import ./field_book
import ./gaze

// A spot reaches this many pixels from the pointer, as nearly as its limits allow.
const reach = 7.0

var latest: Selection? = none

// A selection means nothing under another sky.
pub live current: Selection? = if @latest?.weather == day.weather { @latest } else { none }
pub live state: State? = @current.map(it => it.state(alone.filter))

// The spot, for as long as it needs the full sky to read it.
pub live unsettled: Spot? = if @current?.is_settled() == false { @current?.spot } else { none }

// While a light is shown alone, the ray in the inspector is one of its own.
tested claim if alone.filter is some(filter) and @current is some(it) and it.chosen is some(row) {
  filter.shows(it.strands[row].ray)
}

task forget_stale {
  run while @latest is not none and @current is none

  clear()
}

pub fn show(selection: Selection) {
  awaited_find.drop()
  @latest = selection
}

pub fn clear() { @latest = none }

// `marks` are the points of labels and hints. One that's within reach is read just as the survey
// read it, since in a wider spot its arc might be drowned.
pub fn select_at(point: Point, marks: [Point]) {
  nearest = marks.min_by(mark => mark.distance_to(point))
  if nearest is some(mark) and mark.distance_to(point) <= reach {
    select_around(mark, least_radius)
  } else {
    select_around(point, (reach / gaze.lens.pixels_per_degree()).clamp(least_radius, most_radius))
  }
}

fn select_around(point: Point, radius: F64) {
  spot = Spot { direction: in_sky(gaze.lens.direction(point)), radius }
  show(Selection { weather: day.weather, spot })
}

// Takes the full sky's answer, unless the viewer has moved on.
pub fn receive(reading: Reading) {
  shown = @current else return
  if shown.is_settled() or not shown.is_at(reading.weather, reading.spot) { return }
  if shown.is_read {
    @latest = shown.reconsidered(reading)
    if shown.chosen is some(row) and shown.strands[row].verdict() == :waiting { take_row(row) }
  } else if not reading.is_in_doubt() {
    @latest = reading.selection()

    // While a light is alone, lone_search chooses the row.
    if alone.filter is none { take_row(0) }
  }
}

// The viewer's own choice. If a light is shown alone, another row's takes its place.
pub fn choose(index: Int) {
  shown = @current else return
  strand = shown.strands.get(index) else return
  if alone.filter is not none and shown.chosen != index {
    alone.show(Filter.for_source_of(strand.ray), strand.ray)
  }

  take_row(index)
}

// Makes it the chosen row, and offers it to the field book.
pub fn take_row(index: Int) {
  shown = @current else return
  strand = shown.strands.get(index) else return
  is_new_page = field_book.record(Sighting { weather: shown.weather, strand, spot: shown.spot })
  @latest = Selection { ..shown, chosen: index, is_new_page }
}
