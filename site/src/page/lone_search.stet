// Looks for the lone light at the selected spot, and chooses its row once that has one of its rays.
// The row comes from the full sky. The ray may have to come from the lone light's own worker.
import ../dome/spot { Spot }
import ../guide/reading { Reading, Selection }
import ../light/filter { with_ray }
import ../light/ray { Ray }
import ../light/weather { Weather }
import ./alone
import ./selection

pub live lacking_row: Spot? = if selection.state == :lacks_row {
  selection.current?.spot
} else {
  none
}

pub live lacking_ray: Spot? = if selection.state is some(:catching_up | :lacks_ray) {
  selection.current?.spot
} else {
  none
}

// Takes the full sky's answer. A row that's new goes last.
pub fn receive(reading: Reading) {
  (filter, shown) = (alone.filter else return, selection.current else return)
  if not shown.is_at(reading.weather, reading.spot) { return }
  if @lacking_row is not none {
    arrived = reading.strands.filter(strand => filter.is_part_of(strand))
    searched = if arrived.is_empty() { reading.rays } else { shown.searched }
    selection.show(Selection { ..shown, strands: shown.strands + arrived, searched })
  }

  choose_own_row()
}

// Takes what the lone light's worker has found at a spot, among its first `rays` rays.
pub fn receive_ray(weather: Weather, spot: Spot, found: Ray?, rays: Int) {
  shown = selection.current else return
  if @lacking_ray is none or not shown.is_at(weather, spot) { return }
  if found is some(ray) {
    selection.show(Selection { ..shown, strands: with_ray(shown.strands, ray) })
    choose_own_row()
  } else {
    selection.show(Selection { ..shown, searched: max(shown.searched, rays) })
  }
}

fn choose_own_row() {
  (filter, shown) = (alone.filter else return, selection.current else return)
  if shown.chosen is none
      and shown.strands.find_where(strand => filter.shows(strand.ray)) is some(row) {
    selection.take_row(row)
  }
}
