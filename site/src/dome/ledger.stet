// Keeps account of whose light has reached each patch of the sky. A patch is about two thirds of a
// degree across.
import ../light/arcs { Arc }
import ../light/vector { Vector }
import ./grid { Grid }

pub const patches = Grid { width: 128 }

// Which ray it was, and at which step it left its crystal.
pub data RayId { number: u32 = 0, step: u8 = 0 }

// Each ray draws a ticket, and the one with the highest stays as the example.
pub data Tally { light: F32 = 0.0, rays: u32 = 0, example: RayId = RayId {}, ticket: F32 = 0.0 }

fn Tally.add(edit self, other: Tally) {
  @light += other.light
  @rays += other.rays
  if other.ticket > @ticket { (@example, @ticket) = (other.example, other.ticket) }
}

// There's a page for each arc, after a first one for the light that belongs to none. A page is
// empty until it's needed, and then has a tally for each patch.
pub type Ledger { pages: List<List<Tally>> }

pub fn Ledger.new() -> Ledger {
  Ledger { pages: List.filled(Arc.all.size + 1, List<Tally>()) }
}

fn page_of(source: Arc?) -> Int {
  if source is some(arc) { Int(arc) + 1 } else { 0 }
}

pub fn Ledger.record(edit self, source: Arc?, direction: Vector, entry: Tally) {
  patch = patches.cell(direction) else return
  edit page = @pages[page_of(source)]
  if page.is_empty() { page = List.filled(patches.size(), Tally {}) }
  page[patch].add(entry)
}

// The patches whose middles are within `radius` degrees of a direction, or of its mirror image.
pub fn patches_near(direction: Vector, radius: F64) -> List<Int> {
  (folded, least) = (Vector { ..direction, x: direction.x.abs() }, radius.to_radians().cos())
  var near = List<Int>()
  for patch in 0..patches.size() {
    if patches.direction(patch).dot(folded) >= least { near.push(patch) }
  }

  near
}

// A total for each source that has any light in these patches.
pub fn Ledger.totals(self, among: [Int]) -> List<Tally> {
  var totals = List<Tally>()
  for page in @pages {
    if page.is_empty() { continue }
    var total = Tally {}
    for patch in among { total.add(page[patch]) }
    if total.light > 0.0 { totals.push(total) }
  }

  totals
}

// For each arc that has any light, the direction in which it stands out best. Those that are lower
// than `least_height` are passed over.
pub fn Ledger.best_spots(self, least_height: F64) -> Map<Arc, Vector> {
  high = patches_near(vector.up, 90.0 - least_height)
  var all_light = List.filled(patches.size(), F32(0.0)), spots = Map<Arc, Vector>()
  for page in @pages {
    for patch, tally in page { all_light[patch] += tally.light }
  }

  for arc in Arc.all {
    page = @pages[page_of(arc)]
    if page.is_empty() { continue }
    best = high.max_by(patch => prominence(page[patch].light, all_light[patch])) else continue
    spots[arc] = patches.direction(best)
  }

  spots
}

fn prominence(light: F32, all_light: F32) -> F32 {
  if light > 0.0 { light * (light / all_light).powi(3) } else { 0.0 }
}
