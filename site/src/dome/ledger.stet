// Keeps account of whose light has reached each patch of the sky. A patch is about two thirds of a
// degree across.
import ../light/arcs { Arc }
import ../light/vector { Vector }
import ./grid { Grid, folded }

pub const patches = Grid { width: 128 }

// Which ray it was, and at which step it left its crystal.
pub data RayId { number: u32 = 0, step: u8 = 0 }

// A ray makes an exit at each face where some of it leaves, so there may be more of those than
// rays. Each exit draws a ticket, and the one with the highest stays as the example.
pub data Tally {
  light: F32 = 0.0,
  exits: u32 = 0,
  rays: u32 = 0,
  example: RayId = RayId {},
  ticket: F32 = 0.0,
}

fn Tally.plus(self, other: Tally) -> Tally {
  claim result.is_sum_of(self, other)

  winner = if @exits == 0 or (other.exits > 0 and other.ticket > @ticket) { other } else { self }
  Tally {
    ..winner,
    light: @light + other.light,
    exits: @exits + other.exits,
    rays: @rays + other.rays,
  }
}

// The example has to be one of the rays that were counted.
pub spec fn Tally.is_sum_of(self, a: Tally, b: Tally) -> Bool {
  @rays == a.rays + b.rays
    and @exits == a.exits + b.exits
    and identical(@light, a.light + b.light)
    and (@exits == 0 or a.shows(@example) or b.shows(@example))
}

pub spec fn Tally.shows(self, id: RayId) -> Bool { @exits > 0 and @example == id }

// There's a page for each arc, after a first one for the light that belongs to none. A page is
// empty until it's needed, and then has a tally for each patch.
pub type Ledger { pages: List<List<Tally>> }
  claim @pages.size == Arc.all.size + 1
  claim every page in @pages { page.is_empty() or page.size == patches.size() }

pub fn Ledger.new() -> Ledger {
  claim every source: Arc? {
    every patch: Int { identical(result.tally(source, patch), Tally {}) }
  }

  Ledger { pages: List.filled(Arc.all.size + 1, List<Tally>()) }
}

fn page_of(source: Arc?) -> Int {
  if source is some(arc) { Int(arc) + 1 } else { 0 }
}

pub spec fn Ledger.tally(self, source: Arc?, patch: Int) -> Tally {
  @pages[page_of(source)].get(patch) else Tally {}
}

pub fn Ledger.record(edit self, source: Arc?, direction: Vector, entry: Tally) {
  claim @follows(old self, source, patches.cell(direction), entry)

  patch = patches.cell(direction) else return
  edit page = @pages[page_of(source)]
  if page.is_empty() { page = List.filled(patches.size(), Tally {}) }
  page[patch] = page[patch].plus(entry)
}

// Whether the entry has gone to its own source and patch, and to no other.
pub spec fn Ledger.follows(self, earlier: Ledger, source: Arc?, patch: Int?, entry: Tally) -> Bool {
  every other: Arc? {
    every at: Int {
      (before, now) = (earlier.tally(other, at), @tally(other, at))
      if other == source and patch == at {
        now.is_sum_of(before, entry)
      } else {
        identical(now, before)
      }
    }
  }
}

// The patches whose middles are within `radius` degrees of a direction, or of its mirror image.
pub fn patches_near(direction: Vector, radius: F64) -> List<Int> {
  patches_facing(folded(direction), radius.to_radians().cos())
}

fn patches_facing(direction: Vector, least_cosine: F64) -> List<Int> {
  // No patch is counted twice, and none is missed.
  claim every i in 1..result.size { result[i - 1] < result[i] }
  claim every patch: Int {
    result.has(patch)
      == (0 <= patch < patches.size() and patches.direction(patch).dot(direction) >= least_cosine)
  }

  var near = List<Int>()
  for patch in 0..patches.size() {
    if patches.direction(patch).dot(direction) >= least_cosine { near.push(patch) }
  }

  near
}

// All that one source has sent to these patches.
pub fn Ledger.total(self, source: Arc?, among: [Int]) -> Tally {
  claim result.rays == among.sum(patch => Int(@tally(source, patch).rays))
  claim result.exits == among.sum(patch => Int(@tally(source, patch).exits))
  claim identical(result.light, among.sum(patch => @tally(source, patch).light))
  claim if result.exits > 0 {
    any patch in among { @tally(source, patch).shows(result.example) }
  }

  page = @pages[page_of(source)]
  var total = Tally {}
  for patch in among {
    total = total.plus(if page.is_empty() { Tally {} } else { page[patch] })
  }

  total
}

// For each arc that has any light, the direction in which it stands out best. Those that are lower
// than `least_height` are passed over.
pub fn Ledger.best_spots(self, least_height: F64) -> Map<Arc, Vector> {
  high = patches_near(vector.up, 90.0 - least_height)
  var all_light = List.filled(patches.size(), F32(0.0)), spots = Map<Arc, Vector>()
  for page in @pages {
    for patch, tally in page { all_light[patch] += tally.light }
  }

  for arc in Arc.all {
    page = @pages[page_of(arc)]
    if page.is_empty() { continue }
    best = high.max_by(patch => prominence(page[patch].light, all_light[patch])) else continue
    spots[arc] = patches.direction(best)
  }

  spots
}

fn prominence(light: F32, all_light: F32) -> F32 {
  if light > 0.0 { light * (light / all_light).powi(3) } else { 0.0 }
}
