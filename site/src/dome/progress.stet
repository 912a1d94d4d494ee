// How far a sky's tracing has got, and how much of it to do next.

pub const full_exposure = 20_000_000

// The first batch is small, so that the sky follows a moving sun. None is so large that the viewer
// has to wait for it.
const least_batch = 60_000
const most_batch = 200_000

pub type Progress { pub readonly rays: Int = 0, rays_in_picture: Int = 0 }
  claim 0 <= @rays_in_picture <= @rays <= 20_000_000
  // The picture and the labels have at least five sixths of the rays, and all of them at the end.
  claim 6 * @rays_in_picture >= 5 * @rays
  claim if @rays == 20_000_000 { @rays_in_picture == @rays }

pub fn Progress.new() -> Progress { Progress {} }

pub fn Progress.is_developed(self) -> Bool { @rays_in_picture == @rays }

// Where the next batch will leave it.
pub fn Progress.after_batch(self) -> Progress? {
  // Tracing goes on until there are 20 million rays, and then stops.
  claim (result is none) == (@rays == 20_000_000)
  claim if result is some(next) { 0 < next.rays - @rays <= 200_000 }

  if @rays == full_exposure { return none }
  rays = min(@rays + @rays.clamp(least_batch, most_batch), full_exposure)

  // Developing takes time, and a few more rays make no difference that anyone would see.
  is_due = 5 * rays >= 6 * @rays_in_picture or rays == full_exposure
  Progress { rays, rays_in_picture: if is_due { rays } else { @rays_in_picture } }
}

test "the first batches double, and later ones are seldom developed" {
  var progress = Progress(), pictures = List<Int>()
  while progress.after_batch() is some(next) {
    progress = next
    if progress.is_developed() { pictures.push(progress.rays) }
  }

  expect pictures[..4] == [60_000, 120_000, 240_000, 440_000]
  expect pictures.last() == 20_000_000 and pictures.size < 25
}
