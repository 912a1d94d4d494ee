// What the full sky and a lone light do alike as they gather rays, so that their films add up.
import ../light/ray { Ray, Step }
import ../light/spectrum { Color }
import ../light/tracer { Tracer }
import ../light/vector { Vector }
import ../light/weather { Cloud, Weather, thickest }
import ./census { is_traced }
import ./film { Film }
import ./grid { Grid }
import ./ledger { RayId }

// A cell is about a sixth of a degree across, or a third of the sun's width.
pub const film_grid = Grid { width: 512 }

// A shower stops more of the sunlight than a veil of ice does.
pub table density(cloud: Cloud) -> F64 {
  :rain => 4.0
  else  => 1.0
}

// The light that a ray brings to its crystal. `sunlight` has a color for each wavelength.
pub inline fn color_of(ray: Ray, sunlight: [Color]) -> Color {
  sunlight[ray.wavelength - spectrum.shortest] * density(ray.cloud)
}

// The film needs a margin below the horizon, though the viewer never sees that light.
pub inline fn reaches_film(ray: Ray, step: Step) -> Bool {
  ray.scatters(step) and not (step.seen_at().z < grid.lowest)
}

// Turns the light in a cell into a brightness. The thickest veil of one kind of ice would have a
// brightness of 1, if it spread its light evenly.
pub fn gain(weather: Weather, rays: Int, cells: Grid) -> F64 {
  F64(weather.cover()) / F64(thickest) / F64(max(rays, 1)) / cells.cell_share()
}

pub fn developed(film: Film, rays: Int) -> Film {
  // The first few rays can't fill a fine grid, and a coarse one keeps up with a moving sun.
  factor = if rays < 150_000 { 4 } else if rays < 1_500_000 { 2 } else { 1 }
  film.coarsened(factor).smoothed()
}

// The dome is folded, so the ray may have to be mirrored onto the side where it was seen.
pub fn retraced(weather: Weather, id: RayId, seen_near: Vector) -> Ray {
  claim is_traced(result, weather, id)

  ray = Tracer(weather).trace(id.number).ending_at(id.step)
  if ray.seen_at().x * seen_near.x < 0.0 { ray.mirrored() } else { ray }
}
