// What the full sky and a lone light both keep of their workers: which weather is being traced, how
// far it has got, and how many pictures have come of it.
import worker
import ../dome/progress { Progress, full_exposure }
import ../light/weather { Weather }
import ./day

// `rays` is how many the sky has once these `count` are traced, and `is_due` asks for a picture.
pub data Batch { count: Int, rays: Int, is_due: Bool }

pub helper tracing() {
  pub var weather = day.weather
  var so_far = Progress()

  // This counts the pictures, which are too large to compare at every frame.
  pub var edition = 0

  pub live rays = @so_far.rays
  pub live is_stale = @weather != day.weather
  pub live is_complete = not @is_stale and @rays >= full_exposure

  // Turns to the day's weather, which the caller then has to give to its worker.
  pub fn start_over() -> Weather {
    (@weather, @so_far) = (day.weather, Progress())
    @weather
  }

  // Has the worker do the next batch, and gives its answer. That's none once all have been done.
  pub fn trace_batch<T: Owned, R: Owned>(
    edit kept: worker.Kept<T>,
    work: pure fn(edit T, Batch) -> R,
  ) -> R? {
    next = try @so_far.after_batch()
    batch = Batch { count: next.rays - @rays, rays: next.rays, is_due: next.is_developed() }
    answer = await kept.run((edit value) => work(edit value, batch))
    @so_far = next
    answer
  }

  pub fn count_picture() { @edition += 1 }
}
