// Places the names of arcs on the screen, so that none covers another.
import ../light/arcs { Arc }
import ../light/vector { Vector }
import ./camera { Lens, Point }

// A label's words hang below its point, and run to the right. These are its rough size, in pixels.
const line_height = 24.0
const letter_width = 6.5
const padding = 30.0

pub data Label { key arc: Arc, point: Point }

fn Label.right(self) -> F64 {
  @point.x + padding + letter_width * F64(@arc.title.char_count())
}

fn Label.overlaps(self, other: Label) -> Bool {
  (@point.y - other.point.y).abs() < line_height
    and @point.x < other.right()
    and other.point.x < @right()
}

// The sky is symmetrical, so a label that doesn't fit on one side of the sun is tried on the other.
pub fn placed(spots: [(Arc, Vector)], lens: Lens) -> List<Label> {
  var labels = List<Label>()
  for (arc, spot) in spots {
    choices = [spot.mirrored(), spot].map(side => Label { arc, point: lens.point(side) })
    free = choices.first_where(
      label => lens.shows(label.point) and not labels.any(other => other.overlaps(label))
    )
    if free is some(label) { labels.push(label) }
  }

  labels
}

test "a label gives way by crossing to the other side, and then by staying out" {
  lens = camera.Camera(0.0, 20.0, 90.0).lens(1000.0, 800.0)
  near = vector.toward(25.0, 20.0)
  labels = placed(
    [(:sun_dog, near), (:diffuse, vector.toward(170.0, 20.0)), (:halo_22, near), (:lowitz, near)],
    lens,
  )
  expect labels.map(label => (label.arc, label.point.x < 500.0))
    == [(:sun_dog, true), (:halo_22, false)]
}
