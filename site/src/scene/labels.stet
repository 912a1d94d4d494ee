// Places the names of arcs on the screen, so that none covers another.
import ../light/arcs { Arc }
import ../light/vector { Vector }
import ./camera { Lens, Point }

// A label's words hang below its point, and run to the right. These are its rough size, in pixels.
const line_height = 24.0
const letter_width = 6.5
const padding = 30.0

pub data Label { key arc: Arc, point: Point }

fn Label.right(self) -> F64 {
  @point.x + padding + letter_width * F64(@arc.title.char_count())
}

fn Label.overlaps(self, other: Label) -> Bool {
  (@point.y - other.point.y).abs() < line_height
    and @point.x < other.right()
    and other.point.x < @right()
}

spec fn Label.stands_on(self, spot: Vector, lens: Lens) -> Bool {
  identical(@point, lens.point(spot)) or identical(@point, lens.point(spot.mirrored()))
}

// The sky is symmetrical, so a label that doesn't fit on one side of the sun is tried on the other.
pub fn placed(spots: [(Arc, Vector)], lens: Lens) -> List<Label> {
  // A label stands on its own arc's spot, and is on the screen.
  claim every label in result {
    lens.shows(label.point)
      and any (arc, spot) in spots { label.arc == arc and label.stands_on(spot, lens) }
  }

  claim every later, label in result {
    every earlier in 0..later { not result[earlier].overlaps(label) }
  }

  // An arc that's in view goes without a label only if another is in its way.
  claim every (arc, spot) in spots {
    wanted = Label { arc, point: lens.point(spot) }
    if lens.shows(wanted.point) {
      any label in result { label.arc == arc or label.overlaps(wanted) }
    }
  }

  var labels = List<Label>()
  for (arc, spot) in spots {
    choices = [spot.mirrored(), spot].map(side => Label { arc, point: lens.point(side) })
    free = choices.first_where(
      label => lens.shows(label.point) and not labels.any(other => other.overlaps(label))
    )
    if free is some(label) { labels.push(label) }
  }

  labels
}

test "a label gives way by crossing to the other side, and then by staying out" {
  lens = camera.Camera(0.0, 20.0, 90.0).lens(1000.0, 800.0)
  near = vector.toward(25.0, 20.0)
  labels = placed(
    [(:sun_dog, near), (:diffuse, vector.toward(170.0, 20.0)), (:halo_22, near), (:lowitz, near)],
    lens,
  )
  expect labels.map(label => (label.arc, label.point.x < 500.0))
    == [(:sun_dog, true), (:halo_22, false)]
}
