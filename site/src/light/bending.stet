// What it means for a ray to be bent by its own color's amount. Only claims use this, and it goes
// by nothing but the ray's record.
import ./crystal { Crystal, FaceNumber }
import ./pose { shape }
import ./ray { Ray, Step }
import ./spectrum { refractive_index }
import ./surface { Split, split }
import ./vector { Axes, Vector }

pub spec fn is_bent_by_its_color(ray: Ray) -> Bool { Passage.of(ray).explains(ray.steps) }

// All that a ray's bends may depend on, apart from the faces that it meets.
pub data Passage { crystal: Crystal, pose: Axes, arriving: Vector, index: F64 }

pub spec fn Passage.of(ray: Ray) -> Passage {
  index = refractive_index(if ray.cloud == :rain { :water } else { :ice }, ray.wavelength)
  Passage { crystal: shape(ray.cloud), pose: ray.pose, arriving: ray.arriving, index }
}

// Light leaves the first face by reflection, and each later one by refraction.
pub spec fn Passage.explains(self, steps: [Step]) -> Bool {
  steps.size > 0 and every i, step in steps {
    parts = @split_at(step, @heading_after(steps[..i]), i == 0)
    identical(step.leaving, @pose.to_sky(if i == 0 { parts.reflected } else { parts.refracted }))
  }
}

// Where the rest of the light is heading after these steps, in the crystal's axes.
pub spec fn Passage.heading_after(self, steps: [Step]) -> Vector {
  last = steps.last() else return @pose.to_local(@arriving)
  parts = @split_at(last, @heading_after(steps[..steps.size - 1]), steps.size == 1)
  if steps.size == 1 { parts.refracted } else { parts.reflected }
}

spec fn Passage.split_at(self, step: Step, heading: Vector, is_outside: Bool) -> Split {
  normal = normal_at(@crystal, step.face, step.point)
  if is_outside { split(heading, normal, 1.0 / @index) } else { split(heading, -normal, @index) }
}

// A drop has no flat faces, and each point of it is its own normal.
pub spec fn normal_at(crystal: Crystal, number: FaceNumber, point: Vector) -> Vector {
  crystal.faces.first_where(face => face.number == number)?.normal else point
}
