// The record of one ray's way through one drop or crystal.
import json { Json }
import ./crystal { FaceNumber }
import ./route { route_of }
import ./spectrum { Wavelength }
import ./vector { Axes, Vector }
import ./weather { Cloud }

// A face that the ray meets, and the light that leaves for the sky there. The point is in the
// crystal's axes, and the heading is in the sky's. Where the face is a perfect mirror, the strength
// is 0.
pub data Step { face: FaceNumber, point: Vector, leaving: Vector, strength: F64 }
pub Step is Json

// The viewer sees this light by looking back along it.
pub fn Step.seen_at(self) -> Vector { -@leaving }

pub data Ray {
  cloud: Cloud,
  wavelength: Wavelength,
  pose: Axes,
  arriving: Vector,
  steps: List<Step>,
}

pub Ray is Json

// Whether a step sends any light into the sky around the sun. Light that goes straight on is only
// part of the sun's own disk.
pub fn Ray.scatters(self, step: Step) -> Bool {
  step.strength > 0.0 and step.leaving.dot(@arriving) < 1.0 - 1e-10
}

pub fn Ray.faces(self) -> List<FaceNumber> { @steps.map(step => step.face) }
pub fn Ray.route(self) -> List<FaceNumber> { route_of(@cloud, @faces()) }

// The part of the ray that leaves at this step.
pub fn Ray.ending_at(self, step: Int) -> Ray { Ray { ..self, steps: @steps[..=step] } }

// The same ray, on the other side of the sun.
pub fn Ray.mirrored(self) -> Ray {
  Ray {
    ..self,
    pose: @pose.mirrored(),
    arriving: @arriving.mirrored(),
    steps: @steps.map(step => Step { ..step, leaving: step.leaving.mirrored() }),
  }
}

pub fn Ray.leaving(self) -> Vector { @steps.last()?.leaving else @arriving }
pub fn Ray.seen_at(self) -> Vector { -@leaving() }
pub fn Ray.degrees_from_sun(self) -> F64 { @leaving().angle_to(@arriving) }
