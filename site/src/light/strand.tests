import ./crystal { FaceNumber }
import ./ray { Step }
import ./vector { facing, up }
import ./weather { Cloud }

// Light that only just earns a name, if its route has one.
pub fn barely_plain(cloud: Cloud, faces: [FaceNumber]) -> Strand {
  steps = faces.map(face => Step { face, point: up, leaving: up, strength: 1.0 })
  ray = Ray { cloud, wavelength: 550, pose: facing(0.0, 0.0), arriving: up, steps }
  Strand { ray, rays: 40, brightness: 0.12, share: 0.15 }
}

test "a sun dog loses its name if it falls short in any one way" {
  dog = barely_plain(:plates, [8, 6])
  expect dog.verdict().title() == "Sun dog"
  expect Strand { ..dog, rays: 39 }.verdict() == :faint
  expect Strand { ..dog, brightness: 0.119 }.verdict() == :faint
  expect Strand { ..dog, share: 0.149 }.verdict() == :faint
}

test "an unknown route gets no name, however bright it is" {
  blaze = Strand { ..barely_plain(:plates, [8, 6, 7]), rays: 9000, brightness: 500.0, share: 1.0 }
  expect blaze.verdict().title() == "Unrecognized light"
}
