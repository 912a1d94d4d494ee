import ./crystal { FaceNumber }
import ./ray { Step }
import ./vector { facing, up }
import ./weather { Cloud }

// Light that only just earns a name, if its route has one.
pub fn barely_plain(cloud: Cloud, faces: [FaceNumber]) -> Strand {
  steps = faces.map(face => Step { face, point: up, leaving: up, strength: 1.0 })
  ray = Ray { cloud, wavelength: 550, pose: facing(0.0, 0.0), arriving: up, steps }
  Strand { ray, rays: 40, brightness: 0.12, share: 0.15 }
}

test "a sun dog loses its name if it falls short in any one way" {
  dog = barely_plain(:plates, [8, 6])
  expect dog.verdict().title() == "Sun dog"
  expect Strand { ..dog, rays: 39 }.verdict() == :faint
  expect Strand { ..dog, brightness: 0.119 }.verdict() == :faint
  expect Strand { ..dog, share: 0.149 }.verdict() == :faint
}

test "an unknown route gets no name, however bright it is" {
  blaze = Strand { ..barely_plain(:plates, [8, 6, 7]), rays: 9000, brightness: 500.0, share: 1.0 }
  expect blaze.verdict().title() == "Unrecognized light"
}

fn early_dog(brightness: F64, share: F64) -> Strand {
  Strand { ..barely_plain(:plates, [8, 6]), brightness, share, is_early: true }
}

test "an early reading needs half as much again, and waits if it has only the usual" {
  expect early_dog(0.18, 0.225).verdict() == :named(:sun_dog)
  expect early_dog(0.179, 0.225).verdict() == :waiting
  expect early_dog(0.18, 0.224).verdict() == :waiting
  expect early_dog(0.12, 0.15).verdict().title() == "Gathering rays…"
  expect early_dog(0.119, 1.0).verdict() == :faint and early_dog(9.0, 0.149).verdict() == :faint
  expect Strand { ..early_dog(9.0, 1.0), rays: 39 }.verdict() == :faint
}

test "a wait ends with a name as soon as that's earned, but as faint only in a fair reading" {
  (waiting, halo) = (early_dog(0.13, 0.5), barely_plain(:tumbling, [3, 5]))
  (dim, bright) = (early_dog(0.11, 0.5), early_dog(0.2, 0.5))
  expect waiting.reconsidered([halo, bright]).verdict() == :named(:sun_dog)
  expect waiting.reconsidered([halo, dim]) == waiting
  expect waiting.reconsidered([halo, Strand { ..dim, is_early: false }]).verdict() == :faint
  expect bright.reconsidered([Strand { ..dim, is_early: false }]) == bright
}
