import random
import ./vector { Vector }
import ./pose

expect route_of(:plates, [6, 8]) == [3, 5]
expect route_of(:plates, [5, 3]) == [3, 5]
expect route_of(:plates, [2, 7]) == [2, 3]
expect route_of(:columns, [2, 7]) == [1, 3]
expect route_of(:parry, [8, 6]) == [4, 6]
expect route_of(:lowitz, [5, 3]) == [4, 6]
expect route_of(:pyramids, [27, 15]) == [13, 25]
expect route_of(:rain, [0, 0, 0]) == [0, 0, 0]

const all_faces: List<FaceNumber> = crystal.Crystal(1.0, cap: 0.5).faces.map(face => face.number)

type FacePlace = Int where 0 <= it < 20

// Every other way to number the same faces, written out without the code's helpers.
pub fn numberings(cloud: Cloud, faces: [FaceNumber]) -> List<List<FaceNumber>> {
  turns: List<Int> = match cloud {
    :parry => [0]
    :lowitz => [0, 3]
    else => [0, 1, 2, 3, 4, 5]
  }

  var found = List<List<FaceNumber>>()
  for turn in turns {
    for direction in [1, -1] {
      spun: List<FaceNumber> = faces.map(face => {
        FaceNumber(
          if face < 3 {
            face
          } else {
            face / 10 * 10 + 3 + (direction * (face % 10 - 3) + turn + 6) % 6
          }
        )
      })

      found.push(spun)
      if cloud != :plates { found.push(spun.map(end_over_end)) }
    }
  }

  found
}

fn end_over_end(face: FaceNumber) -> FaceNumber {
  if face < 3 { 3 - face } else if face < 10 { face } else { (3 - face / 10) * 10 + face % 10 }
}

test "a route is the first in order of all its numberings" (cloud: Cloud, places: List<FacePlace>) {
  faces = places.map(place => all_faces[place])
  expect route_of(cloud, faces) == numberings(cloud, faces).sorted()[0]
}

test "each beginning of a route is a route" (cloud: Cloud, places: List<FacePlace>) {
  faces = places.map(place => all_faces[place])
  for size in 0..=min(faces.size, 8) {
    expect route_of(cloud, faces)[..size] == route_of(cloud, faces[..size])
  }
}

const normals = Map.of(crystal.Crystal(1.0, cap: 0.5).faces, face => (face.number, face.normal))

fn normal_of(face: FaceNumber) -> Vector { normals.get(face) else panic("there's no such face") }

// The proofs take the symmetries as given. This sets them beside the crystal and the way it falls.
test "a route's faces lie as the ray's own did" (cloud: Cloud, places: [FacePlace; 4], seed: u8) {
  var rng = random.new(seed)
  axes = pose.random_pose(cloud, 1, edit rng)
  faces = places.map(place => all_faces[place])
  (own, standard) = (faces.map(normal_of), route_of(cloud, faces).map(normal_of))
  for i in 0..4 {
    for j in 0..i {
      expect own[i].dot(own[j]).is_near(standard[i].dot(standard[j]), 1e-9)
    }

    if cloud is :plates | :parry {
      expect axes.to_sky(own[i]).z.is_near(axes.to_sky(standard[i]).z, 0.1)
    }

    if cloud == :lowitz { expect own[i].y.abs().is_near(standard[i].y.abs(), 1e-9) }
  }
}
