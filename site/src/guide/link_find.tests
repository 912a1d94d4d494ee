import ../light/strand { barely_plain }

const dog = barely_plain(:plates, [8, 6])
const faint_dog = Strand { ..dog, rays: 39 }
const waiting_dog = Strand { ..dog, is_early: true }
const halo = barely_plain(:tumbling, [3, 5])
const stray = barely_plain(:plates, [8, 6, 7])

fn find_of(row: Strand) -> Find {
  Find(Spot { direction: toward(25.2, 19.8), radius: 1.0 }, row)
}

test "a find keeps its direction, even straight behind or overhead" {
  direction = toward(each(-180.0, -86.2, 0.0, 180.0), each(0.0, 43.5, 90.0))
  expect Find(Spot { direction, radius: 2.5 }, dog).spot().direction.angle_to(direction) < 1e-9
}

test "a find is seen only with the sender's verdict, in whichever row has its light" {
  expect find_of(dog).row_in([halo, stray, faint_dog]) == 2
  expect find_of(dog).row_in([halo, stray]) is none and not find_of(stray).is_seen_in([])
  expect find_of(stray).is_seen_in([halo, stray]) and not find_of(dog).is_seen_in([halo, stray])
  readings = [dog, waiting_dog, faint_dog]
  expect readings.map(row => find_of(dog).is_seen_in([halo, row])) == [true, false, false]
  expect readings.map(row => find_of(waiting_dog).is_seen_in([halo, row])) == [true, false, false]
  expect readings.map(row => find_of(faint_dog).is_seen_in([halo, row])) == [false, false, true]
}
