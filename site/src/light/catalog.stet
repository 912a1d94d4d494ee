// Every route that has a name, as a list. The tests compare each of these with geometry, and the
// proof stops a route from getting a name without being added here.
import ./arcs { identify }
import ./crystal { FaceNumber }
import ./weather { Cloud }

pub proof fn catalog_is_complete(cloud: Cloud, route: List<FaceNumber>) {
  claim named_routes(cloud).has(route) == (identify(cloud, route) is not none)
}

pub fn named_routes(cloud: Cloud) -> List<List<FaceNumber>> {
  match cloud {
    :rain => [[0, 0], [0, 0, 0], [0, 0, 0, 0]]
    :tumbling => [[1, 3], [3, 1], [3, 5]]
    :pyramids => [
      [1, 3],
      [1, 23],
      [3, 1],
      [3, 5],
      [3, 15],
      [3, 16],
      [13, 2],
      [13, 5],
      [13, 6],
      [13, 15],
      [13, 16],
      [13, 25],
    ]
    :plates => [
      [1],
      [2],
      [3],
      [1, 3],
      [3, 2],
      [3, 5],
      [1, 2, 1],
      [1, 3, 2],
      [1, 3, 5],
      [2, 1, 2],
      [3, 1, 6],
      [3, 2, 6],
      [3, 4, 5],
      [3, 5, 7],
      [3, 6, 3],
      [1, 2, 1, 3],
      [1, 3, 4, 2],
      [1, 3, 5, 2],
      [3, 2, 1, 2],
      [3, 2, 1, 5],
      [3, 4, 5, 7],
      [3, 5, 6, 7],
      [1, 2, 3, 1, 5],
      [1, 3, 2, 1, 5],
      [3, 2, 5, 1, 7],
      [3, 2, 6, 1, 3],
      [3, 5, 6, 7, 3],
      [3, 2, 1, 2, 1, 5],
      [3, 2, 4, 5, 1, 7],
      [3, 2, 5, 6, 1, 7],
      [3, 2, 1, 6, 2, 1, 3],
      [3, 2, 5, 6, 1, 7, 3],
      [3, 2, 5, 6, 7, 1, 3],
      [3, 5, 2, 6, 7, 1, 3],
    ]
    :columns => [
      [1],
      [1, 3],
      [3, 1],
      [3, 5],
      [3, 1, 5],
      [3, 1, 6],
      [1, 3, 4, 2],
      [1, 3, 5, 2],
      [3, 1, 5, 7],
      [3, 5, 1, 7],
      [3, 1, 5, 6, 7, 3],
      [3, 5, 1, 6, 7, 3],
      [3, 5, 6, 1, 7, 3],
      [3, 5, 6, 7, 1, 3],
    ]
    :parry => [
      [1],
      [3],
      [4],
      [5],
      [6],
      [1, 5],
      [1, 6],
      [3, 1],
      [3, 5],
      [4, 1],
      [4, 6],
      [4, 8],
      [5, 7],
      [3, 1, 5],
      [3, 1, 6],
      [4, 1, 7],
      [5, 1, 8],
      [1, 4, 5, 2],
      [1, 5, 3, 2],
      [1, 6, 4, 2],
    ]
    :lowitz => [[3, 5], [4, 6], [4, 8]]
  }
}
