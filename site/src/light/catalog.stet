// The routes that give the arcs their names, as lists. The tests compare each of these with
// geometry, and the proofs say which other routes may share a name, and which must.
import ./arcs { Arc, identify }
import ./crystal { FaceNumber }
import ./mirrors { turn_alike }
import ./weather { Cloud }
import ./white { agrees_with_mirrors, white_arc }

part proofs/catalog

// These four take in every route that turns light as one of their own does.
pub const white_arcs: List<Arc> = [:parhelic, :parhelion_120, :helic, :subhelic]

pub proof fn white_arcs_have_all_their_routes(cloud: Cloud, route: List<FaceNumber>, arc: Arc) {
  require white_arcs.has(arc)
  claim (identify(cloud, route) == arc)
    == any model in model_routes(cloud, arc) { turn_alike(cloud, route, model) }

  tables_leave_white_routes(cloud, route, arc)
  prove every model in model_routes(cloud, arc) {
    turn_alike(cloud, route, model) == (white_arc(cloud, route) == arc)
  } by {
    models_have_their_names(cloud, arc)
    tables_leave_white_routes(cloud, model, arc)
    white.names_follow_turns(cloud, route, model)
  }
}

// So a page that was saved with one of these keeps its name.
pub proof fn models_have_their_names(cloud: Cloud, arc: Arc) {
  claim every model in model_routes(cloud, arc) { identify(cloud, model) == arc }

  models_turn_as_listed(cloud, arc)
  prove every model in model_routes(cloud, arc) { identify(cloud, model) == arc } by {
    agrees_with_mirrors(cloud, model)
  }
}

// No other arc gets a route without its being added here.
pub proof fn catalog_is_complete(cloud: Cloud, route: List<FaceNumber>) {
  claim other_routes(cloud).has(route)
    == (identify(cloud, route) is some(arc) and not white_arcs.has(arc))
}

pub fn listed_routes(cloud: Cloud) -> List<List<FaceNumber>> {
  other_routes(cloud) + white_arcs.flat_map(arc => model_routes(cloud, arc))
}

pub fn model_routes(cloud: Cloud, arc: Arc) -> List<List<FaceNumber>> {
  match (cloud, arc) {
    (:plates, :parhelic) => [
      [3],
      [1, 3, 2],
      [3, 4, 5],
      [3, 5, 7],
      [3, 6, 3],
      [3, 2, 5, 1, 7],
      [3, 2, 6, 1, 3],
      [3, 5, 6, 7, 3],
      [3, 2, 1, 6, 2, 1, 3],
      [3, 2, 5, 6, 1, 7, 3],
      [3, 2, 5, 6, 7, 1, 3],
      [3, 5, 2, 6, 7, 1, 3],
    ]
    (:plates, :parhelion_120) | (:columns, :subhelic) => [[1, 3, 4, 2], [1, 3, 5, 2]]
    (:columns, :parhelic) => [[1], [3, 1, 6]]
    (:parry, :parhelic) => [[1], [3, 1, 6], [4, 1, 7], [5, 1, 8]]
    (:parry, :helic) => [[4], [5]]
    (:parry, :subhelic) => [[1, 4, 5, 2], [1, 5, 3, 2], [1, 6, 4, 2]]
    else => []
  }
}

fn other_routes(cloud: Cloud) -> List<List<FaceNumber>> {
  match cloud {
    :rain => [[0, 0], [0, 0, 0], [0, 0, 0, 0]]
    :tumbling => [[1, 3], [3, 1], [3, 5]]
    :pyramids => [
      [1, 3],
      [1, 23],
      [3, 1],
      [3, 5],
      [3, 15],
      [3, 16],
      [13, 2],
      [13, 5],
      [13, 6],
      [13, 15],
      [13, 16],
      [13, 25],
    ]
    :plates => [
      [1],
      [2],
      [1, 3],
      [3, 2],
      [3, 5],
      [1, 2, 1],
      [1, 3, 5],
      [2, 1, 2],
      [3, 1, 6],
      [3, 2, 6],
      [1, 2, 1, 3],
      [3, 2, 1, 2],
      [3, 2, 1, 5],
      [3, 4, 5, 7],
      [3, 5, 6, 7],
      [1, 2, 3, 1, 5],
      [1, 3, 2, 1, 5],
      [3, 2, 1, 2, 1, 5],
      [3, 2, 4, 5, 1, 7],
      [3, 2, 5, 6, 1, 7],
    ]
    :columns => [
      [1, 3],
      [3, 1],
      [3, 5],
      [3, 1, 5],
      [3, 1, 5, 7],
      [3, 5, 1, 7],
      [3, 1, 5, 6, 7, 3],
      [3, 5, 1, 6, 7, 3],
      [3, 5, 6, 1, 7, 3],
      [3, 5, 6, 7, 1, 3],
    ]
    :parry => [[3], [6], [1, 5], [1, 6], [3, 1], [3, 5], [4, 1], [4, 6], [4, 8], [5, 7], [3, 1, 5]]
    :lowitz => [[3, 5], [4, 6], [4, 8]]
  }
}
