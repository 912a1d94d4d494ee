// A proof can't run the code's loop along a listed route, but it can work out `arc_by_mirrors`.
part of catalog

import ../white { arc_by_mirrors }

proof fn tables_leave_white_routes(cloud: Cloud, route: List<FaceNumber>, arc: Arc) {
  require white_arcs.has(arc)
  claim (identify(cloud, route) == arc) == (white_arc(cloud, route) == arc)

  prove every other in other_routes(cloud) { arc_by_mirrors(cloud, other) is none } by {
    cases cloud
  }

  agrees_with_mirrors(cloud, route)
  catalog_is_complete(cloud, route)
}

spec fn turn_as_listed(cloud: Cloud, arc: Arc) -> Bool {
  opaque

  every model in model_routes(cloud, arc) { arc_by_mirrors(cloud, model) == arc }
}

proof fn models_turn_as_listed(cloud: Cloud, arc: Arc) {
  claim turn_as_listed(cloud, arc)

  // These are all the lists that aren't empty. Each is worked out once it's named.
  prove turn_as_listed(:plates, :parhelic) and turn_as_listed(:plates, :parhelion_120)
  prove turn_as_listed(:columns, :parhelic) and turn_as_listed(:columns, :subhelic)
  prove turn_as_listed(:parry, :parhelic) and turn_as_listed(:parry, :subhelic)
  prove turn_as_listed(:parry, :helic)
}
