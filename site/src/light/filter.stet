// Picks out one light from all that's in the sky.
import ./arcs { Arc, identify }
import ./crystal { FaceNumber }
import ./ray { Ray }
import ./strand { Strand }
import ./weather { Cloud }

// A source is an arc by every cloud and route, or else all the light that belongs to no arc.
pub type Filter = source(Arc?) | route(Cloud, List<FaceNumber>)

pub fn Filter.for_source_of(ray: Ray) -> Filter { :source(identify(ray.cloud, ray.route())) }
pub fn Filter.for_route_of(ray: Ray) -> Filter { :route(ray.cloud, ray.route()) }

pub fn Filter.passes(self, cloud: Cloud, route: [FaceNumber]) -> Bool {
  match self {
    :source(source) => identify(cloud, route) == source
    :route(own_cloud, own_route) => cloud == own_cloud and route == own_route
  }
}

pub fn Filter.shows(self, ray: Ray) -> Bool { @passes(ray.cloud, ray.route()) }

// Whether this light is counted in a spot's row, whichever ray the row has.
pub fn Filter.is_part_of(self, strand: Strand) -> Bool {
  claim if @shows(strand.ray) { result }

  match self {
    :source(source) => strand.source() == source
    :route(cloud, route) => strand.source() == identify(cloud, route)
  }
}

// A spot's rows, with this ray put in the row that it was counted in.
pub fn with_ray(strands: [Strand], ray: Ray) -> List<Strand> {
  // No name or share changes, and faint light stays faint.
  claim result.size == strands.size
  claim every i, before in strands {
    result[i].verdict() == before.verdict()
      and identical(result[i], Strand { ..before, ray: result[i].ray })
  }

  claim every i, before in strands {
    is_own = before.source() == identify(ray.cloud, ray.route())
    identical(result[i].ray, if is_own { ray } else { before.ray })
  }

  own = Filter.for_source_of(ray)
  strands.map(strand => if own.is_part_of(strand) { Strand { ..strand, ray } } else { strand })
}

// So the sources add up to the full sky, and so do the routes.
pub proof fn each_ray_has_one_source_and_one_route(ray: Ray, filter: Filter) {
  claim filter.shows(ray)
    == (filter == Filter.for_source_of(ray) or filter == Filter.for_route_of(ray))
}
