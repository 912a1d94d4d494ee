// Picks out one light from all that's in the sky.
import ./arcs { Arc, identify }
import ./crystal { FaceNumber }
import ./ray { Ray }
import ./weather { Cloud }

// A source is an arc by every cloud and route, or else all the light that belongs to no arc.
pub type Filter = source(Arc?) | route(Cloud, List<FaceNumber>)

pub fn Filter.for_source_of(ray: Ray) -> Filter { :source(identify(ray.cloud, ray.route())) }
pub fn Filter.for_route_of(ray: Ray) -> Filter { :route(ray.cloud, ray.route()) }

pub fn Filter.passes(self, cloud: Cloud, route: [FaceNumber]) -> Bool {
  match self {
    :source(source) => identify(cloud, route) == source
    :route(own_cloud, own_route) => cloud == own_cloud and route == own_route
  }
}

pub fn Filter.shows(self, ray: Ray) -> Bool { @passes(ray.cloud, ray.route()) }

// So the sources add up to the full sky, and so do the routes.
pub proof fn each_ray_has_one_source_and_one_route(ray: Ray, filter: Filter) {
  claim filter.shows(ray)
    == (filter == Filter.for_source_of(ray) or filter == Filter.for_route_of(ray))
}
