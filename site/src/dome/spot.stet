// A small circle of sky, such as the one that the viewer selects.
import json { Json }
import ../light/vector { Vector }

// These are degrees. The smallest spot still covers several of the ledger's patches.
pub const least_radius = 1.0
pub const most_radius = 2.5

pub type Radius = F64 where least_radius <= it <= most_radius

pub data Spot { direction: Vector, radius: Radius }
pub Spot is Json
