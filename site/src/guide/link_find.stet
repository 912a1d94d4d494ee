// The row that a link's sender had chosen, and how to know it in a friend's own sky.
import ../dome/spot { Radius, Spot }
import ../light/arcs { Arc }
import ../light/strand { Strand, Verdict }
import ../light/vector { toward }

pub type Bearing = F64 where -180.0 <= it <= 180.0
pub type Height = F64 where -90.0 <= it <= 90.0

// Its spot is held as the angles that a link has, since turning those into a direction and back
// wouldn't give exactly the same link. Unrecognized light has no source.
pub data Find { bearing: Bearing, height: Height, radius: Radius, source: Arc?, is_faint: Bool }

pub fn Find.new(spot: Spot, row: Strand) -> Find {
  // A reading like the sender's own is enough to show her find.
  claim if row.verdict() != :waiting { result.is_seen_in([row]) }

  Find {
    bearing: spot.direction.bearing(),
    height: spot.direction.height(),
    radius: spot.radius,
    source: row.source(),
    is_faint: row.verdict() == :faint,
  }
}

pub fn Find.spot(self) -> Spot {
  Spot { direction: toward(@bearing, @height), radius: @radius }
}

// Rows change places as more rays come, so a find is known by whose light it is.
pub fn Find.row_in(self, strands: [Strand]) -> Int? {
  // The friend is never given another light's row in its place.
  claim if result is some(row) { strands[row].source() == @source }
  claim (result is none) == strands.all(strand => strand.source() != @source)

  strands.find_where(strand => strand.source() == @source)
}

// Whether the friend would see what the sender did. A dim arc needs many rays to earn its name, and
// a faint one could earn it for a while by luck.
pub fn Find.is_seen_in(self, strands: [Strand]) -> Bool {
  // An arc that the sender saw under its name isn't shown without it, and faint light isn't named.
  claim if result and @source is some(arc) {
    @row_in(strands) is some(row) and (strands[row].verdict() == :named(arc)) == not @is_faint
  }

  row = @row_in(strands) else return false
  strands[row].verdict() == @verdict()
}

// A row that was still waiting for its name counts as named.
fn Find.verdict(self) -> Verdict {
  arc = @source else return :unrecognized
  if @is_faint { :faint } else { :named(arc) }
}
