// The viewer's record of the arcs that she has found.
import json { Json }
import ../light/arcs { Arc }
import ../light/strand { Strand }
import ../light/weather { Weather }

pub data Sighting { weather: Weather, strand: Strand }
pub Sighting is Json

pub type Book { pub readonly pages: Map<Arc, Sighting> = Map() }
  // Each page holds the light that earned its name.
  claim every arc, sighting in @pages { sighting.strand.verdict() == :named(arc) }

pub Book is Json

pub fn Book.new() -> Book { Book {} }

// Returns true if the sighting is of an arc that's new to the book.
pub fn Book.add(edit self, sighting: Sighting) -> Bool {
  claim if sighting.strand.verdict() is :named(arc) { @pages.has(arc) }
  claim result == (sighting.strand.verdict() is :named(arc) and not (old @pages).has(arc))
  claim @pages.size == old @pages.size + Int(result)

  // A first sighting is never lost or replaced.
  claim every arc, _ in old @pages { identical(@pages.get(arc), (old @pages).get(arc)) }

  :named(arc) = sighting.strand.verdict() else return false
  if @pages.has(arc) { return false }
  @pages[arc] = sighting
  true
}
