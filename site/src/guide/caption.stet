// Decides when the caption of a light that's shown alone may use an arc's name.
import ../light/arcs { Arc, identify }
import ../light/filter { Filter }
import ../light/ray { Ray }
import ../light/strand { Strand }

// `selected` has the rows of the selected spot, and `labeled` the arcs that a survey has named.
// Both are from the sky that's shown.
pub fn named_arc(filter: Filter, in_book: [Arc], selected: [Strand], labeled: [Arc]) -> Arc? {
  claim every arc: Arc {
    (result == arc)
      == (filter == :source(arc)
        and in_book.has(arc)
        and (labeled.has(arc) or any strand in selected { strand.verdict() == :named(arc) }))
  }

  // A name is never put on a part of an arc, nor on any light but its own.
  claim if result is some(arc) {
    every ray: Ray {
      filter.shows(ray) == (identify(ray.cloud, ray.route()) == arc)
    }
  }

  :source(some(arc)) = filter else return none
  is_named = labeled.has(arc) or selected.any(strand => strand.verdict() == :named(arc))
  if is_named and in_book.has(arc) { arc } else { none }
}
