// Decides whether some light in the sky deserves a name.
import json { Json }
import ./arcs { Arc, identify }
import ./ray { Ray }

// With fewer rays than this, a glow could be a fluke.
pub const least_rays = 40

// Light that's dimmer than this can hardly be seen, even against a clear sky.
pub const least_brightness = 0.12

// Light that's a smaller share of its spot than this is drowned by the rest.
pub const least_share = 0.15

// The light that one arc sends to one spot, or else all the light there that belongs to no arc.
// `ray` is one of the rays that brought it, and ends at the face where it left.
pub data Strand { ray: Ray, rays: Int, brightness: F64, share: F64 }
pub Strand is Json

pub type Verdict = named(Arc) | faint | unrecognized

// Every name that the page gives to a glow comes from here.
pub fn Strand.verdict(self) -> Verdict {
  spec known = identify(@ray.cloud, @ray.route())
  spec is_plain_to_see = @rays >= 40 and @brightness >= 0.12 and @share >= 0.15
  claim every arc: Arc {
    (result == :named(arc)) == (known == some(arc) and is_plain_to_see)
  }

  claim (result == :unrecognized) == (known is none)

  // A measurement that has gone wrong earns no name.
  claim if @brightness.is_nan() or @share.is_nan() or @ray.steps.is_empty() {
    result is not :named(_)
  }

  arc = identify(@ray.cloud, @ray.route()) else return :unrecognized
  stands_out = @brightness >= least_brightness and @share >= least_share
  if stands_out and @rays >= least_rays { :named(arc) } else { :faint }
}

pub fn Verdict.title(self) -> Text {
  match self {
    :named(arc) => arc.title
    :faint => "Too faint to name"
    :unrecognized => "Unrecognized light"
  }
}

// Nor do the words for a glow with no name happen to be those of an arc.
claim every arc: Arc {
  arc.title != Verdict.faint.title() and arc.title != Verdict.unrecognized.title()
}
