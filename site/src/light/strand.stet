// Decides whether some light in the sky deserves a name.
import json { Json }
import ./arcs { Arc, identify }
import ./ray { Ray }

// With fewer rays than this, a glow could be a fluke.
pub const least_rays = 40

// Light that's dimmer than this can hardly be seen, even against a clear sky.
pub const least_brightness = 0.12

// Light that's a smaller share of its spot than this is drowned by the rest.
pub const least_share = 0.15

// A reading is early until its sky has this many rays. Luck can flatter it, so it needs half as
// much again of each.
pub const fair_exposure = 3_000_000
const least_early_brightness = 0.18
const least_early_share = 0.225

// The light that one arc sends to one spot, or else all the light there that belongs to no arc.
// `ray` is one of the rays that brought it, and ends at the face where it left.
// A saved page that has no `is_early` is held to the usual limits.
pub data Strand { ray: Ray, rays: Int, brightness: F64, share: F64, is_early: Bool = false }
pub Strand is Json

pub type Verdict = named(Arc) | waiting | faint | unrecognized

pub fn Strand.source(self) -> Arc? { identify(@ray.cloud, @ray.route()) }

// Every name that the page gives to a glow comes from here.
pub fn Strand.verdict(self) -> Verdict {
  spec known = identify(@ray.cloud, @ray.route())
  spec is_plain_to_see = @rays >= 40 and @brightness >= 0.12 and @share >= 0.15
  spec could_be_luck = @is_early and not (@brightness >= 0.18 and @share >= 0.225)
  claim every arc: Arc {
    (result == :named(arc)) == (known == some(arc) and is_plain_to_see and not could_be_luck)
  }

  claim (result == :waiting) == (known is not none and is_plain_to_see and could_be_luck)
  claim (result == :unrecognized) == (known is none)

  // A measurement that has gone wrong earns no name.
  claim if @brightness.is_nan() or @share.is_nan() or @ray.steps.is_empty() {
    result is not :named(_)
  }

  arc = @source() else return :unrecognized
  stands_out = @brightness >= least_brightness and @share >= least_share
  if not stands_out or @rays < least_rays { return :faint }
  has_margin = @brightness >= least_early_brightness and @share >= least_early_share
  if has_margin or not @is_early { :named(arc) } else { :waiting }
}

// What a strand becomes, given a later reading of its spot. One that's waiting isn't called faint
// by an early reading, which may just as well be unlucky.
pub fn Strand.reconsidered(self, later: [Strand]) -> Strand {
  // The viewer keeps the ray that she's looking at, and any verdict that she's been given.
  claim identical(result.ray, @ray)
  claim if @verdict() != :waiting { identical(result, self) }

  // A new verdict is one that the same arc has in the later reading.
  claim identical(result, self) or any other in later {
    other.source() == @source() and other.verdict() == result.verdict()
  }

  // The wait is over once a reading isn't early.
  claim if later.any(other => other.source() == @source())
      and later.all(other => not other.is_early) {
    result.verdict() != :waiting
  }

  if @verdict() != :waiting { return self }
  fresh = later.first_where(other => other.source() == @source()) else return self
  if fresh.is_early and fresh.verdict() is not :named(_) { return self }
  Strand { ..fresh, ray: @ray }
}

pub fn Verdict.title(self) -> Text {
  match self {
    :named(arc) => arc.title
    :waiting => "Gathering rays…"
    :faint => "Too faint to name"
    :unrecognized => "Unrecognized light"
  }
}

// Nor do the words for a glow with no name happen to be those of an arc.
claim every arc: Arc {
  arc.title != Verdict.waiting.title()
    and arc.title != Verdict.faint.title()
    and arc.title != Verdict.unrecognized.title()
}
