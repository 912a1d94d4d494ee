// What a field guide would say about each arc. A story is shown with any of its arc's rays, so a
// white arc's tells of the turn that they share, and not of the faces that one of them meets.
import ../light/arcs { Arc }

pub table story(arc: Arc) -> Str {
  :halo_22          => "Two sides of a crystal make a 60° prism, which can't bend light by less than 22°. So the sky is dark inside the ring."
  :sun_dog          => "Plates float level, so they send the light of the 22° halo to just two spots. Red bends least, and is nearest the sun."
  :tangent          => "It's a V over a low sun, and opens into wings as the sun climbs. At last the wings meet those from below, in an oval."
  :primary_bow      => "Light that bounces once in a drop comes back within 42° of your shadow. It fills the bow, and piles up at the rim."
  :secondary_bow    => "A second bounce turns the colors inside out. Neither bow lights the gap between them, which is Alexander's dark band."
  :zero_order       => "Most of the light that meets a drop goes on through it. Nothing makes it pile up, so there's a glare and no bow."
  :pillar           => "It isn't a beam. Tilted crystals flash the sun at you, as ripples do in the glitter path on a lake."
  :circumzenithal   => "Its colors hardly overlap, so they're purer than a rainbow's. It vanishes once the sun is above 32°."
  :parhelic         => "The light leaves as if off an upright mirror. That turns it to any side but keeps its slope, so the ring stays at the sun's height."
  :circumhorizontal => "It needs a sun above 58°, so it's a sight of summer, and is never seen in the far north."
  :halo_46          => "An end and a side make a 90° prism. That spreads a little light over a very large ring."
  :supralateral     => "It's often taken for the 46° halo, but its colors are stronger, and its shape changes as the sun moves."
  :infralateral     => "Light goes in at the end of a level column. The two arcs slide together under the sun as it climbs."
  :parhelion_120    => "The bounces add up to just a third of a circle, however the plate is turned. The colors cancel, and leave white."
  :suncave_parry    => "William Parry drew it in 1820, while his ships were frozen into the Arctic ice. Its columns don't even roll."
  :sunvex_parry     => "This second V sits above that of the tangent arc. It fades away as the sun climbs."
  :lowitz           => "Tobias Lowitz sketched these in St. Petersburg in 1790. Many doubted them until they were photographed, two centuries later."
  :wegener          => "This is tangent arc light that has bounced off the column's end. Alfred Wegener, of continental drift, explained it."
  :diffuse          => "Light rattles around inside a column, meets its end, and comes back toward the sun's side of the sky."
  :halo_9           => "A side and the far slope make a thin 28° prism. In the real sky, this ring is often lost in the sun's glare."
  :halo_18          => "The light crosses from a slope at one end of the crystal to a slope at the other."
  :halo_20          => "The light cuts across the crystal's tip, between two opposite slopes."
  :halo_23          => "It hides between its brighter neighbors. Only its route, between an end and a far slope, gives it away."
  :halo_24          => "Together with the 22° and 23° halos, it makes what looks like one thick, blurred ring."
  :halo_35          => "Two slopes at the same end make an 80° prism, and the widest of the odd rings."
  :lower_parry      => "It takes columns that don't roll, and a sun that's high enough to lift it over the horizon."
  :tape             => "Columns that don't roll light only short pieces of the lateral arcs. They're named for the halo scholar Walter Tape."
  :helic            => "The light leaves as if off a mirror, set like a slanting side of the Parry column. The white loop crosses itself at the sun."
  :subhelic         => "Light bounces around inside a column, and comes out turned by a third of a circle around the column's axis."
  :liljequist       => "Gösta Liljequist noticed these bright stretches of the parhelic circle in Antarctica, in 1951."
  :hastings         => "It's the twin of the Wegener arc, made by columns that don't roll. Very few people have seen one."
  :kern             => "A bounce off a side carries the circumzenithal arc on around the zenith. It was reported in 1895, and not photographed until 2007."
}
