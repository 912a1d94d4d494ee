// How rare each arc is in the real sky, and where and on what kind of day to look for it here.
import ../light/arcs { Arc }
import ../light/weather { Weather }
import ./days { Day }

pub table Rarity | title: Str  | how_often: Str {
  common         | "Common"    | "Many times a year, for those who look up"
  uncommon       | "Uncommon"  | "A few times in a good year"
  rare           | "Rare"      | "Worth waiting years for"
  legendary      | "Legendary" | "Once in a lifetime, unless you live near a pole"
}

pub table rarity(arc: Arc) -> Rarity {
  :halo_22 or :sun_dog or :tangent or :pillar or :circumzenithal      => :common
  :primary_bow or :secondary_bow or :zero_order                       => :common
  :parhelic or :circumhorizontal or :halo_46 or :parhelion_120        => :uncommon
  :supralateral or :infralateral or :suncave_parry or :lowitz         => :uncommon
  :halo_9 or :halo_18 or :halo_20 or :halo_23 or :halo_24 or :halo_35 => :rare
  :sunvex_parry or :wegener or :diffuse                               => :rare
  :lower_parry or :tape or :helic or :subhelic                        => :legendary
  :liljequist or :hastings or :kern                                   => :legendary
}

pub table best_weather(arc: Arc) -> Weather {
  :halo_22 or :sun_dog or :tangent or :circumzenithal => Day.diamond_dust.weather()
  :parhelic or :parhelion_120 or :suncave_parry => Day.diamond_dust.weather()
  :primary_bow or :secondary_bow or :zero_order => Day.shower.weather()
  :pillar                                       => Day.sunset.weather()
  :circumhorizontal                             => Day.noon.weather()
  :supralateral or :sunvex_parry or :diffuse    => Day.polar.weather()
  :tape or :helic or :subhelic                  => Day.polar.weather()
  :halo_9 or :halo_18 or :halo_20               => Day.odd_rings.weather()
  :halo_23 or :halo_24 or :halo_35              => Day.odd_rings.weather()
  :halo_46                                      => Weather(30.0, [(:tumbling, 10)])
  :infralateral or :wegener                     => Weather(30.0, [(:columns, 10)])
  :lower_parry or :hastings                     => Weather(45.0, [(:parry, 6)])
  :lowitz                                       => Weather(25.0, [(:lowitz, 8)])
  :liljequist or :kern                          => Weather(6.0, [(:plates, 10)])
}

// This finishes a sentence that begins with "Look".
pub table where_to_look(arc: Arc) -> Str {
  :halo_22          => "for a ring around the sun, a spread hand away"
  :sun_dog          => "for a blaze level with the sun, on either side"
  :tangent          => "for wings of light, a spread hand above or below the sun"
  :primary_bow      => "behind you, for a bright bow"
  :secondary_bow    => "behind you, for a wide, faint bow"
  :zero_order       => "at the glare around the sun"
  :pillar           => "straight above a low sun"
  :circumzenithal   => "for a smile of color, nearly overhead"
  :parhelic         => "for a white line that circles the sky at the sun's height"
  :circumhorizontal => "for a band of color, far below a high sun"
  :halo_46          => "for a faint ring, two spread hands from the sun"
  :supralateral     => "for a huge colored arch over the sun"
  :infralateral     => "low down, for colors that curve away from the sun"
  :parhelion_120    => "for a white spot over your shoulder, at the sun's height"
  :suncave_parry    => "above the sun, for an arc that curves down like a cap"
  :sunvex_parry     => "above a low sun, for a high, sharp V"
  :lowitz           => "beside the sun, for short arcs that slant up and down"
  :wegener          => "high on either side, for a thin arc that runs behind you"
  :diffuse          => "behind you, for a soft cross at the sun's height"
  :halo_9           => "for a small ring, close around the sun"
  :halo_18          => "for the second ring out from the sun"
  :halo_20          => "for the third ring out from the sun"
  :halo_23          => "in the thickest of the rings, among its other light"
  :halo_24          => "at the outer part of the thickest ring"
  :halo_35          => "for a ring that stands alone, beyond the thickest"
  :lower_parry      => "for a colored arc well below the sun"
  :tape             => "for a small bright hook of color, far to the side of the sun"
  :helic            => "overhead, for a white loop that comes down to cross itself at the sun"
  :subhelic         => "far to the side, for a white arc that climbs as it goes"
  :liljequist       => "behind you and to one side, for a long white patch"
  :hastings         => "high on either side, for a faint streak that leads from the arc above the sun"
  :kern             => "overhead, for a pale ring around the zenith"
}
