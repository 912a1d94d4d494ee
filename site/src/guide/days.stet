// Days that are worth going out for.
import ../light/weather { Weather }

pub table Day  | title: Str       | tip: Str {
  diamond_dust | "Diamond dust"   | "Drag the sky or the sun, and select any glow to see what made it."
  shower       | "Passing shower" | "Rain keeps its best for those who turn their backs on the sun."
  sunset       | "Frosty sunset"  | "Gusts tip the plates, and stretch the sun's reflection into a pillar."
  noon         | "Summer noon"    | "Under a sun this high, the brightest colors are near the horizon."
  polar        | "South Pole"     | "Some of these arcs cross the whole sky. Follow them round."
  odd_rings    | "Odd rings"      | "Pointed crystals make rings within rings. Magnify to tell them apart."
}

pub fn Day.weather(self) -> Weather {
  match self {
    :diamond_dust => Weather(20.0, [(:tumbling, 5), (:plates, 3), (:columns, 3), (:parry, 1)])
    :shower => Weather(12.0, [(:rain, 7)])
    :sunset => Weather(2.0, [(:tumbling, 2), (:plates, 8), (:columns, 1)], wobble: 6)
    :noon => Weather(66.0, [(:tumbling, 2), (:plates, 4), (:columns, 3)])
    :polar => Weather(12.0, [(:plates, 1), (:columns, 8), (:parry, 4), (:lowitz, 1)])
    :odd_rings => Weather(40.0, [(:pyramids, 8)])
  }
}
