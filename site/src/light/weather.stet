// What the viewer chooses: the sun's height, the day's clouds and how still the air is.
import json { Json }

// A cloud is made of one kind of particle, which falls in one kind of orientation.
pub table Cloud | title: Str        | particle: Str    | habit: Str {
  tumbling      | "Tumbling prisms" | "tumbling prism" | "Turned every which way"
  plates        | "Plates"          | "plate"          | "Float flat, like leaves"
  columns       | "Columns"         | "column"         | "Lie level, and roll"
  parry         | "Parry columns"   | "Parry column"   | "Lie level, one side up"
  lowitz        | "Lowitz plates"   | "Lowitz plate"   | "Spin on a long diagonal"
  pyramids      | "Pyramids"        | "pyramid"        | "Pointed, and tumbling"
  rain          | "Rain"            | "raindrop"       | "Round drops of water"
}

pub Cloud is Json

pub const lowest_sun = 1.0
pub const highest_sun = 90.0
pub const thickest = 10
pub const gustiest = 8

pub type SunHeight = F64 where lowest_sun <= it <= highest_sun
pub type Amount = Int where 0 <= it <= thickest
pub type Wobble = Int where 1 <= it <= gustiest

// There's an amount for each cloud, in the table's order.
pub data Weather { sun_height: SunHeight, amounts: [Amount; 7], wobble: Wobble }
pub Weather is Json

pub fn Weather.new(
  sun_height: SunHeight,
  clouds: [(Cloud, Amount)],
  wobble: Wobble = 1,
) -> Weather {
  var weather = Weather { sun_height, amounts: [0; 7], wobble }
  for (cloud, amount) in clouds { weather.set_amount(cloud, amount) }
  weather
}

pub fn Weather.amount(self, cloud: Cloud) -> Amount { @amounts[Int(cloud)] }
pub fn Weather.set_amount(edit self, cloud: Cloud, amount: Amount) { @amounts[Int(cloud)] = amount }
pub fn Weather.cover(self) -> Int { @amounts.sum() }
pub fn Weather.is_clear(self) -> Bool { @cover() == 0 }

// The nearest height that the sun can have, to half a degree.
pub fn nearest_sun_height(degrees: F64) -> SunHeight {
  ((degrees * 2.0).round() / 2.0).max_ignoring_nan(lowest_sun).min_ignoring_nan(highest_sun)
}

expect [-5.0, 22.3, 400.0, F64.nan()].map(nearest_sun_height) == [1.0, 22.5, 90.0, 1.0]
expect Weather(20.0, []).amounts.size == Cloud.all.size
