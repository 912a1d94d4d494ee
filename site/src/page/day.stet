// The weather that the viewer has chosen.
import ../guide/days { Day }
import ../light/vector { toward }
import ../light/weather { Amount, Cloud, Weather, Wobble, nearest_sun_height }

pub const usual_weather = Day.diamond_dust.weather()

pub var weather = usual_weather

// How far along the shore the sun has been moved, in degrees. The whole sky goes with the sun, so
// only the drawing of the shore needs this.
pub var sun_bearing = 0.0

pub live sun = toward(0.0, @weather.sun_height)

// This is none once the viewer has mixed a day of her own.
pub live preset = Day.all.first_where(each_day => each_day.weather() == @weather)

pub fn choose(chosen: Weather) { @weather = chosen }
pub fn set_amount(cloud: Cloud, amount: Amount) { @weather.set_amount(cloud, amount) }
pub fn set_wobble(wobble: Wobble) { @weather.wobble = wobble }
pub fn set_sun_height(degrees: F64) { @weather.sun_height = nearest_sun_height(degrees) }
pub fn set_sun_bearing(degrees: F64) { @sun_bearing = degrees }
pub fn move_sun_along(degrees: F64) { @sun_bearing += degrees }
