// Where a jar stands, and the light that reaches it through the day.
import json { Json }
import ./species { Percent }

pub const hours_per_day = 24
pub const dawn = 6  // o'clock

// How fast everything breathes, as a percentage of the rate at room temperature.
pub type Warmth = Int where 0 <= it <= 200

pub table Place | brightness: Percent | warmth: Warmth {
  cupboard      | 0                   | 80
  bookshelf     | 20                  | 90
  desk          | 60                  | 100
  windowsill    | 100                 | 150
}

pub Place is Json

// A jar is sealed at dawn, so its days begin with twelve hours of light.
const daylight = [40, 115, 180, 235, 290, 340, 340, 290, 235, 180, 115, 40]

// The strength of the sun in a jar's `hour`, as a percentage of its average over a whole day.
pub fn sunshine(hour: Size) -> Size { daylight.get(hour % hours_per_day) else 0 }

// The first day is 1.
pub fn day_of(hour: Size) -> Size { hour / hours_per_day + 1 }

pub fn is_daytime(hour: Size) -> Bool { sunshine(hour) > 0 }

expect daylight.sum() == 24 * 100
expect is_daytime(0) and is_daytime(11) and not is_daytime(12) and is_daytime(24)
