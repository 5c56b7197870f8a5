// A record of where all of a jar's matter was at one moment. The curves are drawn from these.
import ./window { Place }
import ./world { World }

// One is taken at each dawn and each dusk, so the curves show both ends of the daily swing. A last
// one is taken if all life dies, since the jar may be moved between then and its opening.
pub const hours_between_readings = 12

// `tissue` is in the order of the world's populations.
pub data Reading {
  hour: Size,
  place: Place,
  tissue: List<Size>,
  dissolved_carbon: Size,
  dissolved_nitrogen: Size,
  dissolved_oxygen: Size,
  detritus: Size,
  sediment: Size,
}

pub fn Reading.new(world: World, place: Place) -> Reading {
  Reading {
    hour: world.hour,
    place,
    tissue: world.populations.map<Size>(one => one.tissue),
    dissolved_carbon: world.dissolved_carbon,
    dissolved_nitrogen: world.dissolved_nitrogen,
    dissolved_oxygen: world.dissolved_oxygen,
    detritus: world.detritus,
    sediment: world.sediment,
  }
}
