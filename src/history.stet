// What a jar that's followed live, an hour at a time, comes to. Only claims use this, and they show
// that catching up later gives exactly the same.
import ./reading { Reading }
import ./window { Place }
import ./world { World }

// The world once its jar is `age` hours old, if it stands in `place` until then.
pub spec fn lived(world: World, place: Place, age: Int) -> World {
  decreases age
  claim world.hour <= result.hour <= max(age, world.hour)
  claim result.hour >= age or next_hour(result, place) is none
  claim if next_hour(world, place) is none { identical(result, world) }

  if age <= world.hour { return world }
  before = lived(world, place, age - 1)
  next_hour(before, place) else before
}

// The readings that it takes on the way: at each dawn and dusk that finds life in it, and as its
// last life dies.
pub spec fn readings_until(world: World, place: Place, age: Int) -> [Reading] {
  decreases age
  claim if next_hour(world, place) is none { result.size == 0 }

  if age <= world.hour { return [] }
  before = lived(world, place, age - 1)
  earlier = readings_until(world, place, age - 1)
  after = next_hour(before, place) else return earlier
  earlier
    + reading_if(before.hour % 12 == 0, before, place)
    + reading_if(not after.has_life(), after, place)
}

spec fn reading_if(is_due: Bool, world: World, place: Place) -> [Reading] {
  if is_due and reading_of(world, place) is some(reading) { [reading] } else { [] }
}

// A world's hours stop when its last life dies.
pub spec fn next_hour(world: World, place: Place) -> World? {
  claim if result is some(later) { later.hour == world.hour + 1 }

  if world.has_life() and world.can_pass_hour() { after_pass_hour(world, place) } else { none }
}

// These two let a spec function call the real code. They're optional only because, to a proof, a
// call that runs out of memory gives none.
fn after_pass_hour(world: World, place: Place) -> World? {
  proved require world.can_pass_hour()
  claim if result is some(later) { later.hour == world.hour + 1 }

  var later = copy world
  later.pass_hour(place)
  later
}

fn reading_of(world: World, place: Place) -> Reading? { Reading(world, place) }

// Stopping at `pause` on the way to `age` makes no difference.
pub proof fn pause_is_ignored(world: World, place: Place, pause: Int, age: Int) {
  require pause <= age
  decreases age - pause

  spec paused = lived(world, place, pause)
  claim identical(lived(paused, place, age), lived(world, place, age))
  claim identical(
    readings_until(world, place, pause) + readings_until(paused, place, age),
    readings_until(world, place, age),
  )

  if pause < age { pause_is_ignored(world, place, pause, age - 1) }
}
