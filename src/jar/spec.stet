// The terms that a jar's claims are written in. They're worked out apart from the code that they
// check, so keep them that way.
part of jar

// With World's own limits, this is all that it takes to live out the rest of the ten years.
spec fn is_in_range(sealed: Sealed) -> Bool {
  sealed.world.hour <= sealed.age <= max_age
    and burdens_within(sealed.world.hour * max_hourly_burden, sealed.world.populations)
}

spec fn continues(before: Sealed, after: Sealed) -> Bool {
  after.at == before.at and after.age >= before.age and has_same_matter(before.world, after.world)
}

// The whole hours that pass in a jar from `start` to `end`, with no limit.
spec fn spec_hours_between(start: Moment, end: Moment, speed: Speed) -> Int {
  opaque
  (end - start).ms() * speed / 3_600_000
}

// A jar's age goes by the clock alone, never goes back, and stops when its time is up.
spec fn spec_age_of(sealed: Sealed, design: Design, now: Moment) -> Int {
  max(sealed.age, match design.terms {
    some(terms) =>
      min(spec_hours_between(sealed.at, min(now, terms.due), design.speed), 24 * terms.days)
    none => min(spec_hours_between(sealed.at, now, design.speed), 87_600)
  })
}

// The same for a whole jar, whose age is 0 until it's sealed.
pub spec fn Jar.spec_age(self, now: Moment) -> Size {
  sealed = @sealed else return 0
  spec_age_of(sealed, @design, now)
}

// `later` holds what `earlier` comes to by `now`, if it stays where it is.
spec fn has_caught_up(earlier: Jar, later: Jar, now: Moment) -> Bool {
  before = earlier.sealed else return later.sealed is none
  age = if earlier.is_opened { before.age } else { spec_age_of(before, earlier.design, now) }
  later.sealed is some(after)
    and after.at == before.at
    and after.age == age
    and identical(
      after.world,
      if earlier.is_opened { before.world } else { lived(before.world, earlier.place, age) },
    )
}

// The readings that it takes as it does so.
spec fn readings_due(jar: Jar, now: Moment) -> [Reading] {
  sealed = jar.sealed else return []
  if jar.is_opened { return [] }
  readings_until(sealed.world, jar.place, spec_age_of(sealed, jar.design, now))
}

// A jar whose time is up is left as it is, for `end`.
spec fn catches_up_unless_time_is_up(
  earlier: Jar,
  later: Jar,
  earlier_log: [Reading],
  log: [Reading],
  now: Moment,
) -> Bool {
  if earlier.needs_ending(now) {
    return identical(later, earlier) and identical(log, earlier_log)
  }

  has_caught_up(earlier, later, now) and identical(log, earlier_log + readings_due(earlier, now))
}

pub spec fn Jar.holds_the_same_as(self, other: Jar) -> Bool { identical(@sealed, other.sealed) }
