// The checks on a saved jar, which the store's rules make when one is replaced by another.
part of jar

// Whether a saved jar may be replaced by `later`, at `now`. The claims on Jar cover its methods,
// and this is for code that would swap the whole jar for another.
pub fn Jar.may_become(self, later: Jar, now: Moment) -> Bool {
  claim never panics

  if later == self { return true }
  if @is_opened or @is_missed or later.design != @design { return false }
  if later.stock != @stock and later.stock.excess_over(@design.choice) is not none { return false }

  if @needs_ending(now) {
    if @sealed is none { return later == Jar { ..self, is_missed: true } }
    if not later.is_opened or later.place != @place { return false }
  }

  before = @sealed else return later.is_stocking_or_just_sealed(now)
  after = later.sealed else return false
  later.stock == @stock
    and after.at == before.at
    and after.age == max(before.age, @design.age_on_clock(before.at, now))
    and (after.world.hour == after.age or not after.world.has_life())
    and before.world.may_become(after.world)
}

// Whether it's yet to be sealed, or was sealed `now` with just its stock inside.
fn Jar.is_stocking_or_just_sealed(self, now: Moment) -> Bool {
  if @is_opened or @is_missed { return false }
  sealed = @sealed else return true
  sealed == Sealed { at: now, age: 0, world: World(@design.liters, @stock) }
}

// Whether `later` is this jar with a `due` in the future, and its own time isn't up.
pub fn Jar.may_change_due_to(self, later: Jar, now: Moment) -> Bool {
  terms = later.design.terms else return false
  not @is_over(now)
    and now < terms.due
    and @design.differs_only_in_due(later.design)
    and @differs_only_in_design(later)
}

fn Jar.differs_only_in_design(self, other: Jar) -> Bool {
  // A new field won't compile until it's listed here.
  Jar { design: _, stock, place, sealed, is_opened, is_missed } = other
  (@stock, @place, @sealed, @is_opened, @is_missed) == (stock, place, sealed, is_opened, is_missed)
}

fn Design.differs_only_in_due(self, other: Design) -> Bool {
  terms = @terms else return other == self
  due = other.terms?.due else return false
  other == Design { ..self, terms: Terms { ..terms, due } }
}

// Whether the two agree in all that a student decides.
pub fn Jar.is_arranged_like(self, other: Jar) -> Bool {
  (@stock, @place, @sealed_at(), @is_opened)
    == (other.stock, other.place, other.sealed_at(), other.is_opened)
}

// The jar as it stands at `now`, and the readings that it takes until then. It's for claims about
// what is saved, and is optional only because, to a proof, a call that runs out of memory gives
// none.
pub fn Jar.as_of(self, now: Moment) -> (Jar, List<Reading>)? {
  claim if result is some((jar, log)) {
    has_caught_up(self, jar, now) and identical(log, readings_due(self, now))
  }

  var jar = copy self, log = List<Reading>()
  jar.catch_up(now, edit log)
  (jar, log)
}
