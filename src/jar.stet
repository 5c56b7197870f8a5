// A jar's life: it's stocked, sealed, left by the window and finally opened.
//
// Nothing runs while nobody is looking. Whatever touches a sealed jar first lives out every hour
// that has passed, one by one, which gives exactly what following it live would have.
part jar/stage, jar/clock, jar/checks, jar/spec, proofs/jar

import error
import server/store
import ./history { lived, pause_is_ignored, readings_until }
import ./reading { hours_between_readings, Reading }
import ./sight { Sight }
import ./stock { Stock }
import ./window { hours_per_day, Place }
import ./world { burdens_within, has_same_matter, max_hourly_burden, Liters, World }

// A jar's clock stops after ten years, which limits the work and the storage that it can take.
pub const max_days = 3_650
pub const max_age = max_days * hours_per_day

// Hours in the jar for each real hour. The fastest is a year a second.
pub type Speed = Int where 1 <= it <= 31_536_000

pub type Days = Int where 1 <= it <= max_days

// The time of a jar in an experiment is up once it has lived `days`, or at `due`.
pub data Terms { experiment: Text, due: Moment, days: Days }

// What the teacher decides. `choice` is the most of each thing that the student may put in.
pub data Design { liters: Liters, speed: Speed, choice: Stock, terms: Terms? = none }

// `age` is in the jar's hours. The world's own hour stops when the last life in it dies.
data Sealed { at: Moment, age: Size, world: World }

pub type Jar {
  pub readonly design: Design,
  pub readonly stock: Stock = Stock {},
  pub readonly place: Place = :desk,
  sealed: Sealed? = none,  // This is private, so that nobody can look inside.
  pub readonly is_opened: Bool = false,
  pub readonly is_missed: Bool = false,  // It wasn't sealed before its experiment was due.
}
  claim if @sealed is some(inside) { is_in_range(inside) and not @is_missed }

  // A jar in an experiment was sealed before it was due, and never lives an hour past its time.
  claim if @sealed is some(inside) and @design.terms is some(terms) {
    inside.at < terms.due
      and inside.age <= 24 * terms.days
      and inside.age <= spec_hours_between(inside.at, terms.due, @design.speed)
  }

  // Once a jar is sealed it stays so, with the same stock, and its world only moves on.
  claim every method {
    if old @sealed is some(before) {
      @stock == old @stock and @sealed is some(after) and continues(before, after)
    }
  }

  // Of its design only `due` can change, and then nothing else does.
  claim every method { (old @design).differs_only_in_due(@design) }
  claim every method { @design == old @design or @differs_only_in_design(old self) }
  claim every method {
    if old @is_opened or old @is_missed { identical(self, old self) }
  }

pub Jar is Equal, store.Row

pub fn Jar.new(design: Design) -> Jar { Jar { design } }

pub fn Jar.sealed_at(self) -> Moment? { @sealed?.at }

pub data Contents { age: Size, place: Place, world: World }

// Returns what's inside, once the jar has been opened.
pub fn Jar.contents(self) -> Contents? {
  claim if not @is_opened { result is none }

  if not @is_opened { return none }
  Sealed { age, world, .. } = try @sealed
  Contents { age, place: @place, world }
}

pub fn Jar.restock(edit self, stock: Stock, now: Moment) {
  claim succeeds
    == (@sealed is none and not @is_over(now) and stock.excess_over(@design.choice) is none)
  claim if succeeds { @stock == stock }

  @require_stage([:stocking], now)
  if stock.excess_over(@design.choice) is some(name) {
    fail error.with_field(
      error.bad_request("that's more than you were given", code: "too_much"),
      name,
    )
  }

  @stock = stock
}

pub fn Jar.seal(edit self, now: Moment) {
  claim never panics
  claim succeeds == (old @sealed is none and not (old self).is_over(now) and @stock.has_life())

  @require_stage([:stocking], now)
  if not @stock.has_life() {
    fail error.conflict("put something alive in first", code: "no_life")
  }

  @sealed = Sealed { at: now, age: 0, world: World(@design.liters, @stock) }
}

// Lives out the hours up to `now`, and adds their readings to `log`. If the clock has been set
// back, the jar waits for it.
fn Jar.catch_up(edit self, now: Moment, edit log: List<Reading>) {
  claim never panics
  claim terminates
  claim @place == old @place and @is_opened == old @is_opened and @is_missed == old @is_missed
  claim has_caught_up(old self, self, now)
  claim if old @sealed is some(before) and @sealed is some(after) and not @is_opened {
    (after.world.hour == after.age or not after.world.has_life())
      and before.world.may_become(after.world)
  }

  claim if log.size > old log.size { self != old self }
  claim identical(log, old log + readings_due(old self, now))

  if @is_opened { return }
  edit sealed = @sealed else return
  sealed.age = max(sealed.age, @design.age_on_clock(sealed.at, now))
  spec start = sealed.world
  while sealed.world.hour < sealed.age and sealed.world.has_life() {
    invariant has_same_matter(start, sealed.world)
    invariant sealed.world == start or (sealed.world.hour > start.hour and start.has_life())
    invariant start.hour <= sealed.world.hour <= sealed.age
    invariant identical(sealed.world, lived(start, @place, sealed.world.hour))
    invariant identical(log, old log + readings_until(start, @place, sealed.world.hour))

    if sealed.world.hour % hours_between_readings == 0 { log.push(Reading(sealed.world, @place)) }
    sealed.world.pass_hour(@place)
    if not sealed.world.has_life() { log.push(Reading(sealed.world, @place)) }
  }

  proof pause_is_ignored(start, @place, sealed.world.hour, sealed.age)
}

pub fn Jar.visit(edit self, now: Moment, edit log: List<Reading>) -> Sight {
  claim never panics
  claim succeeds == (old @sealed is not none and not (old self).is_over(now))
  claim @place == old @place and @is_opened == old @is_opened
  claim catches_up_unless_time_is_up(old self, self, old log, log, now)
  claim (old self).may_become(self, now)
  claim if log.size > old log.size { self != old self }
  claim if succeeds and @sealed is some(inside) { result == sight.look(inside.world, inside.age) }
  claim if succeeds { result.is_at((old self).spec_age(now)) }

  @require_stage([:sealed], now)
  @catch_up(now, edit log)
  sealed = @sealed else never
  sight.look(sealed.world, sealed.age)
}

// The hours that have already passed are spent in the old place.
pub fn Jar.move(edit self, place: Place, now: Moment, edit log: List<Reading>) {
  claim never panics
  claim succeeds == not (old self).is_over(now)
  claim (fails or @place == place) and @is_opened == old @is_opened
  claim @is_missed == old @is_missed and @needs_ending(now) == (old self).needs_ending(now)
  claim identical(@design, old @design)
    and identical(@stock, old @stock)
    and @sealed_at() == (old self).sealed_at()
  claim catches_up_unless_time_is_up(old self, self, old log, log, now)
  claim (old self).may_become(self, now)

  @require_stage([:stocking, :sealed], now)
  @catch_up(now, edit log)
  @place = place
}

pub fn Jar.open(edit self, now: Moment, edit log: List<Reading>) {
  claim never panics
  claim succeeds == (old @sealed is not none and not (old self).is_over(now))
  claim @place == old @place and @is_opened == (succeeds or old @is_opened)
  claim catches_up_unless_time_is_up(old self, self, old log, log, now)
  claim (old self).may_become(self, now)

  @require_stage([:sealed], now)
  @catch_up(now, edit log)
  @is_opened = true
}

// Opens a jar whose time is up, or marks it as missed. It doesn't matter how late this is, since
// the jar's age stopped on time.
pub fn Jar.end(edit self, now: Moment, edit log: List<Reading>) {
  proved require @needs_ending(now)
  claim never panics
  claim @place == old @place and @stock == old @stock
  claim if @sealed is some(inside) and @design.terms is some(terms) {
    inside.age == min(24 * terms.days, spec_hours_between(inside.at, terms.due, @design.speed))
  }

  claim @is_opened == (old @sealed is not none) and @is_missed == (old @sealed is none)
  claim has_caught_up(old self, self, now) and identical(log, old log + readings_due(old self, now))
  claim (old self).may_become(self, now)

  @catch_up(now, edit log)
  if @sealed is none { @is_missed = true } else { @is_opened = true }
}

// Gives it its experiment's new `due`. It lives no hours now, so this is quick for a whole class.
// A jar whose time is up keeps the old one, or its result would depend on how soon it was ended.
pub fn Jar.change_due(edit self, due: Moment, now: Moment) {
  claim never panics
  claim if succeeds and old @design.terms is not none and not (old self).is_over(now) {
    @design.terms?.due == due and (old self).may_change_due_to(self, now) and not @is_over(now)
  } else {
    identical(self, old self)
  }

  claim fails
    == (old @design.terms is not none
      and not (old self).is_over(now)
      and (due <= now or (old self).has_lived_past(due)))

  // A time in the future is only refused if the jar is ahead of the clock.
  claim if fails and due > now {
    @sealed is some(inside)
      and (inside.at > now or inside.age > spec_hours_between(inside.at, now, @design.speed))
  }

  terms = @design.terms else return
  if @is_over(now) { return }

  // If the clock has been set back, a time in the future may already be past for the jar.
  if due <= now or @has_lived_past(due) { fail past_due }
  @design = Design { ..@design, terms: Terms { ..terms, due } }
}

pub const past_due = error.bad_request("it has to be due in the future", code: "past_due")
