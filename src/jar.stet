// A jar's life: it's stocked, sealed, left by the window and finally opened.
//
// Nothing runs while nobody is looking. Whatever touches a sealed jar first lives out every hour
// that has passed, one by one, which gives exactly what following it live would have.
part jar/stage, proofs/jar

import error
import server/store
import ./history { lived, pause_is_ignored, readings_until }
import ./reading { hours_between_readings, Reading }
import ./sight { Sight }
import ./stock { Stock }
import ./window { hours_per_day, Place }
import ./world { burdens_within, has_same_matter, max_hourly_burden, Liters, World }

// A jar's clock stops after ten years, which limits the work and the storage that it can take.
pub const max_days = 3_650
pub const max_age = max_days * hours_per_day

// Hours in the jar for each real hour. The fastest is a year a second.
pub type Speed = Int where 1 <= it <= 31_536_000

pub type Days = Int where 1 <= it <= max_days

// The time of a jar in an experiment is up once it has lived `days`, or at `due`.
pub data Terms { experiment: Text, due: Moment, days: Days }

// What the teacher decides. `choice` is the most of each thing that the student may put in.
pub data Design { liters: Liters, speed: Speed, choice: Stock, terms: Terms? = none }

// `age` is in the jar's hours. The world's own hour stops when the last life in it dies.
data Sealed { at: Moment, age: Size, world: World }

pub type Jar {
  pub readonly design: Design,
  pub readonly stock: Stock = Stock {},
  pub readonly place: Place = :desk,
  sealed: Sealed? = none,  // This is private, so that nobody can look inside.
  pub readonly is_opened: Bool = false,
  pub readonly is_missed: Bool = false,  // It wasn't sealed before its experiment was due.
}
  claim if @sealed is some(inside) { is_in_range(inside) and not @is_missed }

  // A jar in an experiment was sealed before it was due, and never lives an hour past its time.
  claim if @sealed is some(inside) and @design.terms is some(terms) {
    inside.at < terms.due
      and inside.age <= 24 * terms.days
      and inside.age <= hours_between(inside.at, terms.due, @design.speed)
  }

  // Once a jar is sealed it stays so, with the same stock, and its world only moves on.
  claim every method {
    if old @sealed is some(before) {
      @stock == old @stock and @sealed is some(after) and continues(before, after)
    }
  }

  // Of its design only `due` can change, and then nothing else does.
  claim every method { (old @design).differs_only_in_due(@design) }
  claim every method { @design == old @design or @differs_only_in_design(old self) }
  claim every method {
    if old @is_opened or old @is_missed { identical(self, old self) }
  }

pub Jar is Equal, store.Row

// With World's own limits, this is all that it takes to live out the rest of the ten years.
spec fn is_in_range(sealed: Sealed) -> Bool {
  sealed.world.hour <= sealed.age <= max_age
    and burdens_within(sealed.world.hour * max_hourly_burden, sealed.world.populations)
}

spec fn continues(before: Sealed, after: Sealed) -> Bool {
  after.at == before.at and after.age >= before.age and has_same_matter(before.world, after.world)
}

// A jar's age goes by the clock alone, never goes back, and stops when its time is up.
spec fn age_at(sealed: Sealed, design: Design, now: Moment) -> Int {
  max(sealed.age, match design.terms {
    some(terms) => min(hours_between(sealed.at, min(now, terms.due), design.speed), 24 * terms.days)
    none => min(hours_between(sealed.at, now, design.speed), 87_600)
  })
}

spec fn hours_between(start: Moment, end: Moment, speed: Speed) -> Int {
  opaque
  (end - start).ms() * speed / 3_600_000
}

pub spec fn Jar.age_by(self, now: Moment) -> Size {
  sealed = @sealed else return 0
  age_at(sealed, @design, now)
}

// `later` holds what `earlier` comes to by `now`, if it stays where it is.
spec fn has_caught_up(earlier: Jar, later: Jar, now: Moment) -> Bool {
  before = earlier.sealed else return later.sealed is none
  age = if earlier.is_opened { before.age } else { age_at(before, earlier.design, now) }
  later.sealed is some(after)
    and after.at == before.at
    and after.age == age
    and identical(
      after.world,
      if earlier.is_opened { before.world } else { lived(before.world, earlier.place, age) },
    )
}

// The readings that it takes as it does so.
spec fn readings_due(jar: Jar, now: Moment) -> [Reading] {
  sealed = jar.sealed else return []
  if jar.is_opened { return [] }
  readings_until(sealed.world, jar.place, age_at(sealed, jar.design, now))
}

// A jar whose time is up is left as it is, for `end`.
spec fn catches_up_unless_time_is_up(
  earlier: Jar,
  later: Jar,
  earlier_log: [Reading],
  log: [Reading],
  now: Moment,
) -> Bool {
  if earlier.needs_ending(now) {
    return identical(later, earlier) and identical(log, earlier_log)
  }

  has_caught_up(earlier, later, now) and identical(log, earlier_log + readings_due(earlier, now))
}

pub fn Jar.new(design: Design) -> Jar { Jar { design } }

pub fn Jar.sealed_at(self) -> Moment? { @sealed?.at }

// Whether it has been sealed in an experiment, so that it has a result, or will have.
pub fn Jar.is_entered(self) -> Bool {
  // It stays so, even once it's opened or its time is up.
  claim if @design.terms is not none and @sealed_at() is not none { result }

  @design.terms is not none and @sealed is not none
}

// When it will open by itself, or be missed. Returns none if that has been saved already, or it
// isn't in an experiment.
pub fn Jar.ends_at(self) -> Moment? {
  terms = try @design.terms
  if @is_opened or @is_missed { return none }
  sealed = @sealed else return terms.due
  min(terms.due, sealed.at + time_to_live(terms.days, @design.speed))
}

// Whether its time is up, at `due` or by having lived its days, and `end` has yet to record that.
pub fn Jar.needs_ending(self, now: Moment) -> Bool { @ends_at() is some(end) and end <= now }

// How far its clock would move if it caught up at `now`.
pub fn Jar.hours_behind(self, now: Moment) -> Size {
  claim result == if @is_opened { 0 } else { @age_by(now) - (@sealed?.age else 0) }

  if @is_opened { return 0 }
  sealed = @sealed else return 0
  max(0, @design.age_between(sealed.at, now) - sealed.age)
}

pub data Contents { age: Size, place: Place, world: World }

// Returns what's inside, once the jar has been opened.
pub fn Jar.contents(self) -> Contents? {
  claim if not @is_opened { result is none }

  if not @is_opened { return none }
  Sealed { age, world, .. } = try @sealed
  Contents { age, place: @place, world }
}

pub fn Jar.restock(edit self, stock: Stock, now: Moment) {
  claim succeeds
    == (@sealed is none and not @is_over(now) and stock.excess_over(@design.choice) is none)
  claim if succeeds { @stock == stock }

  @require_stage([:stocking], now)
  if stock.excess_over(@design.choice) is some(name) {
    fail error.with_field(
      error.bad_request("that's more than you were given", code: "too_much"),
      name,
    )
  }

  @stock = stock
}

pub fn Jar.seal(edit self, now: Moment) {
  claim never panics
  claim succeeds == (old @sealed is none and not (old self).is_over(now) and @stock.has_life())

  @require_stage([:stocking], now)
  if not @stock.has_life() {
    fail error.conflict("put something alive in first", code: "no_life")
  }

  @sealed = Sealed { at: now, age: 0, world: World(@design.liters, @stock) }
}

// Lives out the hours up to `now`, and adds their readings to `log`. If the clock has been set
// back, the jar waits for it.
fn Jar.catch_up(edit self, now: Moment, edit log: List<Reading>) {
  claim never panics
  claim terminates
  claim @place == old @place and @is_opened == old @is_opened and @is_missed == old @is_missed
  claim has_caught_up(old self, self, now)
  claim if old @sealed is some(before) and @sealed is some(after) and not @is_opened {
    (after.world.hour == after.age or not after.world.has_life())
      and before.world.may_become(after.world)
  }

  claim if log.size > old log.size { self != old self }
  claim identical(log, old log + readings_due(old self, now))

  if @is_opened { return }
  edit sealed = @sealed else return
  sealed.age = max(sealed.age, @design.age_between(sealed.at, now))
  spec start = sealed.world
  while sealed.world.hour < sealed.age and sealed.world.has_life() {
    invariant has_same_matter(start, sealed.world)
    invariant sealed.world == start or (sealed.world.hour > start.hour and start.has_life())
    invariant start.hour <= sealed.world.hour <= sealed.age
    invariant identical(sealed.world, lived(start, @place, sealed.world.hour))
    invariant identical(log, old log + readings_until(start, @place, sealed.world.hour))

    if sealed.world.hour % hours_between_readings == 0 { log.push(Reading(sealed.world, @place)) }
    sealed.world.pass_hour(@place)
    if not sealed.world.has_life() { log.push(Reading(sealed.world, @place)) }
  }

  proof pause_is_ignored(start, @place, sealed.world.hour, sealed.age)
}

// The jar as it stands at `now`, and the readings that it takes until then. It's for claims about
// what is saved, and is optional only because, to a proof, a call that runs out of memory gives
// none.
pub fn Jar.as_of(self, now: Moment) -> (Jar, List<Reading>)? {
  claim if result is some((jar, log)) {
    has_caught_up(self, jar, now) and identical(log, readings_due(self, now))
  }

  var jar = copy self, log = List<Reading>()
  jar.catch_up(now, edit log)
  (jar, log)
}

pub spec fn Jar.holds_the_same_as(self, other: Jar) -> Bool { identical(@sealed, other.sealed) }

pub fn Jar.visit(edit self, now: Moment, edit log: List<Reading>) -> Sight {
  claim never panics
  claim succeeds == (old @sealed is not none and not (old self).is_over(now))
  claim @place == old @place and @is_opened == old @is_opened
  claim catches_up_unless_time_is_up(old self, self, old log, log, now)
  claim (old self).may_become(self, now)
  claim if log.size > old log.size { self != old self }
  claim if succeeds and @sealed is some(inside) { result == sight.look(inside.world, inside.age) }
  claim if succeeds { result.is_at((old self).age_by(now)) }

  @require_stage([:sealed], now)
  @catch_up(now, edit log)
  sealed = @sealed else never
  sight.look(sealed.world, sealed.age)
}

// The hours that have already passed are spent in the old place.
pub fn Jar.move(edit self, place: Place, now: Moment, edit log: List<Reading>) {
  claim never panics
  claim succeeds == not (old self).is_over(now)
  claim (fails or @place == place) and @is_opened == old @is_opened
  claim @is_missed == old @is_missed and @needs_ending(now) == (old self).needs_ending(now)
  claim identical(@design, old @design)
    and identical(@stock, old @stock)
    and @sealed_at() == (old self).sealed_at()
  claim catches_up_unless_time_is_up(old self, self, old log, log, now)
  claim (old self).may_become(self, now)

  @require_stage([:stocking, :sealed], now)
  @catch_up(now, edit log)
  @place = place
}

pub fn Jar.open(edit self, now: Moment, edit log: List<Reading>) {
  claim never panics
  claim succeeds == (old @sealed is not none and not (old self).is_over(now))
  claim @place == old @place and @is_opened == (succeeds or old @is_opened)
  claim catches_up_unless_time_is_up(old self, self, old log, log, now)
  claim (old self).may_become(self, now)

  @require_stage([:sealed], now)
  @catch_up(now, edit log)
  @is_opened = true
}

// Opens a jar whose time is up, or marks it as missed. It doesn't matter how late this is, since
// the jar's age stopped on time.
pub fn Jar.end(edit self, now: Moment, edit log: List<Reading>) {
  proved require @needs_ending(now)
  claim never panics
  claim @place == old @place and @stock == old @stock
  claim if @sealed is some(inside) and @design.terms is some(terms) {
    inside.age == min(24 * terms.days, hours_between(inside.at, terms.due, @design.speed))
  }

  claim @is_opened == (old @sealed is not none) and @is_missed == (old @sealed is none)
  claim has_caught_up(old self, self, now) and identical(log, old log + readings_due(old self, now))
  claim (old self).may_become(self, now)

  @catch_up(now, edit log)
  if @sealed is none { @is_missed = true } else { @is_opened = true }
}

// Gives it its experiment's new `due`. It lives no hours now, so this is quick for a whole class.
// A jar whose time is up keeps the old one, or its result would depend on how soon it was ended.
pub fn Jar.change_due(edit self, due: Moment, now: Moment) {
  claim never panics
  claim if succeeds and old @design.terms is not none and not (old self).is_over(now) {
    @design.terms?.due == due and (old self).may_change_due_to(self, now) and not @is_over(now)
  } else {
    identical(self, old self)
  }

  claim fails
    == (old @design.terms is not none
      and not (old self).is_over(now)
      and (due <= now or (old self).has_lived_past(due)))

  // A time in the future is only refused if the jar is ahead of the clock.
  claim if fails and due > now {
    @sealed is some(inside)
      and (inside.at > now or inside.age > hours_between(inside.at, now, @design.speed))
  }

  terms = @design.terms else return
  if @is_over(now) { return }

  // If the clock has been set back, a time in the future may already be past for the jar.
  if due <= now or @has_lived_past(due) { fail past_due }
  @design = Design { ..@design, terms: Terms { ..terms, due } }
}

pub const past_due = error.bad_request("it has to be due in the future", code: "past_due")

fn Jar.has_lived_past(self, due: Moment) -> Bool {
  sealed = @sealed else return false
  sealed.at >= due or sealed.age > age_after(due - sealed.at, @design.speed)
}

// Whether `later` is this jar with a `due` in the future, and its own time isn't up.
pub fn Jar.may_change_due_to(self, later: Jar, now: Moment) -> Bool {
  terms = later.design.terms else return false
  not @is_over(now)
    and now < terms.due
    and @design.differs_only_in_due(later.design)
    and @differs_only_in_design(later)
}

fn Jar.differs_only_in_design(self, other: Jar) -> Bool {
  // A new field won't compile until it's listed here.
  Jar { design: _, stock, place, sealed, is_opened, is_missed } = other
  (@stock, @place, @sealed, @is_opened, @is_missed) == (stock, place, sealed, is_opened, is_missed)
}

fn Design.differs_only_in_due(self, other: Design) -> Bool {
  terms = @terms else return other == self
  due = other.terms?.due else return false
  other == Design { ..self, terms: Terms { ..terms, due } }
}

// Whether a saved jar may be replaced by `later`, at `now`. The claims on Jar cover its methods,
// and this is for code that would swap the whole jar for another.
pub fn Jar.may_become(self, later: Jar, now: Moment) -> Bool {
  claim never panics

  if later == self { return true }
  if @is_opened or @is_missed or later.design != @design { return false }
  if later.stock != @stock and later.stock.excess_over(@design.choice) is not none { return false }

  if @needs_ending(now) {
    if @sealed is none { return later == Jar { ..self, is_missed: true } }
    if not later.is_opened or later.place != @place { return false }
  }

  before = @sealed else return later.is_stocking_or_just_sealed(now)
  after = later.sealed else return false
  later.stock == @stock
    and after.at == before.at
    and after.age == max(before.age, @design.age_between(before.at, now))
    and (after.world.hour == after.age or not after.world.has_life())
    and before.world.may_become(after.world)
}

// Whether it's yet to be sealed, or was sealed `now` with just its stock inside.
fn Jar.is_stocking_or_just_sealed(self, now: Moment) -> Bool {
  if @is_opened or @is_missed { return false }
  sealed = @sealed else return true
  sealed == Sealed { at: now, age: 0, world: World(@design.liters, @stock) }
}

// Whether the two agree in all that a student decides.
pub fn Jar.is_arranged_like(self, other: Jar) -> Bool {
  (@stock, @place, @sealed_at(), @is_opened)
    == (other.stock, other.place, other.sealed_at(), other.is_opened)
}

// The age at `now` of a jar that was sealed at `start`.
fn Design.age_between(self, start: Moment, now: Moment) -> Size {
  terms = @terms else return age_after(now - start, @speed)
  min(age_after(min(now, terms.due) - start, @speed), terms.days * hours_per_day)
}

// The real time that it takes a jar to live `days`.
fn time_to_live(days: Days, speed: Speed) -> Duration {
  claim never panics

  Duration.from_ms((days * hours_per_day * 1h.ms()).ceil_div(speed))
}

// How many whole hours a jar lives through in `elapsed` of real time.
fn age_after(elapsed: Duration, speed: Speed) -> Size {
  claim result == max(0, min(elapsed.ms() * speed / 3_600_000, 87_600))

  if elapsed < 0s { return 0 }
  Int(min(i128(elapsed.ms()) * speed / 1h.ms(), max_age))
}
