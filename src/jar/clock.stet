// A jar's clock: how old it is, and when its time is up. spec.stet says what its age should be.
part of jar

// When it will open by itself, or be missed. Returns none if that has been saved already, or it
// isn't in an experiment.
pub fn Jar.ends_at(self) -> Moment? {
  terms = try @design.terms
  if @is_opened or @is_missed { return none }
  sealed = @sealed else return terms.due
  min(terms.due, sealed.at + time_to_live(terms.days, @design.speed))
}

// Whether its time is up, at `due` or by having lived its days, and `end` has yet to record that.
pub fn Jar.needs_ending(self, now: Moment) -> Bool { @ends_at() is some(end) and end <= now }

// How far its clock would move if it caught up at `now`.
pub fn Jar.hours_behind(self, now: Moment) -> Size {
  claim result == if @is_opened { 0 } else { @spec_age(now) - (@sealed?.age else 0) }

  if @is_opened { return 0 }
  sealed = @sealed else return 0
  max(0, @design.age_on_clock(sealed.at, now) - sealed.age)
}

fn Jar.has_lived_past(self, due: Moment) -> Bool {
  sealed = @sealed else return false
  sealed.at >= due or sealed.age > hours_lived_in(due - sealed.at, @design.speed)
}

// The age that the clock gives, at `now`, to a jar that was sealed at `start`. The jar itself is
// younger until it catches up, and may be older if the clock has been set back.
fn Design.age_on_clock(self, start: Moment, now: Moment) -> Size {
  terms = @terms else return hours_lived_in(now - start, @speed)
  min(hours_lived_in(min(now, terms.due) - start, @speed), terms.days * hours_per_day)
}

// How many whole hours a jar lives through in `elapsed` of real time.
fn hours_lived_in(elapsed: Duration, speed: Speed) -> Size {
  claim result == max(0, min(elapsed.ms() * speed / 3_600_000, 87_600))

  if elapsed < 0s { return 0 }
  Int(min(i128(elapsed.ms()) * speed / 1h.ms(), max_age))
}

// The real time that it takes a jar to live `days`.
fn time_to_live(days: Days, speed: Speed) -> Duration {
  claim never panics

  Duration.from_ms((days * hours_per_day * 1h.ms()).ceil_div(speed))
}
