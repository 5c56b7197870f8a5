// What stage a jar is at, and what it refuses there.
part of jar

// A jar goes from `stocking` to `sealed` to `opened`. If its time is up first, a sealed one is
// `opening` until `end` has worked out what's inside, and one that wasn't sealed is `missed`.
pub type Stage = stocking | sealed | opening | opened | missed

// This goes by the clock, and doesn't wait for `end`.
pub fn Jar.stage(self, now: Moment) -> Stage {
  if @is_opened { return :opened }
  if @is_missed { return :missed }
  if @needs_ending(now) {
    if @sealed is none { :missed } else { :opening }
  } else {
    if @sealed is none { :stocking } else { :sealed }
  }
}

// Whether it's too late to do anything with it, other than look at its outcome.
pub fn Jar.is_over(self, now: Moment) -> Bool {
  claim result == (@is_opened or @is_missed or @needs_ending(now))

  @stage(now) is :opening | :opened | :missed
}

// Whether it has been sealed in an experiment, so that it has a result, or will have.
pub fn Jar.is_entered(self) -> Bool {
  // It stays so, even once it's opened or its time is up.
  claim if @design.terms is not none and @sealed_at() is not none { result }

  @design.terms is not none and @sealed is not none
}

fn Jar.require_stage(self, allowed: [Stage], now: Moment) {
  stage = @stage(now)
  if not allowed.has(stage) { fail refusal_at(stage) }
}

// Why a jar refuses something that it would do at another stage.
table refusal_at(stage: Stage) -> error.Error {
  :stocking           => error.conflict("the jar hasn't been sealed", code: "not_sealed")
  :sealed             => error.conflict("the jar is sealed", code: "sealed")
  :opening or :opened => error.conflict("the jar has been opened", code: "opened")
  :missed             => error.conflict("the jar wasn't sealed in time", code: "missed")
}

// The answer to anything that needs the outcome of a jar that's `opening`.
pub const not_ready = error.with_client_message(
  error.unavailable(code: "not_ready"),
  "a jar's outcome is still being worked out",
)
