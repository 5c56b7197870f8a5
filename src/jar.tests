import ./plain { PlainWorld }
import ./samples { balanced, sealed_jar, start }
import ./stock { usual_choice }

fn Jar.age(self) -> Int { (@sealed else panic("it isn't sealed")).age }
fn Jar.world(self) -> World { (@sealed else panic("it isn't sealed")).world }

fn empty_jar() -> Jar { Jar(Design { liters: 2, speed: 1, choice: usual_choice }) }

test "a jar is stocked from its teacher's choice" {
  var jar = empty_jar()
  jar.restock(balanced, start)
  expect jar.restock(Stock { ramshorn_snails: 7 }, start) fails error.Error { code: "too_much", .. }
  expect jar.stock == balanced
}

test "a jar needs life to be sealed, and has to be sealed to be opened" {
  var log = List<Reading>()
  var jar = empty_jar()
  jar.restock(Stock { nitrate: 1 }, start)
  expect jar.seal(start) fails error.Error { code: "no_life", .. }
  expect jar.visit(start, edit log) fails error.Error { code: "not_sealed", .. }
  expect jar.open(start, edit log) fails error.Error { code: "not_sealed", .. }
}

test "a sealed jar can only be moved or opened" {
  var log = List<Reading>()
  var jar = sealed_jar(balanced)
  expect jar.restock(Stock {}, start) fails error.Error { code: "sealed", .. }
  expect jar.seal(start + 1h) fails error.Error { code: "sealed", .. }
  jar.move(:bookshelf, start + 1h, edit log)
  jar.open(start + 5h, edit log)
  expect jar.place == :bookshelf and jar.age() == 5
}

test "nothing changes an opened jar" {
  var log = List<Reading>()
  var jar = sealed_jar(balanced)
  jar.open(start + 5h, edit log)
  opened = jar
  expect jar.restock(Stock {}, start + 9h) fails error.Error { code: "opened", .. }
  expect jar.seal(start + 9h) fails error.Error { code: "opened", .. }
  expect jar.move(:cupboard, start + 9h, edit log) fails error.Error { code: "opened", .. }
  expect jar.open(start + 9h, edit log) fails error.Error { code: "opened", .. }
  expect jar.visit(start + 9h, edit log) fails error.Error { code: "opened", .. }
  jar.catch_up(start + 9h, edit log)
  expect jar == opened
}

test "a jar lives through whole hours at its speed, for up to ten years" {
  expect hours_lived_in(59m, 1) == 0 and hours_lived_in(1h, 1) == 1
  expect hours_lived_in(149s, 24) == 0 and hours_lived_in(150s, 24) == 1
  expect hours_lived_in(1s, 31_536_000) == 365 * 24
  expect hours_lived_in(0s - 1h, 24) == 0
  expect hours_lived_in(24h * 365 * 10_000, each(1, 31_536_000)) == 3_650 * 24
}

test "a move doesn't change the hours before it" {
  var log = List<Reading>()
  var moved = sealed_jar(balanced), left = sealed_jar(balanced)
  moved.move(:cupboard, start + 30h, edit log)
  left.catch_up(start + 30h, edit log)
  expect moved.world() == left.world()
  moved.catch_up(start + 31h, edit log)
  left.catch_up(start + 31h, edit log)
  expect moved.world() != left.world()
}

test "a reading is taken at each dawn and dusk, with the place that the jar was in" {
  var jar = sealed_jar(balanced), log = List<Reading>()
  jar.move(:bookshelf, start + 24h, edit log)
  jar.open(start + 37h, edit log)
  expect log.map(one => one.hour) == [0, 12, 24, 36]
  expect log.map(one => one.place) == [:desk, :desk, :bookshelf, :bookshelf]
  expect log[0].tissue == [300_000, 300_000, 100_000, 200_000, 60_000]
}

test "setting the clock back doesn't bring anything back" {
  var log = List<Reading>()
  var jar = sealed_jar(Stock { water_fleas: 1 })
  jar.catch_up(start + 500h, edit log)
  dead = jar
  jar.catch_up(each(start + 1h, start - 1h), edit log)
  expect jar == dead and not jar.world().has_life()
}

test "a dead jar's age goes on, so that it gives nothing away" {
  var log = List<Reading>()
  var jar = sealed_jar(Stock { bacteria: 1 })
  jar.catch_up(start + 5_000h, edit log)
  expect jar.age() == 5_000 and jar.world().hour < 1_000
}

test "a saved jar can't be swapped for one with another past" {
  var log = List<Reading>()
  jar = sealed_jar(balanced)
  sealed = jar.sealed else panic("it isn't sealed")
  var later = copy jar
  later.open(start + 9h, edit log)
  now = start + 9h
  expect jar.may_become(later, now) and later.may_become(later, now)
  expect not later.may_become(Jar { ..later, place: :cupboard }, now)
  expect not Jar { ..later, is_opened: false }.may_become(jar, now)

  other = each(
    Jar { ..jar, sealed: none },
    Jar { ..jar, stock: Stock {} },
    Jar { ..jar, design: Design { ..jar.design, speed: 2 } },
    Jar { ..jar, sealed: Sealed { ..sealed, at: start + 1h } },
    Jar { ..jar, sealed: Sealed { ..sealed, world: World(3, balanced) } },
  )

  expect not jar.may_become(other, start)
}

fn caught_up(hours: Int, place: Place = :desk) -> Jar {
  var jar = sealed_jar(balanced), log = List<Reading>()
  jar.move(place, start, edit log)
  jar.catch_up(start + hours * 1h, edit log)
  jar
}

test "a saved jar that changes has lived just the hours on the clock" {
  (jar, hours) = (caught_up(5), each(0, 4, 8, 9, 10))
  expect jar.may_become(caught_up(hours), start + 9h) == (hours == 9)

  // Nor can its age be right and its world behind.
  behind = Sealed { at: start, age: 9, world: caught_up(hours % 9).world() }
  expect not jar.may_become(Jar { ..jar, sealed: behind }, start + 9h)
}

test "a move can't be saved without the hours before it, or change them" {
  jar = caught_up(5)
  moved = Jar { ..jar, place: :cupboard }
  expect jar.may_become(moved, start + each(5h, 1h))
  expect not jar.may_become(moved, start + 6h)
  expect not jar.may_become(caught_up(5, :cupboard), start + 5h)
}

test "a jar is saved as sealed only with its stock inside, from the teacher's choice" {
  jar = Jar(Design { liters: 2, speed: 1, choice: balanced })
  sealed = sealed_jar(balanced)
  expect jar.may_become(sealed, start) and jar.may_become(Jar { ..jar, stock: balanced }, start)
  expect not jar.may_become(sealed, start + 1h)

  other = each(
    Jar { ..jar, stock: Stock { copepods: 1 } },
    Jar { ..jar, is_opened: true },
    Jar { ..sealed, stock: Stock { ..balanced, nitrate: 0 } },
    caught_up(1),
  )

  expect not jar.may_become(other, start)
}

test "visits make no difference to how a jar fares" (stock: Stock, minutes_apart: List<u8>) {
  var log = List<Reading>(), log_of_left = List<Reading>()
  var visited = sealed_jar(Stock { ..stock, bacteria: 1 }), now = start
  var left = copy visited
  for minutes in minutes_apart {
    now += minutes * 1m
    visited.catch_up(now, edit log)
  }

  left.catch_up(now, edit log_of_left)
  expect visited == left and log == log_of_left
}

// Some minutes pass, and then the jar is moved, or only visited if there's no place.
type Stops = List<(u8, Place?)> where it.size <= 40

test "a jar that's moved between visits fares like one followed live" (stock: Stock, stops: Stops) {
  var visited = sealed_jar(Stock { ..stock, bacteria: 1 }), log = List<Reading>()
  var left = copy visited, log_of_left = List<Reading>()
  var live = PlainWorld(2, visited.stock), minutes = 0
  for (wait, destination) in stops {
    minutes += wait
    while live.hour < minutes / 60 { live.pass_hour(visited.place) }
    now = start + minutes * 1m
    if destination is some(place) {
      visited.move(place, now, edit log)
      left.move(place, now, edit log_of_left)
    } else {
      _ = visited.visit(now, edit log)
    }
  }

  visited.open(start + minutes * 1m, edit log)
  left.open(start + minutes * 1m, edit log_of_left)
  expect visited == left and log == log_of_left
  expect left.world().populations.map(one => Int(one.tissue))
    == live.colonies.map(one => one.tissue)
}

// A jar of two liters that's stocked at `start`, in an experiment that's due `due_in` later.
fn experiment_jar(due_in: Duration, days: Days, speed: Speed = 1, stock: Stock = balanced) -> Jar {
  terms = Terms { experiment: "e", due: start + due_in, days }
  var jar = Jar(Design { liters: 2, speed, choice: stock, terms })
  jar.restock(stock, start)
  jar
}

test "a jar's time is up when it has lived its days, or at `due`, whichever is first" {
  (due_in, days, speed, lifetime, age) = each(
    (100h, 2, 1, 48h, 48),
    (48h, 2, 1, 48h, 48),
    (150m, 100, 24, 150m, 60),
    (59m, 1, 1, 59m, 0),
    (1h, 1, 31_536_000, 3ms, 24),  // At this speed, 3 ms would be 26 hours.
  )

  var jar = experiment_jar(due_in, days, speed), log = List<Reading>()
  jar.seal(start)
  expect not jar.needs_ending(start + lifetime - 1us) and jar.needs_ending(start + lifetime)
  jar.end(start + lifetime + each(0s, 1ms, 24h * 365 * 100), edit log)
  expect jar.is_opened and jar.age() == age and jar.ends_at() is none
}

test "a jar's stage goes by the clock until it has been ended, and then stays" {
  var jar = experiment_jar(5h, days: 1), log = List<Reading>()
  is_sealed = each(false, true)
  if is_sealed { jar.seal(start) }
  expect jar.stage(start + 5h - 1us) == if is_sealed { :sealed } else { :stocking }
  expect jar.stage(start + 5h) == if is_sealed { :opening } else { :missed }
  jar.end(start + 5h, edit log)
  expect jar.stage(start + each(0h, 9h)) == if is_sealed { :opened } else { :missed }
}

test "a jar ends as if its student had opened it on time" (stock: Stock, minutes: u8, late: u16) {
  alive = Stock { ..stock, bacteria: 1 }
  time = (Int(minutes) + 1) * 20m
  var ended = experiment_jar(time, days: 3, stock: alive), log = List<Reading>()
  ended.seal(start)
  ended.end(start + time + late * 1h, edit log)

  var opened = sealed_jar(alive), log_of_opened = List<Reading>()
  opened.open(start + min(time, 72h), edit log_of_opened)
  expect ended.contents() == opened.contents() and log == log_of_opened
}

test "once its time is up a jar is refused as opened, or as missed, before that's saved" {
  var jar = experiment_jar(5h, days: 1), log = List<Reading>(), now = start + 5h
  is_sealed = each(true, false)
  if is_sealed { jar.seal(now - 1us) }
  if each(false, true) {
    jar.end(now, edit log)
    now -= each(0h, 2h)  // Once it's saved, setting the clock back doesn't undo it.
  }

  before = jar
  for action in [Action.restock(Stock {}), :seal, :move(:cupboard), :visit, :open] {
    expect act(edit jar, action, now, edit log) is :refused(refusal)
      and refusal.code == if is_sealed { "opened" } else { "missed" }
  }

  expect jar == before
}

test "a saved jar whose time is up can only be ended, and isn't missed any sooner" {
  var jar = experiment_jar(5h, days: 1), log = List<Reading>()
  missed = Jar { ..jar, is_missed: true }
  expect jar.may_become(missed, start + 5h) and not jar.may_become(missed, start + 4h)
  expect not missed.may_become(jar, start)
  expect not jar.may_become(Jar { ..jar, place: :cupboard }, start + 5h)
  expect not jar.may_become(Jar { ..missed, stock: Stock {} }, start + 5h)
  late = Sealed { at: start + 5h, age: 0, world: World(2, balanced) }
  expect not jar.may_become(Jar { ..jar, sealed: late }, start + 5h)

  jar.seal(start)
  var ended = copy jar
  ended.end(start + 9h, edit log)
  expect jar.may_become(ended, start + 9h)
  other = each(
    Jar { ..ended, is_opened: false },
    Jar { ..ended, place: :cupboard },
    Jar { ..ended, sealed: caught_up(each(4, 6, 9)).sealed },
  )

  expect not jar.may_become(other, start + 9h)
}

// Some minutes pass, the jar may be visited, and then it's made due some minutes from then.
type DueChanges = List<(u8, Bool, u8)> where it.size <= 10

test "a jar ends as if opened at the first `due` that came" (changes: DueChanges, is_prompt: Bool) {
  var due = start + 3h, now = start
  var jar = experiment_jar(3h, days: 3, speed: 12), log = List<Reading>()
  jar.seal(start)
  for (wait, is_visited, minutes) in changes {
    now += wait * 1m
    if is_prompt and jar.needs_ending(now) { jar.end(now, edit log) }
    if is_visited { _ = act(edit jar, :visit, now, edit log) }
    new_due = now + minutes * 1m + 1m
    jar.change_due(new_due, now)
    if now < due { due = new_due }
  }

  if not jar.is_opened { jar.end(now + 24h, edit log) }
  var opened = sealed_jar(balanced), log_of_opened = List<Reading>()
  opened.open(start + min((due - start) * 12, 72h), edit log_of_opened)
  expect jar.contents() == opened.contents() and log == log_of_opened
}

test "an unsealed jar keeps its stock, and is missed at its new `due`" {
  var jar = experiment_jar(5h, days: 1)
  due = start + each(2h, 5h, 9h, 24h * 365 * 7_000)
  jar.change_due(due, start + 1h)
  expect jar.stock == balanced and jar.stage(due - 1us) == :stocking and jar.stage(due) == :missed
}

test "a new `due` doesn't touch a jar whose time is up, or one outside an experiment" {
  var jar = experiment_jar(5h, days: 1), log = List<Reading>(), own = sealed_jar(balanced)
  now = start + 5h
  if each(false, true) { jar.seal(start) }
  if each(false, true) { jar.end(now, edit log) }
  before = jar
  jar.change_due(start + 9h, now)
  own.change_due(start + 9h, now)
  expect jar == before and own == sealed_jar(balanced)
}

test "a jar can't be made due in its own past, even if the clock is set back" {
  var jar = experiment_jar(9h, days: 1), log = List<Reading>()
  jar.seal(start + 1h)
  (visited_after, soonest) = each((1h, 1h + 1us), (210m, 3h))
  _ = jar.visit(start + visited_after, edit log)
  before = jar
  expect jar.change_due(start + soonest - 1us, start) fails error.Error { code: "past_due", .. }
  expect jar.change_due(start + 4h, start + 4h) fails error.Error { code: "past_due", .. }
  expect jar == before
  jar.change_due(start + soonest, start)
  expect jar.ends_at() == start + soonest
}

test "a saved jar takes a new `due` only before its time is up, and with nothing else" {
  var jar = experiment_jar(5h, days: 1)
  jar.seal(start)
  var later = copy jar
  later.change_due(start + 9h, start)
  expect jar.may_change_due_to(later, start + 4h) and not jar.may_change_due_to(later, start + 5h)
  expect later.may_change_due_to(jar, start + 4h) and not later.may_change_due_to(jar, start + 5h)

  terms = later.design.terms else panic("it's in an experiment")
  other = each(
    Jar { ..later, place: :cupboard },
    Jar { ..later, stock: Stock {} },
    Jar { ..later, sealed: caught_up(1).sealed },
    Jar { ..later, is_opened: true },
    Jar { ..later, design: Design { ..later.design, speed: 2 } },
    Jar { ..later, design: Design { ..later.design, terms: none } },
    Jar { ..later, design: Design { ..later.design, terms: Terms { ..terms, days: 2 } } },
    Jar { ..later, design: Design { ..later.design, terms: Terms { ..terms, experiment: "f" } } },
  )

  expect not jar.may_change_due_to(other, start + 1h)
}
