// These tests break each rule in `State.rules` on purpose. The routes never do, so nothing else
// would notice if a rule were weakened or removed.

import ./samples { balanced, sealed_jar, start }
import ./stock { Stock }

// Ann teaches the class "bio" to Bo and Cy, and Bo has the jar "j".
fn school() -> State {
  var state = State {}
  add_class(edit state, "bio", "ann")
  for student in ["bo", "cy"] { enroll(edit state, "bio", student) }
  put_jar(edit state, "j", "bo")
  state
}

fn put_jar(edit state: State, id: Str, student: Str, jar: Jar = sealed_jar(balanced)) {
  state.jars.put(("bio", id), Private(student, jar))
}

fn give_jar(edit state: State, id: Str, student: Str) {
  put_jar(edit state, id, student, Jar(sealed_jar(balanced).design))
}

fn enroll(edit state: State, class: Str, student: Str) {
  state.students.put((class, student), Enrollment {})
}

fn add_class(edit state: State, id: Str, teacher: Str) {
  state.classes.put(id, Private(teacher, Class { name: "Biology", code: id }))
}

// Returns whether the rules let `user_id` make this edit to the school, a day after Bo sealed his
// jar.
fn is_allowed(user_id: Str, make_edit: fn(edit State)) -> Bool {
  is_allowed_in(school(), user_id, make_edit)
}

fn is_allowed_in(before: State, user_id: Str, make_edit: fn(edit State)) -> Bool {
  var after = copy before, tx = saved_state.fake_tx(user_id, start + 24h)
  make_edit(edit after)
  saved_state.run_rules(before, after, edit tx)
  tx.broken_rule is none
}

test "only its teacher can change a class" {
  expect is_allowed("ann", state => state.classes.remove("bio"))
  expect not is_allowed("bo", state => state.classes.remove("bio"))
  expect not is_allowed("bo", state => add_class(edit state, "bio", "bo"))
  expect not is_allowed("bo", state => add_class(edit state, "art", "ann"))
}

test "a teacher has at most 50 classes" {
  expect is_allowed("ann", state => for i in 1..50 { add_class(edit state, "{i}", "ann") })
  expect not is_allowed("ann", state => for i in 1..51 { add_class(edit state, "{i}", "ann") })
}

test "students enroll themselves, and only they or their teacher can undo it" {
  expect is_allowed("di", state => enroll(edit state, "bio", "di"))
  expect not is_allowed("ann", state => enroll(edit state, "bio", "di"))
  expect is_allowed(each("ann", "bo"), state => state.remove_student("bio", "bo"))
  expect not is_allowed("cy", state => state.remove_student("bio", "bo"))
}

test "a jar is given empty by the teacher, to one of their students" {
  expect is_allowed("ann", state => give_jar(edit state, "k", "cy"))
  expect not is_allowed("ann", state => give_jar(edit state, "k", "di"))
  expect not is_allowed("cy", state => give_jar(edit state, "k", "cy"))
  expect not is_allowed("ann", state => put_jar(edit state, "k", "cy", sealed_jar(balanced)))
}

test "nobody takes another student's jar" {
  expect not is_allowed(each("ann", "bo", "cy"), state => put_jar(edit state, "j", "cy"))
  expect not is_allowed("cy", state => state.remove_jar_and_readings("bio", "j"))
}

test "the teacher may visit a jar, but only its student may move it" {
  var log = List<Reading>()
  var visited = sealed_jar(balanced), moved = sealed_jar(balanced)
  _ = visited.visit(start + 24h, edit log)
  moved.move(:cupboard, start + 24h, edit log)
  user = each("ann", "bo", "cy")
  expect is_allowed(user, state => put_jar(edit state, "j", "bo", visited)) == (user != "cy")
  expect is_allowed(user, state => put_jar(edit state, "j", "bo", moved)) == (user == "bo")
}

test "not even its student can swap a sealed jar for another" {
  other = sealed_jar(Stock { ..balanced, nitrate: 11 })
  expect not is_allowed("bo", state => put_jar(edit state, "j", "bo", other))
}

fn visited_after(time: Duration) -> Jar {
  var jar = sealed_jar(balanced), log = List<Reading>()
  _ = jar.visit(start + time, edit log)
  jar
}

test "neither its student nor their teacher can wind a jar back, or ahead of the clock" {
  var before = school()
  put_jar(edit before, "j", "bo", visited_after(10h))
  time = each(9h, 23h, 24h, 25h)
  later = visited_after(time)
  expect is_allowed_in(before, each("ann", "bo"), state => put_jar(edit state, "j", "bo", later))
    == (time == 24h)
}

// Lets Bo's jar live for a day, and saves its readings as `owner`'s.
fn pass_day(edit state: State, owner: Str = "bo") {
  var jar = sealed_jar(balanced), log = List<Reading>()
  _ = jar.visit(start + 24h, edit log)
  put_jar(edit state, "j", "bo", jar)
  state.readings.put(("bio", "j", 0), Private(owner, log))
}

test "readings are added as their jar lives, and kept until it's removed" {
  expect is_allowed("bo", state => pass_day(edit state))
  expect not is_allowed("bo", state => pass_day(edit state, owner: "cy"))

  var before = school()
  pass_day(edit before)
  forged = Private("bo", List<Reading>())
  expect not is_allowed_in(
    before,
    "bo",
    state => state.readings.put(("bio", "j", each(0, 24)), forged),
  )
  expect not is_allowed_in(before, "bo", state => state.readings.remove(("bio", "j", 0)))
  expect is_allowed_in(before, "ann", state => state.remove_jar_and_readings("bio", "j"))
}

test "a student has at most 20 jars in a class" {
  expect is_allowed("ann", state => for i in 1..20 { give_jar(edit state, "{i}", "bo") })
  expect not is_allowed("ann", state => for i in 1..21 { give_jar(edit state, "{i}", "bo") })
}

test "a student takes at most 50 classes" {
  expect is_allowed("bo", state => for i in 1..50 { enroll(edit state, "{i}", "bo") })
  expect not is_allowed("bo", state => for i in 1..51 { enroll(edit state, "{i}", "bo") })
}

test "a class has at most 500 students" {
  var before = school()
  classmates = each(499, 500)
  for i in 2..classmates { enroll(edit before, "bio", "{i}") }
  expect is_allowed_in(before, "di", state => enroll(edit state, "bio", "di")) == (classmates < 500)
}

// What a deleted account's rows are removed in. It's for that member, but has no caller.
fn tx_for_deleted(member: Str) -> Tx {
  var tx = saved_state.fake_tx("", start)
  saved_state.act_as(edit tx, member)
  tx
}

fn State.remove_all_of(edit self, member: Str) {
  var tx = tx_for_deleted(member)
  while @remove_member(edit tx, member) {}
}

test "a removed teacher's classes are deleted, and nobody else's are" {
  var state = school()
  add_class(edit state, "art", "bo")
  pass_day(edit state)
  state.remove_all_of("ann")
  expect state.readings.size() == 0
  expect state.classes.all().keys() == ["art"]
    and state.students.size() == 0
    and state.jars.size() == 0
}

test "a removed student leaves their classes, and their jars go too" {
  var state = school()
  pass_day(edit state)
  state.remove_all_of("bo")
  expect state.readings.size() == 0
  expect state.students.all().keys() == [("bio", "cy")] and state.jars.size() == 0
}

// Other writers wait for a change, and the store is made for about 10,000 rows in one.
test "removing a student whose jars were visited every half day is a small change" {
  var state = school()
  for id in ["j", "k"] {
    put_jar(edit state, id, "bo")
    for half_day in 0..7_300 {
      state.readings.put(("bio", id, 12 * half_day), Private("bo", List<Reading>()))
    }
  }

  state.remove_student("bio", "bo")
  expect state.jars.size() == 0 and 2 * 7_300 - state.readings.size() <= 10_000
}

test "a removed student's readings are cleared afterward, and nobody else's are" {
  var state = school(), tx = saved_state.fake_tx("", start)
  pass_day(edit state)
  put_jar(edit state, "j2", "cy")
  state.readings.put(("bio", "j2", 0), Private("cy", List<Reading>()))
  state.remove_student("bio", "bo")
  expect state.discarded.all().keys() == [("bio", "j")]

  state.clear_discarded(edit tx, ("bio", "j"))
  expect state.discarded.size() == 0 and state.readings.all().keys() == [("bio", "j2", 0)]
}

// It's due two days after Bo sealed his own jar.
const light = Experiment {
  name: "Light",
  due: start + 48h,
  days: 1,
  liters: 2,
  speed: 1,
  choice: balanced,
}

const put_off = Experiment { ..light, due: start + 72h }

fn set_experiment(edit state: State, id: Str, experiment: Experiment = light) {
  state.experiments.put(("bio", id), Private("ann", experiment))
}

test "only the teacher sets, changes or removes an experiment, and only its `due` changes" {
  var before = school()
  set_experiment(edit before, "e")
  user = each("ann", "bo", "zed", "")
  expect is_allowed_in(before, user, state => set_experiment(edit state, "f")) == (user == "ann")
  expect is_allowed_in(before, user, state => state.experiments.remove(("bio", "e")))
    == (user == "ann")

  expect is_allowed_in(before, user, state => set_experiment(edit state, "e", put_off))
    == (user == "ann")

  other = each(
    Experiment { ..light, days: 2 },
    Experiment { ..put_off, days: 2 },
    Experiment { ..put_off, name: "Dark" },
    Experiment { ..put_off, liters: 3 },
    Experiment { ..put_off, speed: 2 },
    Experiment { ..put_off, choice: Stock {} },
  )

  expect not is_allowed_in(before, user, state => set_experiment(edit state, "e", other))
}

test "a jar is given for an experiment before it's due, and as the experiment says" {
  var before = school()
  late = Experiment { ..light, due: start + 24h }
  set_experiment(edit before, "e")
  set_experiment(edit before, "late", late)
  design = each(
    light.design("e"),
    light.design("missing"),
    late.design("late"),
    Experiment { ..light, days: 2 }.design("e"),
  )

  expect is_allowed_in(before, "ann", state => state.give_jar("bio", "k", "cy", design))
    == (design == light.design("e"))
}

test "a class's experiments go with it, as when its teacher is removed" {
  var state = school()
  set_experiment(edit state, "e")
  expect not is_allowed_in(state, "ann", after => after.classes.remove("bio"))
  expect is_allowed_in(state, "ann", after => after.remove_class("bio"))
  state.remove_all_of("ann")
  expect state.experiments.size() == 0
}

// Gives a student a jar in the experiment "e", which they sealed at `sealed_at`.
fn seal_in_experiment(edit state: State, id: Str, student: Str, sealed_at: Moment) {
  var jar = Jar(light.design("e"))
  jar.restock(balanced, sealed_at)
  jar.seal(sealed_at)
  state.save_jar("bio", id, student, jar, [])
}

fn State.jar(self, id: Str) -> Jar { jar_in(@jars.get(("bio", id)) else panic("it's missing")) }

test "nobody else can open a jar in an experiment until its time is up" {
  var before = school(), log = List<Reading>()
  sealed_at = start + each(0s, 1ms)
  seal_in_experiment(edit before, "k", "cy", sealed_at)
  var jar = before.jar("k")
  now = start + 24h
  if jar.needs_ending(now) { jar.end(now, edit log) } else { jar.open(now, edit log) }
  expect is_allowed_in(before, each("", "ann"), state => put_jar(edit state, "k", "cy", jar))
    == (sealed_at == start)
}

test "a jar that has yet to end is saved with an alarm that's no later" {
  var before = school()
  set_experiment(edit before, "e")
  at = each(none, some(light.due), some(light.due + 1ms))
  is_saved = is_allowed_in(before, "ann", state => {
    put_jar(edit state, "k", "cy", Jar(light.design("e")))
    if at is some(time) { state.alarms.put("bio", Alarm { at: time }) }
  })

  expect is_saved == (at == light.due)
}

test "an alarm ends one jar at a time, soonest first, and none early" {
  var state = school(), tx = saved_state.fake_tx("", start + 25h)
  for (id, hours) in [("a", 2), ("b", 1), ("c", 0), ("d", 1)] {
    seal_in_experiment(edit state, id, "student {id}", start + hours * 1h)
  }

  for (opened, next) in [("c", 25h), ("bc", 25h + 1ms), ("bcd", 26h), ("bcd", 26h + 1ms)] {
    state.answer_alarm(edit tx, "bio")
    expect ["a", "b", "c", "d"].filter(id => state.jar(id).is_opened).join("") == opened
    expect state.alarms.get("bio")?.at == start + next
  }

  state.remove_jar_and_readings("bio", "a")
  state.answer_alarm(edit tx, "bio")
  expect state.alarms.size() == 0
}

test "an experiment's jars go with it, and their readings afterward" {
  var state = school()
  set_experiment(edit state, "e")
  seal_in_experiment(edit state, "k", "cy", start)
  expect not is_allowed_in(state, "ann", after => after.experiments.remove(("bio", "e")))
  expect is_allowed_in(state, "ann", after => after.remove_experiment("bio", "e"))
  state.remove_experiment("bio", "e")
  expect state.jars.all().keys() == [("bio", "j")]
    and state.discarded.all().keys() == [("bio", "k")]
}

test "the store refuses a student's second jar in one experiment" {
  var state = school()
  state.give_jar("bio", "k", "cy", light.design("e"))
  (student, experiment) = (each("bo", "cy"), each("e", "f"))
  expect state.jars.has_conflict(("bio", "l"), Private(student, Jar(light.design(experiment))))
    == (student == "cy" and experiment == "e")
}

// Gives one jar the `due` of `put_off`, as if it were `now`.
fn put_off_jar(edit state: State, id: Str, student: Str, now: Moment = start + 24h) {
  var jar = state.jar(id)
  jar.change_due(put_off.due, now)
  state.save_jar("bio", id, student, jar, [])
}

test "a new `due` goes to the experiment and all its running jars, or to none" {
  var before = school()
  set_experiment(edit before, "e")
  seal_in_experiment(edit before, "k", "cy", start + 1h)
  before.give_jar("bio", "l", "bo", light.design("e"))
  changes = [each(false, true), each(false, true), each(false, true)]
  is_saved = is_allowed_in(before, "ann", state => {
    if changes[0] { set_experiment(edit state, "e", put_off) }
    if changes[1] { put_off_jar(edit state, "k", "cy") }
    if changes[2] { put_off_jar(edit state, "l", "bo") }
  })

  expect is_saved == (changes[0] == changes[1] and changes[1] == changes[2])
}

test "only the teacher gives a jar a new `due`, and not once its time is up" {
  var before = school()
  set_experiment(edit before, "e", put_off)
  (user, sealed_at) = (each("ann", "cy", ""), start + each(0s, 1ms))
  seal_in_experiment(edit before, "k", "cy", sealed_at)
  expect is_allowed_in(before, user, state => put_off_jar(edit state, "k", "cy", now: start + 1h))
    == (user == "ann" and sealed_at > start)
}

test "only the teacher takes away a jar that was sealed in an experiment, unless its account goes" {
  var before = school(), jar = Jar(light.design("e")), log = List<Reading>()
  (is_sealed, is_ended) = (each(false, true), each(false, true))
  jar.restock(balanced, start)
  if is_sealed { jar.seal(start) }
  if is_ended { jar.end(light.due, edit log) }
  before.save_jar("bio", "k", "cy", jar, log)

  user = each("ann", "bo", "cy", "")
  expect is_allowed_in(before, user, state => state.remove_jar_and_readings("bio", "k"))
    == (user == "ann" or (user == "cy" and not is_sealed))

  var after = copy before, tx = tx_for_deleted(user)
  after.remove_jar_and_readings("bio", "k")
  saved_state.run_rules(before, after, edit tx)
  expect (tx.broken_rule is none) == (user is "ann" | "cy")
}
