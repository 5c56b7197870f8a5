// These tests break each rule in `State.rules` on purpose. The routes never do, so nothing else
// would notice if a rule were weakened or removed.

// Ann teaches the class "bio".
fn school() -> State {
  var state = State {}
  add_class(edit state, "bio", "ann")
  state
}

fn add_class(edit state: State, id: Str, teacher: Str) {
  state.classes.put(id, Private(teacher, Class { name: "Biology", code: id }))
}

// Returns whether the rules let `user_id` make this edit to the school.
fn is_allowed(user_id: Str, make_edit: fn(edit State)) -> Bool {
  before = school()
  var after = copy before, tx = saved_state.fake_tx(user_id, Moment.epoch())
  make_edit(edit after)
  saved_state.run_rules(before, after, edit tx)
  tx.broken_rule is none
}

test "only its teacher can change a class" {
  expect is_allowed("ann", state => state.classes.remove("bio"))
  expect not is_allowed("bo", state => state.classes.remove("bio"))
  expect not is_allowed("bo", state => add_class(edit state, "bio", "bo"))
  expect not is_allowed("bo", state => add_class(edit state, "art", "ann"))
}

test "a teacher has at most 50 classes" {
  expect is_allowed("ann", state => for i in 1..50 { add_class(edit state, "{i}", "ann") })
  expect not is_allowed("ann", state => for i in 1..51 { add_class(edit state, "{i}", "ann") })
}

test "a removed teacher's classes are deleted, and nobody else's are" {
  var state = school(), tx = saved_state.fake_tx("ann", Moment.epoch())
  add_class(edit state, "art", "bo")
  state.remove_member(edit tx, "ann")
  expect state.classes.all().keys() == ["art"]
}
