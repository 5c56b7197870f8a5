// The reply to each request that reads a jar, as a function of the stored data and who is asking.
// privacy.stet proves that they give nothing away, so put any new logic here and not in a handler.
import error
import json { Json }
import server/private_rows { Private }
import ./access { Viewer }
import ./jar { not_ready, Jar }
import ./reading { Reading }
import ./report { Report }
import ./results { Row, ShownStage }
import ./sight { Sight }
import ./state { State }
import ./stock { Stock }
import ./window { Place }

// What can be said of a jar without looking into it. Once it's opened, `web_days` is its score.
pub data JarResponse is Json {
  id: Text,
  student: Text,
  experiment: Text?,
  stage: ShownStage,
  liters: Int,
  speed: Int,
  choice: Stock,
  stock: Stock,
  place: Place,
  sealed_at: Moment?,
  web_days: Int?,
}

fn shown_stage(jar: Jar, now: Moment) -> ShownStage {
  // No jar is shown as running, or as still to be sealed, once its time is up.
  claim if succeeds and result is :sealed | :stocking { not jar.needs_ending(now) }

  match jar.stage(now) {
    :stocking => :stocking
    :sealed => :sealed
    :opening => fail not_ready
    :opened => :opened
    :missed => :missed
  }
}

pub fn describe(id: Str, student: Str, jar: Jar, now: Moment) -> JarResponse {
  JarResponse {
    id,
    student,
    experiment: jar.design.terms?.experiment,
    stage: shown_stage(jar, now),
    liters: jar.design.liters,
    speed: jar.design.speed,
    choice: jar.design.choice,
    stock: jar.stock,
    place: jar.place,
    sealed_at: jar.sealed_at(),
    web_days: jar.contents().map(inside => inside.world.web_days()),
  }
}

// A jar's entry in its class's list, or none if it's left out for this viewer.
pub fn list_entry(
  state: State,
  viewer: Viewer,
  class: Str,
  id: Str,
  stored: Private<Jar>,
  now: Moment,
) -> JarResponse? {
  describe(id, stored.owner, try access.read_jar(state, viewer, class, stored), now)
}

pub fn show(state: State, viewer: Viewer, class: Str, id: Str, now: Moment) -> JarResponse {
  found = access.jar(state, viewer, class, id)
  describe(id, found.student, found.jar, now)
}

pub fn show_report(state: State, viewer: Viewer, class: Str, id: Str, now: Moment) -> Report {
  opened = access.opened_jar(state, viewer, class, id, now)
  Report(opened.contents, opened.log)
}

// A jar's row in its experiment's results, before it's ranked. `name` is its student's.
pub fn result_row(
  state: State,
  viewer: Viewer,
  class: Str,
  id: Str,
  name: Str,
  now: Moment,
) -> Row {
  access.FoundJar { student, jar } = access.jar(state, viewer, class, id)
  stage = shown_stage(jar, now)
  var row = Row { student, name, jar: id, stage, stock: jar.stock, place: jar.place }
  if jar.contents() is some(contents) { row.reveal_contents(contents) }
  row
}

// How many hours a visit, a move or an opening at `now` may have to work out. It goes by the jar's
// clock alone, and is 0 for a jar that the viewer can't see.
pub fn hours_behind(state: State, viewer: Viewer, class: Str, id: Str, now: Moment) -> Size {
  stored = state.jars.get((class, id)) else return 0
  jar = access.read_jar(state, viewer, class, stored) else return 0
  jar.hours_behind(now)
}

// A visit saves the hours that it shows, so that what was seen stays true even if the machine's
// clock is set back.
pub fn visit(edit state: State, viewer: Viewer, class: Str, id: Str, now: Moment) -> Sight {
  var found = access.jar(state, viewer, class, id)
  var log = List<Reading>()
  sight = found.jar.visit(now, edit log)
  state.save_jar(class, id, found.student, found.jar, log)
  sight
}

// One jar's part in a change of its experiment's `due`. Returns whether that reached it.
pub fn change_due(
  edit state: State,
  viewer: Viewer,
  class: Str,
  id: Str,
  due: Moment,
  now: Moment,
) -> Bool {
  var found = access.jar(state, viewer, class, id)
  is_reached = not found.jar.is_over(now)
  found.jar.change_due(due, now)
  state.save_jar(class, id, found.student, found.jar, [])
  is_reached
}

// One jar's part in its student's leaving the class. All that it can tell is a refusal.
pub fn refuse_if_entered(state: State, viewer: Viewer, class: Str, id: Str) {
  if access.own_jar(state, viewer, class, id).is_entered() {
    fail error.conflict("you have sealed a jar in an experiment", code: "in_experiment")
  }
}

// `patch` is given the stock so far, and returns what the student wants.
pub fn restock(
  edit state: State,
  viewer: Viewer,
  class: Str,
  id: Str,
  patch: pure fn(Stock) -> Stock fails error.Error,
  now: Moment,
) -> JarResponse {
  tend(edit state, viewer, class, id, now, (jar, _) => jar.restock(patch(jar.stock), now))
}

pub fn seal(edit state: State, viewer: Viewer, class: Str, id: Str, now: Moment) -> JarResponse {
  tend(edit state, viewer, class, id, now, (jar, _) => jar.seal(now))
}

pub fn move(
  edit state: State,
  viewer: Viewer,
  class: Str,
  id: Str,
  place: Place,
  now: Moment,
) -> JarResponse {
  tend(edit state, viewer, class, id, now, (jar, log) => jar.move(place, now, edit log))
}

pub fn open(edit state: State, viewer: Viewer, class: Str, id: Str, now: Moment) -> JarResponse {
  tend(edit state, viewer, class, id, now, (jar, log) => jar.open(now, edit log))
}

// Makes a change that only the jar's own student may make.
fn tend(
  edit state: State,
  viewer: Viewer,
  class: Str,
  id: Str,
  now: Moment,
  change: pure fn(edit Jar, edit List<Reading>) fails error.Error,
) -> JarResponse {
  var jar = access.own_jar(state, viewer, class, id)
  var log = List<Reading>()
  change(edit jar, edit log)
  state.save_jar(class, id, viewer.id, jar, log)
  describe(id, viewer.id, jar, now)
}
