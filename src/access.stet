// Who may do what. Handlers look inside rows only through these functions, and don't test the
// caller themselves. What someone may not see gets 404, as if it didn't exist.
import error
import server/http
import server/private_rows { Private }
import server/saved_state { Tx }
import ./jar { not_ready, Contents, Jar }
import ./reading { Reading }
import ./state { Class, Title, Experiment, State }

// Who is asking.
pub check Viewer { pub readonly id: Text }

pub fn viewer_for(caller: http.SignedIn<Text>) -> Viewer {
  claim result.id == caller.id

  Viewer { id: caller.id }
}

// Who a change is for, which a handler can't set.
pub fn writer_for(tx: Tx) -> Viewer {
  claim result.id == tx.user_id

  Viewer { id: tx.user_id }
}

// What a member sees of a class. Only its teacher has the `code`.
pub data ClassView { name: Title, teacher: Text, code: Text? }

pub fn class(state: State, viewer: Viewer, id: Str) -> ClassView {
  claim if succeeds {
    state.teaches(viewer.id, id) or state.students.has((id, viewer.id))
  }

  claim if succeeds and result.code is not none { state.teaches(viewer.id, id) }

  stored = error.found(state.classes.get(id))
  is_teacher = stored.owner == viewer.id
  if not is_teacher and not state.students.has((id, viewer.id)) { fail error.not_found() }

  Class { name, code } = stored.read(private_rows.read_as(stored.owner)) else never
  ClassView { name, teacher: stored.owner, code: if is_teacher { code } else { none } }
}

// Fails unless the viewer teaches this class.
pub fn require_teacher(state: State, viewer: Viewer, class_id: Str) {
  claim succeeds == state.teaches(viewer.id, class_id)

  if class(state, viewer, class_id).teacher != viewer.id {
    fail error.forbidden("only the teacher can do that", code: "not_teacher")
  }
}

// Anyone in the class may see its experiments.
pub fn experiment(state: State, viewer: Viewer, class_id: Str, id: Str) -> Experiment {
  claim if succeeds {
    state.teaches(viewer.id, class_id) or state.students.has((class_id, viewer.id))
  }

  _ = class(state, viewer, class_id)
  stored = error.found(state.experiments.get((class_id, id)))
  stored.read(private_rows.read_as(stored.owner)) else never
}

// Returns an experiment that the viewer may run, as its teacher.
pub fn own_experiment(state: State, viewer: Viewer, class_id: Str, id: Str) -> Experiment {
  claim succeeds == (state.teaches(viewer.id, class_id) and state.experiments.has((class_id, id)))

  require_teacher(state, viewer, class_id)
  experiment(state, viewer, class_id, id)
}

// Returns none unless it's the viewer's own jar, or they teach `class_id`, which is the jar's
// class.
pub fn read_jar(state: State, viewer: Viewer, class_id: Str, stored: Private<Jar>) -> Jar? {
  claim (result is not none) == (stored.owner == viewer.id or state.teaches(viewer.id, class_id))

  if stored.owner != viewer.id and not state.teaches(viewer.id, class_id) { return none }
  stored.read(private_rows.read_as(stored.owner))
}

pub data FoundJar { student: Text, jar: Jar }

pub fn jar(state: State, viewer: Viewer, class_id: Str, id: Str) -> FoundJar {
  claim succeeds
    == (state.jars.get((class_id, id)) is some(row)
      and (row.owner == viewer.id or state.teaches(viewer.id, class_id)))

  stored = error.found(state.jars.get((class_id, id)))
  FoundJar { student: stored.owner, jar: error.found(read_jar(state, viewer, class_id, stored)) }
}

// Returns a jar that the viewer may stock, seal, move and open.
pub fn own_jar(state: State, viewer: Viewer, class_id: Str, id: Str) -> Jar {
  claim succeeds == (state.jars.get((class_id, id))?.owner == viewer.id)

  found = jar(state, viewer, class_id, id)
  if found.student != viewer.id {
    fail error.forbidden("only the jar's student can do that", code: "not_yours")
  }

  found.jar
}

pub data OpenedJar { contents: Contents, log: List<Reading> }

// Returns everything about a jar, but only once it has been opened.
pub fn opened_jar(state: State, viewer: Viewer, class_id: Str, id: Str, now: Moment) -> OpenedJar {
  claim before private_rows.read_as(owner) {
    owner == viewer.id or state.teaches(viewer.id, class_id)
  }

  claim if succeeds { last jar returned found and found.jar.is_opened }

  found = jar(state, viewer, class_id, id)
  if found.jar.stage(now) is :opening { fail not_ready }
  contents =
    found.jar.contents() else fail error.conflict("the jar hasn't been opened", code: "not_opened")
  reader = private_rows.read_as(found.student)
  var log = List<Reading>()
  for row in state.readings.all().under((class_id, id)).values() {
    log.extend(row.read(reader) else panic("readings are owned by their jar's student"))
  }

  OpenedJar { contents, log }
}
