// What the routes that give out jars share, whether or not the jars are for an experiment. Each
// route makes these checks itself, since the order of its refusals is part of its answer.
import error
import server/saved_state { Tx }
import ./jar { Design, Jar, Speed }
import ./replies { JarResponse }
import ./state { State }
import ./stock { Stock }
import ./world { Liters }

// A jar has these, and `usual_choice`, unless the teacher says otherwise.
pub const usual_liters: Liters = 2
pub const usual_speed: Speed = 24

pub fn require_student(state: State, class: Str, student: Str) {
  if not state.students.has((class, student)) {
    fail error.not_found("there's no such student in the class")
  }
}

pub fn require_life(choice: Stock) {
  error.check(choice.has_life(), "the choice needs something alive", code: "no_life")
}

// Gives one student an empty jar, and describes it.
pub fn give_jar(
  edit state: State,
  edit tx: Tx,
  class: Str,
  student: Str,
  design: Design,
) -> JarResponse {
  id = tx.new_id()
  state.give_jar(class, id, student, design)
  replies.describe(id, student, Jar(design), tx.now)
}
