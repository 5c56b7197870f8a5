// The routes for classes. Whoever starts one is its teacher, and students join it with its code.
import codec
import error
import json { Json }
import server/http { Created, Reply, Request, Response, SignedIn }
import server/jobs
import server/private_rows { Private }
import server/verbs { Verbs }
import ./access { Viewer }
import ./replies
import ./state { database, Class, Title, Enrollment, State }

pub fn add_routes(edit router: http.Router<Text>) {
  router.read("GET /classes", list)
  router.write("POST /classes", create)
  router.write("DELETE /classes/:class", delete)
  router.write("POST /enrollments", enroll)
  router.read("GET /classes/:class/students", list_students)
  router.write("DELETE /classes/:class/students/:student", remove_student)
  router.background(() => {
    jobs.when_due(database, state => state.discarded.times(it => it.due), State.clear_discarded)
  })
}

type Role = teacher | student
data ClassResponse is Json { id: Text, name: Text, role: Role, code: Text? }

fn describe(state: State, viewer: Viewer, id: Str) -> ClassResponse {
  class = access.class(state, viewer, id)
  role: Role = if class.teacher == viewer.id { :teacher } else { :student }
  ClassResponse { id, name: class.name, role, code: class.code }
}

data ClassesResponse is Json { classes: List<ClassResponse> }

fn list(caller: SignedIn<Text>, request: Request) -> ClassesResponse {
  database.read(request, state => {
    viewer = access.viewer_for(caller)
    ids = state.classes_taught_by(viewer.id) + state.classes_taken_by(viewer.id)
    ClassesResponse { classes: ids.map(id => describe(state, viewer, id)) }
  })
}

// It has 64 random bits, so guesses need no rate limit.
fn new_code() -> Text { codec.hex(Random.bytes(8)) }

data NewClass is Json { name: Title }

fn create(caller: SignedIn<Text>, request: Request, new: NewClass) -> Response {
  database.write(request, caller, (state, tx) => {
    id = tx.new_id()
    state.classes.insert(id, Private(tx.user_id, Class { name: new.name, code: new_code() }))
    tx.mark_response_secret()
    Created(describe(state, access.writer_for(tx), id)).respond()
  })
}

fn delete(caller: SignedIn<Text>, request: Request, class: Str) -> Response {
  database.write(request, caller, (state, tx) => {
    access.require_teacher(state, access.writer_for(tx), class)
    if state.students.count_under(class) > 0 {
      fail error.conflict("remove its students first", code: "not_empty")
    }

    state.remove_class(class)
    http.empty(204)
  })
}

data NewEnrollment is Json { code: Text }

fn enroll(caller: SignedIn<Text>, request: Request, new: NewEnrollment) -> Response {
  database.write(request, caller, (state, tx) => {
    (class, _) = error.found(state.classes.find(it => it.code, new.code))
    if state.teaches(tx.user_id, class) { fail error.conflict("you teach it", code: "own_class") }
    state.students.put((class, tx.user_id), Enrollment {})
    Created(describe(state, access.writer_for(tx), class)).respond()
  })
}

data StudentResponse { id: Text, name: Text }
data StudentsResponse is Json { students: List<StudentResponse> }

fn list_students(caller: SignedIn<Text>, request: Request, class: Str) -> StudentsResponse {
  ids = database.read(request, state => {
    access.require_teacher(state, access.viewer_for(caller), class)
    state.students.all().under(class).keys().map(((_, id)) => id)
  })

  // Someone who has just deleted their account is still enrolled for a moment.
  members = database.members()
  StudentsResponse {
    students: ids.filter_map(id => StudentResponse { id, name: (try members.get(id)).name }),
  }
}

// A student can leave, and a teacher can send one away.
fn remove_student(caller: SignedIn<Text>, request: Request, class: Str, student: Str) -> Response {
  database.write(request, caller, (state, tx) => {
    tx.allow_when_full()  // It adds a few rows, but only so as to free many more.
    viewer = access.writer_for(tx)
    is_leaving = student == viewer.id
    if not is_leaving { access.require_teacher(state, viewer, class) }
    if not state.students.has((class, student)) { fail error.not_found() }
    if is_leaving { require_free_to_leave(state, viewer, class) }
    state.remove_student(class, student)

    // Otherwise they could come straight back with the old code.
    if not is_leaving {
      name = access.class(state, viewer, class).name
      state.classes.put(class, Private(viewer.id, Class { name, code: new_code() }))
    }

    http.empty(204)
  })
}

// Their jars would go with them, and so would a result that they didn't like.
fn require_free_to_leave(state: State, viewer: Viewer, class: Str) {
  for (_, id) in state.jars.all_with_key(it => it.student, (class, viewer.id)).keys() {
    replies.refuse_if_entered(state, viewer, class, id)
  }
}
