// The routes for experiments. The teacher sets one, and every student gets the same jar to try.
import error
import format { Flat }
import json { Json }
import server/http { Created, Reply, Request, Response, SignedIn }
import server/jobs
import server/private_rows { Private }
import server/verbs { Verbs }
import ./access { Viewer }
import ./giving { usual_liters, usual_speed }
import ./jar { max_days, past_due, Days, Speed }
import ./replies
import ./results { Results, Row }
import ./spreadsheet
import ./state { database, has_at_most_new_due, Title, Experiment, State }
import ./stock { usual_choice, Stock }
import ./world { Liters }

pub fn add_routes(edit router: http.Router<Text>) {
  router.write("POST /classes/:class/experiments", create)
  router.read("GET /classes/:class/experiments", list)
  router.write("PATCH /classes/:class/experiments/:id", change_due)
  router.write("DELETE /classes/:class/experiments/:id", delete)
  router.write("POST /classes/:class/experiments/:id/jars", give)
  router.read("GET /classes/:class/experiments/:id/results", show_results)
  router.read("GET /classes/:class/experiments/:id/results.csv", show_spreadsheet)
  router.background(() => {
    jobs.when_due(database, state => state.alarms.times(it => it.due), State.answer_alarm)
  })
}

data ExperimentResponse is Json {
  id: Text,
  name: Text,
  due: Moment,
  days: Int,
  liters: Int,
  speed: Int,
  choice: Stock,
}

fn describe(id: Str, experiment: Experiment) -> ExperimentResponse {
  Experiment { name, due, days, liters, speed, choice } = experiment
  ExperimentResponse { id, name, due, days, liters, speed, choice }
}

data NewExperiment is Json {
  name: Title,
  due: Moment,
  days: Days = max_days,
  liters: Liters = usual_liters,
  speed: Speed = usual_speed,
  choice: Stock = usual_choice,
}

fn create(caller: SignedIn<Text>, request: Request, class: Str, new: NewExperiment) -> Response {
  database.write(request, caller, (state, tx) => {
    access.require_teacher(state, access.writer_for(tx), class)
    if new.due <= tx.now { fail past_due }
    giving.require_life(new.choice)

    NewExperiment { name, due, days, liters, speed, choice } = new
    experiment = Experiment { name, due, days, liters, speed, choice }
    id = state.set_experiment(edit tx, class, experiment)
    Created(describe(id, experiment)).respond()
  })
}

data ExperimentsResponse is Json { experiments: List<ExperimentResponse> }

// Ids sort by when they were made, so the oldest is first.
fn list(caller: SignedIn<Text>, request: Request, class: Str) -> ExperimentsResponse {
  database.read(request, state => {
    viewer = access.viewer_for(caller)
    _ = access.class(state, viewer, class)
    keys = state.experiments.all().under(class).keys()
    ExperimentsResponse {
      experiments: keys.map(((_, id)) => describe(id, access.experiment(state, viewer, class, id))),
    }
  })
}

data NewDue is Json { due: Moment }

// `ended_jars` is how many of the experiment's jars the new `due` didn't reach.
data DueChanged is Json { experiment: Flat<ExperimentResponse>, ended_jars: Int }

// It's one change, so if any jar refuses the new `due`, none gets it.
fn change_due(
  caller: SignedIn<Text>,
  request: Request,
  class: Str,
  id: Str,
  new: NewDue,
) -> Response {
  database.write(request, caller, (state, tx) => {
    viewer = access.writer_for(tx)
    experiment = Experiment { ..access.own_experiment(state, viewer, class, id), due: new.due }
    if new.due <= tx.now { fail past_due }

    ended_jars = change_due_of_jars(edit state, viewer, class, id, new.due, tx.now)
    state.experiments.put((class, id), Private(viewer.id, experiment))
    http.json_of(200, DueChanged { experiment: Flat(describe(id, experiment)), ended_jars })
  })
}

// Returns how many of them it doesn't reach.
fn change_due_of_jars(
  edit state: State,
  viewer: Viewer,
  class: Str,
  experiment: Str,
  due: Moment,
  now: Moment,
) -> Int {
  var ended = 0
  for (_, id) in state.jars.all_by(it => it.experiment).under((class, experiment)).keys() {
    // Nothing else changes. The proofs get by without this, but only by a much longer search.
    invariant identical(state, State { ..old state, jars: state.jars, alarms: state.alarms })
    invariant every key: (Text, Text) {
      identical(state.jars.row(key), (old state).jars.row(key))
        or (key.0 == class and has_at_most_new_due(old state, state, key, now))
    }

    if not replies.change_due(edit state, viewer, class, id, due, now) { ended += 1 }
  }

  ended
}

fn delete(caller: SignedIn<Text>, request: Request, class: Str, id: Str) -> Response {
  database.write(request, caller, (state, tx) => {
    tx.allow_when_full()  // It adds a few rows, but only so as to free many more.
    _ = access.own_experiment(state, access.writer_for(tx), class, id)
    state.remove_experiment(class, id)
    http.empty(204)
  })
}

data NewJar is Json { student: Text }

// This is for someone who has joined since the experiment was set, or whose jar was thrown away.
fn give(caller: SignedIn<Text>, request: Request, class: Str, id: Str, new: NewJar) -> Response {
  database.write(request, caller, (state, tx) => {
    experiment = access.own_experiment(state, access.writer_for(tx), class, id)
    giving.require_student(state, class, new.student)
    if tx.now >= experiment.due { fail error.conflict("it's past due", code: "past_due") }
    if state.jar_for(class, id, new.student) is not none {
      fail error.conflict("they already have a jar in it", code: "has_jar")
    }

    design = experiment.design(id)
    Created(giving.give_jar(edit state, edit tx, class, new.student, design)).respond()
  })
}

fn show_results(caller: SignedIn<Text>, request: Request, class: Str, id: Str) -> Results {
  (members, now) = (database.members(), Clock.now())
  database.read(request, state => {
    viewer = access.viewer_for(caller)
    _ = access.own_experiment(state, viewer, class, id)
    var rows = List<Row>()
    for (_, student) in state.students.all().under(class).keys() {
      // Someone who has just deleted their account is still enrolled for a moment.
      name = members.get(student)?.name else continue
      rows.push(match state.jar_for(class, id, student) {
        some(jar) => replies.result_row(state, viewer, class, jar, name, now)
        none => Row { student, name }
      })
    }

    Results(rows)
  })
}

fn show_spreadsheet(caller: SignedIn<Text>, request: Request, class: Str, id: Str) -> Response {
  sheet = spreadsheet.write(show_results(caller, request, class, id).rows)
  http.bytes(200, "text/csv; charset=utf-8", sheet.into_bytes()).as_attachment("results.csv")
}
