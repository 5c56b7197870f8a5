// The routes for jars. A teacher hands them out, and each student looks after their own.
import error
import json { Json }
import server/http { Created, Reply, Request, Response, SignedIn }
import server/verbs { Verbs }
import ./access
import ./chart
import ./giving { usual_liters, usual_speed }
import ./jar { Design, Speed }
import ./replies { JarResponse }
import ./report { Report }
import ./state { database }
import ./stock { usual_choice, Stock }
import ./turns
import ./window { Place }
import ./world { Liters }

pub fn add_routes(edit router: http.Router<Text>) {
  router.write("POST /classes/:class/jars", give)
  router.read("GET /classes/:class/jars", list)
  router.read("GET /classes/:class/jars/:id", show)
  router.write("DELETE /classes/:class/jars/:id", throw_away)
  router.write("PATCH /classes/:class/jars/:id/stock", restock)
  router.write("POST /classes/:class/jars/:id/seal", seal)
  router.read("GET /classes/:class/jars/:id/report", show_report)
  router.read("GET /classes/:class/jars/:id/report.svg", show_chart)
  router.with(http.Options { time_limit: turns.time_limit }, group => {
    group.write("PUT /classes/:class/jars/:id/place", move)
    group.write("POST /classes/:class/jars/:id/visit", visit)
    group.write("POST /classes/:class/jars/:id/open", open)
  })
}

data NewJar is Json {
  student: Text,
  liters: Liters = usual_liters,
  speed: Speed = usual_speed,
  choice: Stock = usual_choice,
}

fn give(caller: SignedIn<Text>, request: Request, class: Str, new: NewJar) -> Response {
  database.write(request, caller, (state, tx) => {
    access.require_teacher(state, access.writer_for(tx), class)
    giving.require_student(state, class, new.student)
    giving.require_life(new.choice)
    design = Design { liters: new.liters, speed: new.speed, choice: new.choice }
    Created(giving.give_jar(edit state, edit tx, class, new.student, design)).respond()
  })
}

type PageSize = Int where 1 <= it <= 200
data Wanted is http.Query { from: Text = "", limit: PageSize = 50 }

data JarsResponse { jars: List<JarResponse>, next: Text? }
JarsResponse is Json { writes_null = true }

// The teacher gets every jar in the class, and a student gets their own.
fn list(caller: SignedIn<Text>, request: Request, class: Str, wanted: Wanted) -> JarsResponse {
  now = Clock.now()
  database.read(request, state => {
    viewer = access.viewer_for(caller)
    _ = access.class(state, viewer, class)
    page = state.jars.all().under(class).page(wanted.from, wanted.limit, ((_, id), stored) => {
      replies.list_entry(state, viewer, class, id, stored, now)
    })

    JarsResponse { jars: page.items, next: page.next }
  })
}

fn show(caller: SignedIn<Text>, request: Request, class: Str, id: Str) -> JarResponse {
  now = Clock.now()
  database.read(request, state => replies.show(state, access.viewer_for(caller), class, id, now))
}

fn throw_away(caller: SignedIn<Text>, request: Request, class: Str, id: Str) -> Response {
  database.write(request, caller, (state, tx) => {
    access.require_teacher(state, access.writer_for(tx), class)
    if not state.jars.has((class, id)) { fail error.not_found() }
    state.remove_jar_and_readings(class, id)
    http.empty(204)
  })
}

fn restock(
  caller: SignedIn<Text>,
  request: Request,
  class: Str,
  id: Str,
  amounts: http.Patch<Stock>,
) -> Response {
  database.write(request, caller, (state, tx) => {
    viewer = access.writer_for(tx)
    jar = replies.restock(edit state, viewer, class, id, stock => amounts.applied_to(stock), tx.now)
    http.json_of(200, jar)
  })
}

fn seal(caller: SignedIn<Text>, request: Request, class: Str, id: Str) -> Response {
  database.write(request, caller, (state, tx) => {
    http.json_of(200, replies.seal(edit state, access.writer_for(tx), class, id, tx.now))
  })
}

data NewPlace is Json { place: Place }

fn move(caller: SignedIn<Text>, request: Request, class: Str, id: Str, new: NewPlace) -> Response {
  turns.write(request, caller, class, id, (state, tx) => {
    http.json_of(200, replies.move(edit state, access.writer_for(tx), class, id, new.place, tx.now))
  })
}

fn visit(caller: SignedIn<Text>, request: Request, class: Str, id: Str) -> Response {
  turns.write(request, caller, class, id, (state, tx) => {
    http.json_of(200, replies.visit(edit state, access.writer_for(tx), class, id, tx.now))
  })
}

fn open(caller: SignedIn<Text>, request: Request, class: Str, id: Str) -> Response {
  turns.write(request, caller, class, id, (state, tx) => {
    http.json_of(200, replies.open(edit state, access.writer_for(tx), class, id, tx.now))
  })
}

fn show_report(caller: SignedIn<Text>, request: Request, class: Str, id: Str) -> Report {
  now = Clock.now()
  database.read(request, state => {
    replies.show_report(state, access.viewer_for(caller), class, id, now)
  })
}

fn show_chart(caller: SignedIn<Text>, request: Request, class: Str, id: Str) -> Response {
  report = show_report(caller, request, class, id)
  http.bytes(200, "image/svg+xml", request.compute(() => chart.draw(report).xml().into_bytes()))
}
