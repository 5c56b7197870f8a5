// The routes for jars. A teacher hands them out, and each student looks after their own.
import error
import json { Json }
import server/http { Created, Reply, Request, Response, SignedIn }
import server/private_rows { Private }
import server/verbs { Verbs }
import ./access
import ./chart
import ./jar { Design, Jar, Speed }
import ./reading { Reading }
import ./report { Report }
import ./state { database }
import ./stock { usual_choice, Stock }
import ./window { Place }
import ./world { Liters }

pub fn add_routes(edit router: http.Router<Text>) {
  router.write("POST /classes/:class/jars", give)
  router.read("GET /classes/:class/jars", list)
  router.read("GET /classes/:class/jars/:id", show)
  router.write("DELETE /classes/:class/jars/:id", take_back)
  router.write("PATCH /classes/:class/jars/:id/stock", restock)
  router.write("POST /classes/:class/jars/:id/seal", seal)
  router.write("PUT /classes/:class/jars/:id/place", move)
  router.write("POST /classes/:class/jars/:id/visit", visit)
  router.write("POST /classes/:class/jars/:id/open", open)
  router.read("GET /classes/:class/jars/:id/report", show_report)
  router.read("GET /classes/:class/jars/:id/report.svg", show_chart)
}

type Stage = stocking | sealed | opened

// What can be said of a jar without looking into it. Once it's opened, `web_days` is its score.
data JarResponse is Json {
  id: Text,
  student: Text,
  stage: Stage,
  liters: Int,
  speed: Int,
  choice: Stock,
  stock: Stock,
  place: Place,
  sealed_at: Moment?,
  web_days: Int?,
}

fn describe(id: Str, student: Str, jar: Jar) -> JarResponse {
  sealed_at = jar.sealed_at()
  JarResponse {
    id,
    student,
    stage: if jar.is_opened { :opened } else if sealed_at is none { :stocking } else { :sealed },
    liters: jar.design.liters,
    speed: jar.design.speed,
    choice: jar.design.choice,
    stock: jar.stock,
    place: jar.place,
    sealed_at,
    web_days: jar.contents().map(inside => inside.world.web_days()),
  }
}

data NewJar is Json {
  student: Text,
  liters: Liters = 2,
  speed: Speed = 24,
  choice: Stock = usual_choice,
}

fn give(caller: SignedIn<Text>, request: Request, class: Str, new: NewJar) -> Response {
  database.write(request, caller, (state, tx) => {
    access.require_teacher(state, access.writer_for(tx), class)
    if not state.students.has((class, new.student)) {
      fail error.not_found("there's no such student in the class")
    }

    error.check(new.choice.has_life(), "the choice needs something alive", code: "no_life")
    id = tx.new_id()
    jar = Jar(Design { liters: new.liters, speed: new.speed, choice: new.choice })
    state.jars.insert((class, id), Private(new.student, jar))
    Created(describe(id, new.student, jar)).respond()
  })
}

type PageSize = Int where 1 <= it <= 200
data Wanted is http.Query { from: Text = "", limit: PageSize = 50 }

data JarsResponse { jars: List<JarResponse>, next: Text? }
JarsResponse is Json { writes_null = true }

// The teacher gets every jar in the class, and a student gets their own.
fn list(caller: SignedIn<Text>, request: Request, class: Str, wanted: Wanted) -> JarsResponse {
  database.read(request, state => {
    viewer = access.viewer_for(caller)
    _ = access.class(state, viewer, class)
    page = state.jars.all().under(class).page(wanted.from, wanted.limit, ((_, id), stored) => {
      describe(id, stored.owner, try access.read_jar(state, viewer, class, stored))
    })

    JarsResponse { jars: page.items, next: page.next }
  })
}

fn show(caller: SignedIn<Text>, request: Request, class: Str, id: Str) -> JarResponse {
  database.read(request, state => {
    found = access.jar(state, access.viewer_for(caller), class, id)
    describe(id, found.student, found.jar)
  })
}

fn take_back(caller: SignedIn<Text>, request: Request, class: Str, id: Str) -> Response {
  database.write(request, caller, (state, tx) => {
    access.require_teacher(state, access.writer_for(tx), class)
    if not state.jars.has((class, id)) { fail error.not_found() }
    state.remove_jar(class, id)
    http.empty(204)
  })
}

fn restock(
  caller: SignedIn<Text>,
  request: Request,
  class: Str,
  id: Str,
  amounts: http.Patch<Stock>,
) -> Response {
  tend(caller, request, class, id, (jar, _, _) => jar.restock(amounts.applied_to(jar.stock)))
}

fn seal(caller: SignedIn<Text>, request: Request, class: Str, id: Str) -> Response {
  tend(caller, request, class, id, (jar, now, _) => jar.seal(now))
}

data NewPlace is Json { place: Place }

fn move(caller: SignedIn<Text>, request: Request, class: Str, id: Str, new: NewPlace) -> Response {
  tend(caller, request, class, id, (jar, now, log) => jar.move(new.place, now, edit log))
}

// A visit saves the hours that it shows, so that what was seen stays true even if the machine's
// clock is set back.
fn visit(caller: SignedIn<Text>, request: Request, class: Str, id: Str) -> Response {
  database.write(request, caller, (state, tx) => {
    var found = access.jar(state, access.writer_for(tx), class, id)
    var log = List<Reading>()
    sight = found.jar.visit(tx.now, edit log)
    state.save_jar(class, id, found.student, found.jar, log)
    http.json_of(200, sight)
  })
}

fn open(caller: SignedIn<Text>, request: Request, class: Str, id: Str) -> Response {
  tend(caller, request, class, id, (jar, now, log) => jar.open(now, edit log))
}

fn show_report(caller: SignedIn<Text>, request: Request, class: Str, id: Str) -> Report {
  database.read(request, state => {
    opened = access.opened_jar(state, access.viewer_for(caller), class, id)
    Report(opened.contents, opened.log)
  })
}

fn show_chart(caller: SignedIn<Text>, request: Request, class: Str, id: Str) -> Response {
  report = show_report(caller, request, class, id)
  http.bytes(200, "image/svg+xml", request.compute(() => chart.draw(report).xml().into_bytes()))
}

// Makes a change that only the jar's own student may make.
fn tend(
  caller: SignedIn<Text>,
  request: Request,
  class: Str,
  id: Str,
  change: pure fn(edit Jar, Moment, edit List<Reading>) fails error.Error,
) -> Response {
  database.write(request, caller, (state, tx) => {
    var jar = access.own_jar(state, access.writer_for(tx), class, id)
    var log = List<Reading>()
    change(edit jar, tx.now, edit log)
    state.save_jar(class, id, tx.user_id, jar, log)
    http.json_of(200, describe(id, tx.user_id, jar))
  })
}
