// A World in a Jar: teachers give their students jars to stock, seal and watch. NOTES.md lists the
// rules that must always hold, and README.md says what checks each of them.

import cores
import settings
import system
import server/auth
import server/config
import server/http
import server/members
import server/private_rows
import server/saved_state
import server/saved_state_disk
import server/slots
import ./access
import ./accounts
import ./catalog
import ./classes
import ./experiments
import ./jar
import ./jars
import ./population
import ./privacy
import ./replies
import ./state { database }
import ./world

// Private rows are only read by these functions, whose claims say who for, and by the rules and
// the job that ends jars, which return nothing.
claim never uses private_rows.read_as except [
  access.class,
  access.experiment,
  access.read_jar,
  access.opened_jar,
  state.State.rules,
  state.State.answer_alarm,
]

// Jars are only read for these replies, which privacy.stet covers.
claim never uses access.read_jar except [
  replies.list_entry,
  replies.show,
  replies.show_report,
  replies.result_row,
  replies.hours_behind,
  replies.visit,
  replies.change_due,
  replies.refuse_if_entered,
  replies.restock,
  replies.seal,
  replies.move,
  replies.open,
]

// Every other change waits while a jar lives its hours. So a request only does that once it has a
// slot, which limits how many hours can be ahead of anyone. The job ends one jar at a time.
claim before jar.Jar.catch_up inside slots.run_when_free_by_size, state.State.answer_alarm { true }

// Nothing eats or breathes except through the two functions that are proved to share by need.
claim never uses population.Population.eat except [world.serve]
claim never uses population.Population.breathe except [world.World.breathe]

fn add_routes(edit router: http.Router<Text>) {
  accounts.add_routes(edit router)
  catalog.add_routes(edit router)
  classes.add_routes(edit router)
  experiments.add_routes(edit router)
  jars.add_routes(edit router)
  router.health("/healthz", () => true)
}

fn sign_in(request: http.SignInRequest) -> auth.SignIn<Text> {
  members.identify_caller(request, database.members())
}

// HOSTS lists the names that the server answers to, and DATA is the folder for its data.
fn main() {
  system.private_file_modes()  // so that this machine's other users can't read what it saves
  host = settings.host("HOST") else "127.0.0.1"
  port = settings.port("PORT") else 8080

  http_config = http.Config { max_body: 65_536 }

  // Check the settings first, since opening the data may upgrade it, and that can't be undone.
  http_config.validate(host)
  with saved_state.Store = saved_state_disk.open(database) {
    // Up to four cores serve requests.
    cores.each(config.core_count(port), _ => {
      http.serve(
        host,
        port,
        http_config,
        sign_in,
        http.coded_errors,
        add_routes,
        store: database.upkeep(),
      )
    })
  }
}
