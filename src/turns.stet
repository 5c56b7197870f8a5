// The store makes one change at a time, and ten years in a jar take about 30 ms. So a request that
// lives a jar's hours waits its turn here, and not in the store's line, where it would hold up
// every seal and every new `due` behind it.
import error
import server/http { Request, Response, SignedIn }
import server/saved_state
import server/slots
import ./access
import ./jar { max_age }
import ./replies
import ./state { database, State }
import ./window { hours_per_day }

// The most hours that a line lets into the store at once. A class gets two ten-year jars, so that
// one is worked out while the other is saved.
const max_hours_per_class = 2 * max_age
const max_hours = 2 * max_hours_per_class

// Up to this, the hours cost about as much as the rest of a request.
const max_quick_hours = 30 * hours_per_day

// A route that waits here needs a time limit of its own, so as not to hold one of the slots that
// the server's other routes share.
pub const time_limit = 1m

// Like `database.write`, for a change that lives out the hours of the jar `id`.
pub fn write(
  request: Request,
  caller: SignedIn<Text>,
  class: Str,
  id: Str,
  change: saved_state.Edit<State, Response>,
) -> Response {
  // A fast jar falls further behind while it waits.
  latest = Clock.now() + time_limit
  hours = replies.hours_behind(database.state(), access.viewer_for(caller), class, id, latest)

  // Quick requests have lines of their own, so that placing a jar and sealing it needn't wait for
  // the class's crowd. The class's line comes first, so that its crowd can't fill the shared one.
  line = if hours <= max_quick_hours { "quick jars" } else { "slow jars" }
  in_turn("{line} of {class}", hours, max_hours_per_class, () => {
    in_turn(line, hours, max_hours, () => database.write(request, caller, change))
  })
}

fn in_turn(
  line: Str,
  hours: Size,
  limit: Size,
  work: fn() -> Response fails error.Error,
) -> Response {
  slots.run_when_free_by_size(line, hours, limit, time_limit, work)
    else fail error.unavailable(code: "busy")
}
