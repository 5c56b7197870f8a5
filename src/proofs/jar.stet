// Proofs that compare two jars: that visits make no difference, and that what's inside stays
// hidden. Nothing calls this code.
part of jar

// Everything that can be done to a jar.
pub type Action = restock(Stock) | seal | move(Place) | visit | open

type Outcome = done | seen(Sight) | refused(error.Error)

// A jar whose time is up is ended in the background, whatever is asked of it.
fn outcome_of(edit jar: Jar, action: Action, now: Moment, edit log: List<Reading>) -> Outcome {
  outcome = act(edit jar, action, now, edit log)
  if jar.is_overdue(now) { jar.end(now, edit log) }
  outcome
}

fn act(edit jar: Jar, action: Action, now: Moment, edit log: List<Reading>) -> Outcome {
  {
    match action {
      :restock(stock) => jar.restock(stock, now)
      :seal => jar.seal(now)
      :move(place) => jar.move(place, now, edit log)
      :visit => return :seen(jar.visit(now, edit log))
      :open => jar.open(now, edit log)
    }
  } catch refusal {
    return :refused(refusal)
  }

  :done
}

// After a move, an opening or another visit, nothing shows whether there was a visit before it: not
// the outcome, the jar or its readings. So any number of visits can be left out, one by one, from
// between any moves. The clock mustn't be set back in between, since a jar keeps what was seen.
pub fn visit_leaves_no_trace(
  jar: Jar,
  visited_at: Moment,
  next: Action,
  now: Moment,
) -> ProofOnly<Bool> fails nothing {
  claim result

  if now < visited_at or next is :restock(_) | :seal { return proof_only(true) }

  var visited = copy jar, log = List<Reading>()
  _ = outcome_of(edit visited, :visit, visited_at, edit log)
  outcome = outcome_of(edit visited, next, now, edit log)

  var left = copy jar, log_of_left = List<Reading>()
  outcome_of_left = outcome_of(edit left, next, now, edit log_of_left)

  proof if jar.sealed is some(sealed) {
    pause = age_at(sealed, jar.design, visited_at)
    pause_is_ignored(sealed.world, jar.place, pause, age_at(sealed, jar.design, now))
  }

  proof_only(identical((outcome, visited, log), (outcome_of_left, left, log_of_left)))
}

// Both are sealed and unopened, and nothing but their worlds may differ.
pub spec fn Jar.differs_only_inside(self, other: Jar) -> Bool {
  one = @sealed else return false
  two = other.sealed else return false
  not @is_opened
    and not other.is_opened
    and (@design, @stock, @place, one.at, one.age)
      == (other.design, other.stock, other.place, two.at, two.age)
}

// Until they're opened or their time is up, whatever is done to two such jars has the same outcome,
// unless a visit sees another cloudiness or other animals. They still differ only inside, so that
// goes on being true.
pub fn inside_stays_hidden(
  take one: Jar,
  take two: Jar,
  action: Action,
  now: Moment,
) -> ProofOnly<Bool> fails nothing {
  claim result

  if action is :open or one.is_overdue(now) { return proof_only(true) }
  spec were_alike = one.differs_only_inside(two)
  var log = List<Reading>()
  first = outcome_of(edit one, action, now, edit log)
  second = outcome_of(edit two, action, now, edit log)
  looks_different = first is :seen(a)
    and second is :seen(b)
    and (a.cloudiness != b.cloudiness or a.animals != b.animals)
  proof_only(
    if were_alike {
      one.differs_only_inside(two) and (looks_different or identical(first, second))
    }
  )
}
