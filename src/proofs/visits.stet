// Proves that a jar fares the same however it's visited. Nothing calls this code.
part of jar

// Everything that can be done to a jar.
pub type Action = restock(Stock) | seal | move(Place) | visit | open

type Outcome = done | seen(Sight) | refused(error.Error)

fn outcome_of(edit jar: Jar, action: Action, now: Moment, edit log: List<Reading>) -> Outcome {
  {
    match action {
      :restock(stock) => jar.restock(stock)
      :seal => jar.seal(now)
      :move(place) => jar.move(place, now, edit log)
      :visit => return :seen(jar.visit(now, edit log))
      :open => jar.open(now, edit log)
    }
  } catch refusal {
    return :refused(refusal)
  }

  :done
}

// After a move, an opening or another visit, nothing shows whether there was a visit before it: not
// the outcome, the jar or its readings. So any number of visits can be left out, one by one, from
// between any moves. The clock mustn't be set back in between, since a jar keeps what was seen.
pub fn visit_leaves_no_trace(
  jar: Jar,
  visited_at: Moment,
  next: Action,
  now: Moment,
) -> ProofOnly<Bool> fails nothing {
  claim result

  if now < visited_at or next is :restock(_) | :seal { return proof_only(true) }

  var visited = copy jar, log = List<Reading>()
  _ = outcome_of(edit visited, :visit, visited_at, edit log)
  outcome = outcome_of(edit visited, next, now, edit log)

  var left = copy jar, log_of_left = List<Reading>()
  outcome_of_left = outcome_of(edit left, next, now, edit log_of_left)

  proof if jar.sealed is some(sealed) {
    pause = age_at(sealed, jar.design.speed, visited_at)
    pause_is_ignored(sealed.world, jar.place, pause, age_at(sealed, jar.design.speed, now))
  }

  proof_only(identical((outcome, visited, log), (outcome_of_left, left, log_of_left)))
}
