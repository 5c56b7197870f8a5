// Proofs that compare two jars: that visits and late endings make no difference, and that jars
// which differ only inside stay that way. Nothing calls this code.
part of jar

// Everything that can be done to a jar.
pub type Action = restock(Stock) | seal | move(Place) | visit | open | change_due(Moment)

// What a Jar's own method gives back. privacy.stet's `Outcome` is the whole reply that's made of
// it.
type ActionResult = done | seen(Sight) | refused(error.Error)

// A jar whose time is up is ended in the background, whatever is asked of it.
fn act_and_end(
  edit jar: Jar,
  action: Action,
  now: Moment,
  edit log: List<Reading>,
) -> ActionResult {
  outcome = act(edit jar, action, now, edit log)
  if jar.needs_ending(now) { jar.end(now, edit log) }
  outcome
}

fn act(edit jar: Jar, action: Action, now: Moment, edit log: List<Reading>) -> ActionResult {
  {
    match action {
      :restock(stock) => jar.restock(stock, now)
      :seal => jar.seal(now)
      :move(place) => jar.move(place, now, edit log)
      :visit => return :seen(jar.visit(now, edit log))
      :open => jar.open(now, edit log)
      :change_due(due) => jar.change_due(due, now)
    }
  } catch refusal {
    return :refused(refusal)
  }

  :done
}

// After a move, an opening or another visit, nothing shows whether there was a visit before it: not
// the outcome, the jar or its readings. So any number of visits can be left out, one by one, from
// between any moves. The clock mustn't be set back in between, since a jar keeps what was seen.
pub fn visit_leaves_no_trace(
  jar: Jar,
  visited_at: Moment,
  next: Action,
  now: Moment,
) -> ProofOnly<Bool> fails nothing {
  claim result

  if now < visited_at or next is :restock(_) | :seal | :change_due(_) { return proof_only(true) }

  var visited = copy jar, log = List<Reading>()
  _ = act_and_end(edit visited, :visit, visited_at, edit log)
  outcome = act_and_end(edit visited, next, now, edit log)

  var left = copy jar, log_of_left = List<Reading>()
  outcome_of_left = act_and_end(edit left, next, now, edit log_of_left)

  proof if jar.sealed is some(sealed) {
    pause = spec_age_of(sealed, jar.design, visited_at)
    pause_is_ignored(sealed.world, jar.place, pause, spec_age_of(sealed, jar.design, now))
  }

  proof_only(identical((outcome, visited, log), (outcome_of_left, left, log_of_left)))
}

// A jar that's visited and then gets a new `due` is just like one that had it at the visit. So by
// the last proof, that visit can be left out too.
pub fn visit_ignores_new_due(
  jar: Jar,
  visited_at: Moment,
  due: Moment,
  now: Moment,
) -> ProofOnly<Bool> fails nothing {
  claim result

  if now < visited_at { return proof_only(true) }

  var one = copy jar, log = List<Reading>()
  seen = act(edit one, :visit, visited_at, edit log)
  changed = act(edit one, :change_due(due), now, edit log)

  var other = copy jar, log_of_other = List<Reading>()
  changed_first = act(edit other, :change_due(due), now, edit log_of_other)
  seen_second = act(edit other, :visit, visited_at, edit log_of_other)
  proof_only(
    identical((seen, changed, one, log), (seen_second, changed_first, other, log_of_other))
  )
}

// Once its time is up, no new `due` changes a jar's result, whether it comes before the jar has
// been ended or after.
pub fn new_due_keeps_result(jar: Jar, due: Moment, now: Moment) -> ProofOnly<Bool> fails nothing {
  claim result

  if not jar.needs_ending(now) { return proof_only(true) }
  var left = copy jar, log_of_left = List<Reading>()
  left.end(now, edit log_of_left)

  var changed = copy jar, log = List<Reading>()
  _ = act_and_end(edit changed, :change_due(due), now, edit log)
  _ = act_and_end(edit changed, :change_due(due), now, edit log)
  proof_only(identical((changed, log), (left, log_of_left)))
}

// A jar's time is up at `due`, or once it has lived its days, and no sooner. Outside an experiment,
// it never is.
pub proof fn time_is_up_on_time(jar: Jar, now: Moment) {
  require not jar.is_opened and not jar.is_missed

  claim jar.needs_ending(now)
    == (jar.design.terms is some(terms)
      and (now >= terms.due
        or (jar.sealed is some(sealed)
          and spec_hours_between(sealed.at, now, jar.design.speed) >= 24 * terms.days)))
}

// Once its time is up, it makes no difference when a jar is ended, to it or to its readings.
pub fn ends_the_same_whenever(jar: Jar, one: Moment, other: Moment) -> ProofOnly<Bool>
    fails nothing {
  claim result

  if not jar.needs_ending(one) or not jar.needs_ending(other) { return proof_only(true) }
  var first = copy jar, log_of_first = List<Reading>()
  first.end(one, edit log_of_first)
  var second = copy jar, log_of_second = List<Reading>()
  second.end(other, edit log_of_second)
  proof_only(identical((first, log_of_first), (second, log_of_second)))
}

// Both are sealed and unopened, and nothing but their worlds may differ.
pub spec fn Jar.differs_only_inside(self, other: Jar) -> Bool {
  one = @sealed else return false
  two = other.sealed else return false
  not @is_opened
    and not other.is_opened
    and identical(
      (@design, @stock, @place, @is_missed, one.at, one.age),
      (other.design, other.stock, other.place, other.is_missed, two.at, two.age),
    )
}

// What's inside has no bearing on a jar's clock or its stage.
pub proof fn twins_keep_time(one: Jar, two: Jar, now: Moment) {
  claim if one.differs_only_inside(two) {
    one.ends_at() == two.ends_at()
      and one.needs_ending(now) == two.needs_ending(now)
      and one.stage(now) == two.stage(now)
      and one.is_over(now) == two.is_over(now)
      and one.spec_age(now) == two.spec_age(now)
  }
}

// privacy.stet proves that one request can't tell two such jars apart. This adds that they still
// differ only inside afterward, so the next request can't either, until they're opened or their
// time is up. It also proves that the action itself has the same result for both, unless a visit
// sees another cloudiness or other animals.
pub fn twins_stay_twins(
  take one: Jar,
  take two: Jar,
  action: Action,
  now: Moment,
) -> ProofOnly<Bool> fails nothing {
  claim result

  if action is :open or one.needs_ending(now) { return proof_only(true) }
  spec were_alike = one.differs_only_inside(two)
  var log = List<Reading>()
  first = act_and_end(edit one, action, now, edit log)
  second = act_and_end(edit two, action, now, edit log)
  looks_different = first is :seen(a)
    and second is :seen(b)
    and (a.cloudiness != b.cloudiness or a.animals != b.animals)
  proof_only(
    if were_alike {
      one.differs_only_inside(two) and (looks_different or identical(first, second))
    }
  )
}
