// What may happen to a saved jar and its readings. `State.rules` applies each of these rules.
part of state

// The teacher gives a jar out, empty, to one of their students. Either of them may remove it.
inline fn jars_are_changed_by_their_people(
  before: State,
  after: State,
  user: Str,
  now: Moment,
) -> Bool {
  after.jars.all_changes(before.jars, ((class, _), old_row, new_row) => {
    is_teacher = before.teaches(user, class)
    match (old_row, new_row) {
      (none, some(given)) => {
        is_empty = jar_in(given) == Jar(jar_in(given).design)
        is_teacher and after.students.has((class, given.owner)) and is_empty
      }
      (some(removed), none) => is_teacher or removed.owner == user
      (some(replaced), some(saved)) => {
        is_student = saved.owner == user
        replaced.owner == saved.owner
          and may_edit(jar_in(replaced), jar_in(saved), is_teacher, is_student, now)
      }
      (none, none) => true
    }
  })
}

// Whether this edit is one for that person to make. `jars_follow_their_life` says if it can happen.
inline fn may_edit(
  old_jar: Jar,
  new_jar: Jar,
  is_teacher: Bool,
  is_student: Bool,
  now: Moment,
) -> Bool {
  // The teacher's visits move its clock on, and a new `due` is all else that they give it.
  if is_teacher and old_jar.is_arranged_like(new_jar) { return true }

  // Once its time is up it can only be ended, so it doesn't matter who by.
  (is_teacher or old_jar.design == new_jar.design) and (is_student or old_jar.needs_ending(now))
}

// Once it has been sealed in an experiment, only its teacher removes it, or its deleted account.
inline fn entered_jars_stay(before: State, after: State, tx: Tx) -> Bool {
  after.jars.all_changes(before.jars, ((class, _), old_row, new_row) => {
    row = old_row else return true
    new_row is not none
      or not jar_in(row).is_entered()
      or before.teaches(tx.user_id, class)
      or (row.owner == tx.user_id and is_for_deleted_account(tx))
  })
}

// Whoever edits a jar, it takes the next step in its life, or gets a new `due`.
inline fn jars_follow_their_life(before: State, after: State, now: Moment) -> Bool {
  after.jars.all_changes(before.jars, (_, old_row, new_row) => {
    (old_jar, new_jar) = (jar_in(old_row else return true), jar_in(new_row else return true))
    old_jar.may_become(new_jar, now) or old_jar.may_change_due_to(new_jar, now)
  })
}

// If a sealed jar has changed in more than its `due`, it has lived out its hours up to `now` in the
// place where it stood, and the readings from those hours have been saved with it.
spec fn has_lived_on(before: State, after: State, class: Text, id: Text, now: Moment) -> Bool {
  old_row = before.jars.row((class, id)) else return true
  new_row = after.jars.row((class, id)) else return true
  if identical(new_row, old_row) { return true }
  old_jar = inside(old_row) else return true
  new_jar = inside(new_row) else return true
  if old_jar.sealed_at() is none or new_jar == old_jar { return true }
  if old_jar.may_change_due_to(new_jar, now) { return true }

  (expected, log) = old_jar.as_of(now) else return true
  new_jar.holds_the_same_as(expected)
    and if log.size > 0 {
      after.readings.row((class, id, log[0].hour)) is some(row)
        and if inside(row) is some(saved) { identical(saved, log) }
    }
}

// The jar is still there and its student's, and all that may have happened to it is a new `due`.
pub spec fn has_at_most_new_due(
  before: State,
  after: State,
  key: (Text, Text),
  now: Moment,
) -> Bool {
  old_row = before.jars.row(key) else return false
  new_row = after.jars.row(key) else return false
  if new_row.owner != old_row.owner { return false }
  old_jar = inside(old_row) else return true
  new_jar = inside(new_row) else return true
  new_jar == old_jar or old_jar.may_change_due_to(new_jar, now)
}

fn jars_get_their_experiments_design(before: State, after: State, now: Moment) -> Bool {
  after.jars.all_changes(before.jars, ((class, _), old_row, new_row) => {
    design = jar_in(new_row else return true).design
    if old_row is some(row) and jar_in(row).design == design { return true }
    terms = design.terms else return true
    experiment_row = after.experiments.get((class, terms.experiment)) else return false
    now < terms.due and inside(experiment_row)?.design(terms.experiment) == design
  })
}

fn jars_have_alarms(before: State, after: State) -> Bool {
  after.jars.all_changes(before.jars, ((class, _), _, new_row) => {
    end = jar_in(new_row else return true).ends_at() else return true
    after.alarms.get(class) is some(alarm) and alarm.at <= end
  })
}

inline fn readings_follow_their_jar(before: State, after: State) -> Bool {
  after.readings.all_changes(before.readings, ((class, id, _), old_row, new_row) => {
    jar_row = after.jars.get((class, id))
    added = new_row else return jar_row is none
    old_row is none and jar_row?.owner == added.owner and jar_row != before.jars.get((class, id))
  })
}

spec fn loses_readings(before: State, after: State, jar: (Text, Text)) -> Bool {
  any hour: Int {
    before.readings.row((jar.0, jar.1, hour)) is not none
      and after.readings.row((jar.0, jar.1, hour)) is none
  }
}
