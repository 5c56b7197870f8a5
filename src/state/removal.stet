// Removing a jar, a student, an experiment, a class or a member, with all that belongs to it.
part of state

// A change has room for one jar's readings, so call this only once in each.
pub fn State.remove_jar_and_readings(edit self, class: Str, id: Str) {
  @jars.remove((class, id))
  _ = @readings.remove_range(:under((class, id)))
}

// This is for a change that removes many jars. It leaves their readings for `clear_discarded`.
fn State.remove_jar_leaving_readings(edit self, class: Str, id: Str) {
  @jars.remove((class, id))
  @discarded.put((class, id), Discarded {})
}

// The job that clears the readings that one removed jar has left.
pub fn State.clear_discarded(edit self, edit _tx: Tx, key: (Text, Text)) {
  if @jars.has(key) { panic("a jar's id is never used again") }
  _ = @readings.remove_range(:under(key))
  @discarded.remove(key)
}

// Their jars go with them. The readings could be too many for one change, so they follow later.
pub fn State.remove_student(edit self, class: Str, student: Str) {
  for (_, id) in @jars.all_with_key(it => it.student, (class, student)).keys() {
    invariant every key: (Text, Text) {
      if (old @jars).row(key) is some(jar) and @jars.row(key) is none {
        key.0 == class and jar.owner == student
      }
    }

    invariant every key: (Text, Text) {
      @jars.row(key) is none or identical(@jars.row(key), (old @jars).row(key))
    }

    @remove_jar_leaving_readings(class, id)
  }

  @students.remove((class, student))
}

// Its jars go with it, and their readings follow later.
pub fn State.remove_experiment(edit self, class: Str, experiment: Str) {
  for key in @jars.all_by(it => it.experiment).under((class, experiment)).keys() {
    @remove_jar_leaving_readings(class, key.1)
  }

  @experiments.remove((class, experiment))
}

// Its students have to have gone first, along with their jars.
pub fn State.remove_class(edit self, class: Str) {
  @classes.remove(class)
  _ = @experiments.remove_range(:under(class))
  @alarms.remove(class)
}

// Deletes one part of a removed member's data, and returns whether to call it again. The library
// calls it as that member.
pub fn State.remove_member(edit self, edit tx: Tx, _member_id: Str) -> Bool {
  // A new table won't compile until it's listed here.
  State { classes: _, students: _, experiments: _, jars: _, readings: _, alarms: _, discarded: _ } =
    self

  if not is_for_deleted_account(tx) { panic("only a deleted account's data is removed") }
  if @classes_taken_by(tx.user_id).first() is some(class) {
    @remove_part_of(class, tx.user_id)
    return true
  }

  class = @classes_taught_by(tx.user_id).first() else return false
  match @students.all().under(class).limit(1).keys().first() {
    some((_, student)) => @remove_part_of(class, student)
    none => @remove_class(class)
  }

  true
}

// Removes one of a student's jars, or the student once they have none.
fn State.remove_part_of(edit self, class: Str, student: Str) {
  match @jars.all_with_key(it => it.student, (class, student)).keys().first() {
    some((_, id)) => @remove_jar_and_readings(class, id)
    none => @remove_student(class, student)
  }
}

fn is_for_deleted_account(tx: Tx) -> Bool {
  tx.caller_id == "" and tx.members.get(tx.user_id) is none
}
